import test_tabs { BrowserTab, css, open_tab, wait }
import unicode
import ../page_helpers {
  FakeVoice, answer, change_list, spell, spell_all, stars, start_round, too_soon,
}
import ../voice { Voice }

with test_tabs

test "a word is shown, covered and spelled, by the keyboard alone" {
  tab = start_round("zebra: Zebras have stripes.")
  expect tab.is_visible("zebra") and tab.is_visible("Zebras have stripes.")
  tab.press("enter")
  expect not tab.screen().lower_ascii().contains("zebra") and tab.is_visible("_____ have stripes.")
  tab.press("enter")
  expect tab.is_visible("Type the word first.") and tab.is_focused("Your spelling")
  tab.type("Your spelling", "zebra ")
  tab.press("enter")
  expect stars(tab) == [1] and tab.is_focused("Next")
}

test "looking again wipes what she had typed" {
  tab = start_round("zebra")
  tab.click("Cover it")
  tab.type("Your spelling", "zeb")
  tab.click("Look again")
  expect tab.is_visible("zebra")
  tab.click("Cover it")
  expect tab.value("Your spelling") == ""
}

test "the parent's variant is right, and another isn't" {
  tab = start_round("color/colour, favor, April")
  spell_all(tab, "colour favour")
  expect tab.is_visible("Leave out the u.")
  spell_all(tab, "favor april")
  expect tab.is_visible("It needs a capital A.")
  expect tab.count(css(".trail .right")) == 1 and tab.count(css(".trail .missed")) == 2
}

test "a corrected word earns its stars only later, on two days" {
  tab = start_round("zebra")
  spell_all(tab, "zebbra zeebra")
  spell(tab, "zebra")
  expect stars(tab) == [0] and tab.is_visible(too_soon)
  for (pause, expected) in [(14m, 0), (1m, 1), (1m, 1), (24h, 2)] {
    tab.click("Stop for now")
    expect tab.is_visible("0 of 1 learned")
    wait(pause)
    tab.click("Start spelling")
    spell(tab, "zebra")
    expect stars(tab) == [expected]
  }

  tab.reload()
  expect tab.is_visible("1 of 1 learned") and stars(tab) == [2]
}

test "reloading at a correction doesn't turn the retype into a star" {
  tab = start_round("zebra")
  spell(tab, "zebbra")
  tab.reload()
  tab.click("Start spelling")
  spell(tab, "zebra")
  expect stars(tab) == [0] and tab.is_visible(too_soon)
}

test "nor does copying the correction into another tab" {
  first = start_round("zebra")
  second = open_tab("/")
  second.click("Start spelling")
  second.click("Cover it")
  spell(first, "zebbra")
  answer(second, "zebra")
  expect stars(second) == [0] and second.is_visible(too_soon)
}

test "a miss brings in a word sum, whose answer she isn't shown" {
  tab = start_round("hopping")
  spell_all(tab, "hoping hopping")
  expect tab.texts(css(".cue")) == ["clap + ing"]
  expect not tab.screen().contains("clapping") and not tab.is_visible("Look again")
  answer(tab, "clapping")
  expect tab.is_visible("Double before an ending") and tab.is_visible("1 of 3 new words in a row")
}

test "a new word that's still to come is left out once another tab has answered it" {
  first = start_round("hopping, train")
  spell_all(first, "hopping")
  spell(first, "train")
  second = open_tab("/")
  second.click("Start spelling")
  spell_all(second, "hopping train clapping")
  first.click("Next")
  expect first.texts(css(".cue")) == ["A sn?l carries its shell on its back."]
  spell_all(first, "snail")
  expect first.texts(css("dd")) == ["2 of 2", "1 of 1", "2"]
}

test "a round ends if another tab has answered its last new word" {
  first = start_round("hopping")
  spell(first, "hopping")
  second = open_tab("/")
  second.click("Start spelling")
  spell_all(second, "hopping claping")
  first.click("Next")
  expect first.texts(css("dd")) == ["1 of 1", "1"]
}

test "however two tabs take turns, neither turns to a new word that's been answered" {
  set_time_limit(120s)
  (first, second) = (start_round("hopping"), open_tab("/"))
  var answered = Set<Text>()
  is_right = each(true, false)
  for turn in 0..5 {
    tab = if turn > 0 and each(false, true) { second } else { first }
    for button in ["Next", "Back to my words", "Start spelling"] {
      if tab.is_visible(button) { tab.click(button) }
    }

    var word: Text = "hopping"
    if tab.texts(css(".cue b")) is [root, ending] {
      word = "{root}{root[root.size - 1..]}{ending}"
      expect not answered.has(word)
    }

    if not is_right { spell(tab, "x") }
    spell(tab, word)
    _ = answered.add(word)
  }
}

test "filling in only the gap isn't marked" {
  tab = start_round("train")
  spell_all(tab, "train")
  expect tab.texts(css(".cue")) == ["A sn?l carries its shell on its back."]
  answer(tab, each("ai", "ay"))
  expect tab.is_visible("Write the whole word, not just the hidden letters.")
  answer(tab, "snail")
  expect tab.count(css(".trail .right")) == 2
}

test "an exception is called one, and gets no examples or related words" {
  (word, typed) = each(("weird", "wierd"), ("zealous", "zelous"), ("cleanliness", "clenliness"))
  tab = start_round(word)
  spell(tab, typed)
  expect tab.texts(css(".lesson h3")) == ["A rule breaker"] and tab.count(css(".examples")) == 0
  expect tab.attribute(css(".trail"), "aria-label") == "Word 1 of 1"
}

test "she can go on practicing when the browser's storage is full" {
  tab = start_round("zebra, yo")
  tab.set_storage_full(true)
  spell_all(tab, "zebbra zebra yo")
  spell(tab, "zebra")
  expect stars(tab) == [0] and tab.is_visible(too_soon)
}

test "a near miss of a variant is lined up with that variant, and can be looked at again" {
  tab = start_round("color/colour")
  spell(tab, "collour")
  tab.click("Cover it and try again")
  expect not tab.screen().contains("col") and tab.count(css(".needed")) == 0
  tab.click("Look again")
  expect tab.texts(css(".needed")).join("") == "colour" and tab.is_visible("Just one l here.")
}

test "a covered word stays out of its sentence, at the first try and at a retype" {
  tab = start_round("it: It's cold, so shut it.")
  tab.click("Cover it")
  expect tab.texts(css(".sentence")) == ["_____'s cold, so shut _____."]
  answer(tab, "et")
  tab.click("Cover it and try again")
  expect tab.texts(css(".sentence")) == ["_____'s cold, so shut _____."]
}

// She asks to hear the word, covers it and is nudged. This reads all that she or a screen reader
// can then find on the page, and misses the word.
fn words_around_the_cover(tab: BrowserTab) -> List<Text> {
  tab.click("Hear it")
  wait(1s)
  tab.click(css("button#next-step"))
  tab.press_in(css("input"), "enter")
  text = "{tab.title()} {tab.screen().trim_prefix("at /")}".lower_ascii()
  tab.type(css("input"), "x")
  tab.press("enter")
  unicode
    .split_where(text, c => not unicode.is_letter(c))
    .filter(word => not word.is_empty())
    .map(word => Text(word))
}

test "no title, label, message or warning spells a covered word"
    with Voice = FakeVoice { can_speak: false } {
  set_time_limit(120s)
  tab = start_round("zebra")
  tab.set_storage_full(true)
  page_words = Set.of(words_around_the_cover(tab) + words_around_the_cover(tab))
  expect ["it", "again", "right", "first", "cover", "voice", "your", "saved", "dismiss"].all(
    word => page_words.has(word)
  )
  for word in page_words {
    tab.click("Stop for now")
    change_list(tab, word)
    tab.click("Start spelling")
    expect (word, words_around_the_cover(tab).has(word)) == (word, false)
    expect (word, words_around_the_cover(tab).has(word)) == (word, false)  // This is the retype.
  }
}

test "nor does one spell a new word that she's putting right" {
  tab = start_round("light, bright, tight")
  spell_all(tab, "light bright tight")
  expect tab.texts(css(".cue")) == ["Turn left, and then turn r?t."]
  answer(tab, "rite")
  tab.click("Cover it and try again")
  expect tab.texts(css("h1")) == ["Try once more"] and not tab.screen().contains("right")
}

test "a screen reader isn't given the covered word as the name of its field" {
  tab = start_round("spelling")
  tab.click("Cover it")
  expect tab.attribute(css("input"), "aria-label") == "Answer"
}

test "the heading doesn't spell a covered word" {
  tab = start_round("memory")
  tab.click("Cover it")
  expect tab.texts(css("h1")) == ["Your turn"]
}

test "the nudge for a blank doesn't spell a covered word, and costs her no star" {
  tab = start_round("first")
  for button in ["Cover it", "Check"] { tab.click(button) }
  expect tab.is_visible("Your answer is blank.")
  answer(tab, "first")
  expect stars(tab) == [1]
}

test "a missed word comes back later in the round, and wins no star there" {
  tab = start_round("animal, zebra")
  spell(tab, "aminal")
  expect tab.texts(css(".slip .written")) == ["m", "n"]
  expect tab.texts(css(".slip .needed")) == ["n", "m"]
  expect tab.texts(css(".advice")) == ["Swap the n and the m."] and tab.count(css(".lesson")) == 0
  spell_all(tab, "animal zebra")
  expect tab.texts(css("h1")) == ["This one's back. Look closely"]
  spell(tab, "animal")
  expect stars(tab) == [0] and tab.is_visible(too_soon)
  tab.click("Next")
  expect tab.texts(css("dt")) == ["List words right first time", "Stars won"]
  expect tab.texts(css("dd")) == ["1 of 2", "1"]
  for button in ["Back to my words", "Report"] { tab.click(button) }
  expect tab.texts(css("tbody .word")) == ["animal", "zebra"]
  expect tab.texts(css("mark")) == ["n", "m"]
}
