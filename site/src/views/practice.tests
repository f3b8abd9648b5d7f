import test_tabs { BrowserTab, css, wait }
import unicode
import ../page_helpers {
  FakeVoice, answer, change_list, spell, spell_all, stars, start_round, too_soon,
}
import ../voice { Voice }

with test_tabs

test "a word is shown, covered and spelled, by the keyboard alone" {
  tab = start_round("zebra: Zebras have stripes.")
  expect tab.is_visible("zebra") and tab.is_visible("Zebras have stripes.")
  tab.press("enter")
  expect not tab.screen().lower_ascii().contains("zebra") and tab.is_visible("_____ have stripes.")
  tab.press("enter")
  expect tab.is_visible("Type the word first.") and tab.is_focused("Your spelling")
  tab.type("Your spelling", "zebra ")
  tab.press("enter")
  expect stars(tab) == [1] and tab.is_focused("Next")
}

test "looking again wipes what she had typed" {
  tab = start_round("zebra")
  tab.click("Cover it")
  tab.type("Your spelling", "zeb")
  tab.click("Look again")
  expect tab.is_visible("zebra")
  tab.click("Cover it")
  expect tab.value("Your spelling") == ""
}

test "the parent's variant is right, and another isn't" {
  tab = start_round("color/colour, favor, April")
  spell_all(tab, "colour favour")
  expect tab.is_visible("Leave out the u.")
  spell_all(tab, "favor april")
  expect tab.is_visible("It needs a capital A.")
  expect tab.count(css(".trail .right")) == 1 and tab.count(css(".trail .missed")) == 2
}

test "an exception is called one, and gets no examples or related words" {
  (word, typed) = each(("weird", "wierd"), ("zealous", "zelous"), ("cleanliness", "clenliness"))
  tab = start_round(word)
  spell(tab, typed)
  expect tab.texts(css(".lesson h3")) == ["A rule breaker"] and tab.count(css(".examples")) == 0
  expect tab.attribute(css(".trail"), "aria-label") == "Word 1 of 1"
}

test "she can go on practicing when the browser's storage is full" {
  tab = start_round("zebra, yo")
  tab.set_storage_full(true)
  spell_all(tab, "zebbra zebra yo")
  spell(tab, "zebra")
  expect stars(tab) == [0] and tab.is_visible(too_soon)
}

test "a near miss of a variant is lined up with that variant, and can be looked at again" {
  tab = start_round("color/colour")
  spell(tab, "collour")
  tab.click("Cover it and try again")
  expect not tab.screen().contains("col") and tab.count(css(".needed")) == 0
  tab.click("Look again")
  expect tab.texts(css(".needed")).join("") == "colour" and tab.is_visible("Just one l here.")
}

test "a covered word stays out of its sentence, at the first try and at a retype" {
  tab = start_round("it: It's cold, so shut it.")
  tab.click("Cover it")
  expect tab.texts(css(".sentence")) == ["_____'s cold, so shut _____."]
  answer(tab, "et")
  tab.click("Cover it and try again")
  expect tab.texts(css(".sentence")) == ["_____'s cold, so shut _____."]
}

// She asks to hear the word, covers it and is nudged. This reads all that she or a screen reader
// can then find on the page, and misses the word.
fn words_around_the_cover(tab: BrowserTab) -> List<Text> {
  tab.click("Hear it")
  wait(1s)
  tab.click(css("button#next-step"))
  tab.press_in(css("input"), "enter")
  text = "{tab.title()} {tab.screen().trim_prefix("at /")}".lower_ascii()
  tab.type(css("input"), "x")
  tab.press("enter")
  unicode
    .split_where(text, c => not unicode.is_letter(c))
    .filter(word => not word.is_empty())
    .map(word => Text(word))
}

test "no title, label, message or warning spells a covered word"
    with Voice = FakeVoice { can_speak: false } {
  set_time_limit(120s)
  tab = start_round("zebra")
  tab.set_storage_full(true)
  page_words = Set.of(words_around_the_cover(tab) + words_around_the_cover(tab))
  expect ["it", "again", "right", "first", "cover", "voice", "your", "saved", "dismiss"].all(
    word => page_words.has(word)
  )
  for word in page_words {
    tab.click("Stop for now")
    change_list(tab, word)
    tab.click("Start spelling")
    expect (word, words_around_the_cover(tab).has(word)) == (word, false)
    expect (word, words_around_the_cover(tab).has(word)) == (word, false)  // This is the retype.
  }
}

test "nor does one spell a new word that she's putting right" {
  tab = start_round("light, bright, tight")
  spell_all(tab, "light bright tight")
  expect tab.texts(css(".cue")) == ["Turn left, and then turn r?t."]
  answer(tab, "rite")
  tab.click("Cover it and try again")
  expect tab.texts(css("h1")) == ["Try once more"] and not tab.screen().contains("right")
}

test "a screen reader isn't given the covered word as the name of its field" {
  tab = start_round("spelling")
  tab.click("Cover it")
  expect tab.attribute(css("input"), "aria-label") == "Answer"
}

test "the heading doesn't spell a covered word" {
  tab = start_round("memory")
  tab.click("Cover it")
  expect tab.texts(css("h1")) == ["Your turn"]
}

test "the nudge for a blank doesn't spell a covered word, and costs her no star" {
  tab = start_round("first")
  for button in ["Cover it", "Check"] { tab.click(button) }
  expect tab.is_visible("Your answer is blank.")
  answer(tab, "first")
  expect stars(tab) == [1]
}

test "a missed word comes back later in the round, and wins no star there" {
  tab = start_round("animal, zebra")
  spell(tab, "aminal")
  expect tab.texts(css(".slip .written")) == ["m", "n"]
  expect tab.texts(css(".slip .needed")) == ["n", "m"]
  expect tab.texts(css(".advice")) == ["Swap the n and the m."] and tab.count(css(".lesson")) == 0
  spell_all(tab, "animal zebra")
  expect tab.texts(css("h1")) == ["This one's back. Look closely"]
  spell(tab, "animal")
  expect stars(tab) == [0] and tab.is_visible(too_soon)
  tab.click("Next")
  expect tab.texts(css("dt")) == ["List words right first time", "Stars won"]
  expect tab.texts(css("dd")) == ["1 of 2", "1"]
  for button in ["Back to my words", "Report"] { tab.click(button) }
  expect tab.texts(css("tbody .word")) == ["animal", "zebra"]
  expect tab.texts(css("mark")) == ["n", "m"]
}
