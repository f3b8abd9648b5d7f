// Nothing on the screen spells a covered word, or a word of a test at its questions.
import test_tabs { BrowserTab, css, wait }
import unicode
import ../page_helpers {
  FakeVoice, answer, begin_test, change_list, is_warning, open_with_list, rename, spell, spell_all,
  stars, start_round, storage_key,
}
import ../voice { Voice }

with test_tabs, Voice = FakeVoice { can_speak: false }

test "a covered word stays out of its sentence, at the first try and at a retype" {
  tab = start_round("it: It's cold, so shut it.")
  tab.click("Cover it")
  expect tab.texts(css(".sentence")) == ["_____'s cold, so shut _____."]
  answer(tab, "et")
  tab.click("Cover it and try again")
  expect tab.texts(css(".sentence")) == ["_____'s cold, so shut _____."]
}

test "the heading doesn't spell a covered word" {
  tab = start_round("memory")
  tab.click("Cover it")
  expect tab.texts(css("h1")) == ["Your turn"]
}

test "the nudge for a blank doesn't spell a covered word, and costs her no star" {
  tab = start_round("first")
  for button in ["Cover it", "Check"] { tab.click(button) }
  expect tab.is_visible("Your answer is blank.")
  answer(tab, "first")
  expect stars(tab) == [1]
}

test "a screen reader isn't given the covered word as the name of its field" {
  tab = start_round("spelling")
  tab.click("Cover it")
  expect tab.attribute(css("input"), "aria-label") == "Answer"
}

// She asks to hear the word, covers it and is nudged. This reads all that she or a screen reader
// can then find on the page, and misses the word.
fn words_around_the_cover(tab: BrowserTab) -> List<Text> {
  tab.click("Hear it")
  wait(1s)
  tab.click(css("button#next-step"))
  tab.press_in(css("input"), "enter")
  text = "{tab.title()} {tab.screen().trim_prefix("at /")}".lower_ascii()
  tab.type(css("input"), "x")
  tab.press("enter")
  unicode
    .split_where(text, c => not unicode.is_letter(c))
    .filter(word => not word.is_empty())
    .map(word => Text(word))
}

test "no title, label, message or warning spells a covered word" {
  set_time_limit(120s)
  tab = start_round("zebra")
  tab.set_storage_full(true)
  page_words = Set.of(words_around_the_cover(tab) + words_around_the_cover(tab))
  expect ["it", "again", "right", "first", "cover", "voice", "your", "saved", "dismiss"].all(
    word => page_words.has(word)
  )
  for word in page_words {
    tab.click("Stop for now")
    change_list(tab, word)
    tab.click("Start spelling")
    expect (word, words_around_the_cover(tab).has(word)) == (word, false)
    expect (word, words_around_the_cover(tab).has(word)) == (word, false)  // This is the retype.
  }
}

test "nor does one spell a new word that she's putting right" {
  tab = start_round("light, bright, tight")
  spell_all(tab, "light bright tight")
  expect tab.texts(css(".cue")) == ["Turn left, and then turn r?t."]
  answer(tab, "rite")
  tab.click("Cover it and try again")
  expect tab.texts(css("h1")) == ["Try once more"] and not tab.screen().contains("right")
}

test "the message that there's no voice doesn't spell a word that she then covers" {
  tab = start_round("voice")
  tab.click("Hear it")
  test_tabs.wait(1s)
  expect tab.screen().contains("English voice")
  tab.click("Cover it")
  expect not tab.screen().contains("voice")
}

test "the warning doesn't spell a covered word" {
  tab = start_round("couldn't, device")
  tab.set_storage_full(true)
  spell(tab, "coudn't")
  expect is_warning(tab)
  tab.click("Cover it and try again")
  expect not tab.screen().contains("couldn't") and tab.is_visible("Storage has failed.")
}

test "the warning, the button that stops a test and its question are all reworded" {
  tab = open_with_list("stop, saved")
  tab.set_storage_full(true)
  rename(tab, "Unit 12")
  _ = begin_test(tab)
  expect tab.texts(css(".alert p")) == ["Storage has failed."]
  tab.click("Quit")
  expect tab.is_visible("Really quit?") and tab.is_visible("Answers get erased.")
  expect tab.texts(css("dialog button")) == ["Keep going", "Quit anyway"]
}

test "a button becomes a sign if both its wordings would spell a word of the test" {
  tab = open_with_list("stop, quit, saved")
  tab.set_storage_full(true)
  rename(tab, "Unit 12")
  _ = begin_test(tab)
  expect tab.texts(css(".tools button")) == ["✕"]
}

// All that she or a screen reader can find at the first and last questions, and in both dialogs.
fn words_at_the_questions(tab: BrowserTab) -> Set<Text> {
  var text = ""
  for button in [
    css(".numbers button:last-child"),
    css("#hand-in"),
    css("dialog button:first-child"),
    css(".tools button"),
    css("dialog button:last-child"),
  ] {
    text.add(" {tab.title()} {tab.screen().trim_prefix("at /")}")
    tab.click(button)
  }

  // These are the test's own words for what's on the screen.
  text = text.replace(", disabled", "").replace("(dialog:", "").replace(", current", "")
  words = unicode.split_where(text.lower_ascii(), c => not unicode.is_letter(c))
  Set.of(words.filter(word => not word.is_empty()).map(word => Text(word)))
}

test "no title, label, dialog or warning spells a word of the test"
    with Voice = FakeVoice { can_speak: true } {
  set_time_limit(120s)
  tab = open_with_list("zebra")
  reader = each("This device", "A grown-up")
  tab.set_storage_full(true)
  var listed = Set.of(["zebra", "lion"].map(word => Text(word)))

  // Each list also has every word that the page used for the last, until it has no more to use.
  for pass in 0..3 {
    change_list(tab, listed.keys().join(", "))
    for button in ["Practice test", reader] { tab.click(button) }
    if reader == "A grown-up" { tab.click("Begin the questions") }
    shown = words_at_the_questions(tab)
    expect shown.keys().filter(word => listed.has(word)) == []
    if pass == 0 {
      expect ["cover", "hand", "miss", "going", "device"].all(it => shown.has(it))
    }

    listed = Set.of(listed.keys() + shown.keys())
  }
}

test "nor does the warning that another tab has damaged the notebook" {
  tab = open_with_list("could")
  _ = begin_test(tab)
  tab.store(:local, storage_key, "damaged")
  expect not tab.screen().contains("could")
  for button in ["Stop", "Yes, stop"] { tab.click(button) }
  expect tab.screen().contains("couldn't be read")
}
