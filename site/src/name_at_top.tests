// The list's name at the top of a round, a test and "Put them right".
import test_tabs { BrowserTab, css, open_tab }
import ./page_helpers { FakeVoice, answer, open_named, rename, shown_name, spell_all }
import ./voice { Voice }

with test_tabs, Voice = FakeVoice { can_speak: false }

fn shows(tab: BrowserTab, word: Str) -> Bool { tab.screen().lower_ascii().contains(word) }

test "a round has the name from its first word to its score, though another tab renames the list" {
  (tab, parent) = (open_named("hopping, because, friend", "Unit 12"), open_tab("/"))
  tab.click("Start spelling")
  expect tab.is_visible("hopping") and shown_name(tab) == "Unit 12"
  rename(parent, "Unit 13")
  tab.click("Cover it")
  expect shown_name(tab) == "Unit 12"
  spell_all(tab, "hopping because friend clapping")
  expect tab.is_visible("That's the round done!") and shown_name(tab) == "Unit 12"
  tab.click("Back to my words")
  expect shown_name(tab) == "Unit 13"
}

test "a list with no name leaves no gap for one" {
  tab = open_named("zebra", "")
  tab.click("Start spelling")
  expect tab.count(css(".list-name")) == 0
}

test "a word in the name is blanked just while it's covered" {
  tab = open_named("don't, zebra", "Don’t feed the zebra")
  (whole, blanked) = ("Don't feed the zebra", "_____ feed the zebra")
  tab.click("Start spelling")
  expect shown_name(tab) == whole
  tab.click("Cover it")
  expect shown_name(tab) == blanked and not shows(tab, "don't")
  answer(tab, "dont")
  expect shown_name(tab) == whole
  tab.click("Cover it and try again")
  expect shown_name(tab) == blanked and not shows(tab, "don't")
  answer(tab, "don't")
  expect shown_name(tab) == whole
  for button in ["Next", "Cover it"] { tab.click(button) }
  expect shown_name(tab) == "Don't feed the _____"
}

test "so is a bank word, while she works it out" {
  tab = open_named("hopping", "Words like clapping")
  tab.click("Start spelling")
  spell_all(tab, "hopping")
  expect tab.texts(css(".cue")) == ["clap + ing"]
  expect shown_name(tab) == "Words like _____" and not shows(tab, "clapping")
}
