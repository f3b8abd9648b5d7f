import test_tabs { css }
import ../page_helpers { spell, spell_all, stars, start_round, too_soon }

with test_tabs

test "a word is shown, covered and spelled, by the keyboard alone" {
  tab = start_round("zebra: Zebras have stripes.")
  expect tab.is_visible("zebra") and tab.is_visible("Zebras have stripes.")
  tab.press("enter")
  expect not tab.screen().lower_ascii().contains("zebra") and tab.is_visible("_____ have stripes.")
  tab.press("enter")
  expect tab.is_visible("Type the word first.") and tab.is_focused("Your spelling")
  tab.type("Your spelling", "zebra ")
  tab.press("enter")
  expect stars(tab) == [1] and tab.is_focused("Next")
}

test "looking again wipes what she had typed" {
  tab = start_round("zebra")
  tab.click("Cover it")
  tab.type("Your spelling", "zeb")
  tab.click("Look again")
  expect tab.is_visible("zebra")
  tab.click("Cover it")
  expect tab.value("Your spelling") == ""
}

test "a missed word comes back later in the round, and wins no star there" {
  tab = start_round("animal, zebra")
  spell(tab, "aminal")
  expect tab.texts(css(".slip .written")) == ["m", "n"]
  expect tab.texts(css(".slip .needed")) == ["n", "m"]
  expect tab.texts(css(".advice")) == ["Swap the n and the m."] and tab.count(css(".lesson")) == 0
  spell_all(tab, "animal zebra")
  expect tab.texts(css("h1")) == ["This one's back. Look closely"]
  spell(tab, "animal")
  expect stars(tab) == [0] and tab.is_visible(too_soon)
  tab.click("Next")
  expect tab.texts(css("dt")) == ["List words right first time", "Stars won"]
  expect tab.texts(css("dd")) == ["1 of 2", "1"]
  for button in ["Back to my words", "Report"] { tab.click(button) }
  expect tab.texts(css("tbody .word")) == ["animal", "zebra"]
  expect tab.texts(css("mark")) == ["n", "m"]
}
