import test_tabs { css, open_tab }
import ./page_helpers { answer, open_with_list, spell, spell_all, stars, start_round, too_soon }

with test_tabs

test "the example in README.md runs as it's shown" {
  tab = start_round("hopping: The rabbit is hopping away.\ngray / grey")
  tab.click("Cover it")
  expect tab.is_visible("The rabbit is _____ away.")
  answer(tab, "hoping")
  expect tab.is_visible("Double the p.") and tab.is_visible("hop + ing = hopping")
  tab.click("Cover it and try again")
  answer(tab, "hopping")
  expect tab.is_visible(too_soon)
  for button in ["Next", "Cover it"] { tab.click(button) }
  answer(tab, "grey")
  expect stars(tab) == [1]
  tab.click("Next")
  expect tab.texts(css(".cue")) == ["clap + ing"]
  answer(tab, "clapping")
  expect tab.is_visible("1 of 3 new words in a row")
  for button in ["Stop for now", "Report"] { tab.click(button) }
  expect tab.has_text(css(".meaning"), "It's carrying over") and tab.texts(css("mark")) == ["p"]
}

test "a double click doesn't rush past a correction, or past the next word" {
  set_time_limit(120s)
  tab = start_round("zebra, lion")
  spell(tab, "zebra")
  tab.double_click("Next")
  expect tab.is_visible("lion")
  tab.click("Cover it")
  tab.type("Your spelling", "lyon")
  tab.double_click("Check")
  expect tab.is_visible("Write i, not y.")
}

test "clicking and typing at random never breaks the page" {
  set_time_limit(120s)
  tab = open_tab("/")
  tab.click("Try a sample list")
  tab.click("Start spelling")
  spell_all(tab, "hoping hopping riteing")
  tab.run_random_steps(120)
}

test "clicking and typing at random never breaks a practice test" {
  set_time_limit(120s)
  tab = open_with_list("hopping, train")
  tab.click("Practice test")
  tab.run_random_steps(80)
}
