import test_tabs { open_tab }
import ./page_helpers { open_with_list, spell, spell_all, start_round }

with test_tabs

test "a double click doesn't rush past a correction, or past the next word" {
  set_time_limit(120s)
  tab = start_round("zebra, lion")
  spell(tab, "zebra")
  tab.double_click("Next")
  expect tab.is_visible("lion")
  tab.click("Cover it")
  tab.type("Your spelling", "lyon")
  tab.double_click("Check")
  expect tab.is_visible("Write i, not y.")
}

test "clicking and typing at random never breaks the page" {
  set_time_limit(120s)
  tab = open_tab("/")
  tab.click("Try a sample list")
  tab.click("Start spelling")
  spell_all(tab, "hoping hopping riteing")
  tab.run_random_steps(120)
}

test "clicking and typing at random never breaks a practice test" {
  set_time_limit(120s)
  tab = open_with_list("hopping, train")
  tab.click("Practice test")
  tab.run_random_steps(80)
}
