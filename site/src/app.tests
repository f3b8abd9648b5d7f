import test_tabs { css, open_tab }
import ./page_helpers { spell, spell_all, start_round }

with test_tabs

test "a double click doesn't rush past a correction, or past the next word" {
  set_time_limit(120s)
  tab = start_round("zebra, lion")
  spell(tab, "zebra")
  tab.double_click("Next")
  expect tab.is_visible("lion")
  tab.click("Cover it")
  tab.type("Your spelling", "lyon")
  tab.double_click("Check")
  expect tab.is_visible("Write i, not y.")
}

test "no screen is wider than a phone, even with the longest word" {
  set_time_limit(120s)
  tab = start_round("{"w".repeat(30)}, hopping")
  tab.resize(360, 740)
  expect not tab.overflows_horizontally(css("html"))
  for typed in ["a".repeat(30), "w".repeat(30)] {
    spell(tab, typed)
    expect not tab.overflows_horizontally(css("html"))
  }

  for button in ["Stop for now", "Stickers", "Report", "Lists", "Change"] {
    tab.click(button)
    expect (button, tab.overflows_horizontally(css("html"))) == (button, false)
  }
}

test "a long correction opens with its letters in sight" {
  set_time_limit(120s)
  tab = start_round("writing")
  tab.resize(360, 480)
  spell(tab, "riteing")
  expect tab.bounding_box(css(".lineup")).y >= 0.0
}

test "clicking and typing at random never breaks the page" {
  set_time_limit(120s)
  tab = open_tab("/")
  tab.click("Try a sample list")
  tab.click("Start spelling")
  spell_all(tab, "hoping hopping riteing")
  tab.run_random_steps(120)
}
