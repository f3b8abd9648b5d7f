import test_tabs { css, open_tab }
import ./page_helpers { open_with_list, spell, spell_all, start_round }

with test_tabs

test "a double click doesn't rush past a correction, or past the next word" {
  set_time_limit(120s)
  tab = start_round("zebra, lion")
  spell(tab, "zebra")
  tab.double_click("Next")
  expect tab.is_visible("lion")
  tab.click("Cover it")
  tab.type("Your spelling", "lyon")
  tab.double_click("Check")
  expect tab.is_visible("Write i, not y.")
}

test "no screen is wider than a phone, even with the longest word" {
  set_time_limit(120s)
  tab = start_round("{"w".repeat(30)}, hopping")
  tab.resize(360, 740)
  expect not tab.overflows_horizontally(css("html"))
  for typed in ["a".repeat(30), "w".repeat(30)] {
    spell(tab, typed)
    expect not tab.overflows_horizontally(css("html"))
  }

  for button in ["Stop for now", "Stickers", "Report", "Lists", "Change"] {
    tab.click(button)
    expect (button, tab.overflows_horizontally(css("html"))) == (button, false)
  }
}

test "a long correction opens with its letters in sight" {
  set_time_limit(120s)
  tab = start_round("writing")
  tab.resize(360, 480)
  spell(tab, "riteing")
  expect tab.bounding_box(css(".lineup")).y >= 0.0
}

test "clicking and typing at random never breaks the page" {
  set_time_limit(120s)
  tab = open_tab("/")
  tab.click("Try a sample list")
  tab.click("Start spelling")
  spell_all(tab, "hoping hopping riteing")
  tab.run_random_steps(120)
}

test "no screen of a practice test is wider than a phone" {
  set_time_limit(120s)
  tab = open_with_list("{"w".repeat(30)}: {"m".repeat(60)}\na, b, c, d, e, f, g, h, i, j, k")
  tab.resize(360, 740)
  for button in [
    "Practice test",
    "A grown-up",
    "Begin the questions",
    "Word 12, blank",
    "Hand it in",
    "Yes, hand it in",
    "Back to my words",
    "Report",
  ] {
    tab.click(button)
    if button == "Begin the questions" {
      for _ in 0..11 {
        tab.type("Your spelling", "a".repeat(30))
        tab.press("enter")
      }
    }

    expect (button, tab.overflows_horizontally(css("html"))) == (button, false)
    if button == "Back to my words" { expect tab.bounding_box(css("h1")).y >= 0.0 }
  }
}

test "no screen is wider than a phone with the longest name, and the name is never cut off" {
  set_time_limit(120s)
  name = "W".repeat(40)
  tab = open_with_list("zebra", name: name)
  tab.resize(360, 740)
  for button in [
    "Start spelling",
    "Cover it",
    "Stop for now",
    "Practice test",
    "A grown-up",
    "Begin the questions",
    "Hand it in",
    "Yes, hand it in",
    "Put them right",
    "Next",
    "Back to my words",
    "Report",
    "Lists",
  ] {
    if button == "Next" { spell(tab, "zebra") }
    tab.click(button)
    shown = css(".list-name, .of-list, h2", text: name)
    expect tab.is_visible(shown) and not tab.overflows_horizontally(shown)
    expect (button, tab.overflows_horizontally(css("html"))) == (button, false)
  }

  tab.click("Change")
  expect not tab.overflows_horizontally(css("html"))
}

test "the script prints with its sentences, and with nothing else of the page" {
  set_time_limit(120s)
  tab = open_with_list("their: They lost their ball.")
  for button in ["Practice test", "A grown-up"] { tab.click(button) }
  others = [css("header"), css(".alert"), css(".tools button"), css(".script .primary")]
  expect others.all(it => tab.is_visible(it))
  tab.set_printing(true)
  expect tab.is_visible("their") and tab.is_visible("They lost their ball.")
  expect not others.any(it => tab.is_visible(it))
}

test "clicking and typing at random never breaks a practice test" {
  set_time_limit(120s)
  tab = open_with_list("hopping, train")
  tab.click("Practice test")
  tab.run_random_steps(80)
}
