// Every screen fits a phone.
import test_tabs { css }
import ../page_helpers { open_with_list, spell, start_round }

with test_tabs

test "no screen is wider than a phone, even with the longest word" {
  set_time_limit(120s)
  tab = start_round("{"w".repeat(30)}, hopping")
  tab.resize(360, 740)
  expect not tab.overflows_horizontally(css("html"))
  for typed in ["a".repeat(30), "w".repeat(30)] {
    spell(tab, typed)
    expect not tab.overflows_horizontally(css("html"))
  }

  for button in ["Stop for now", "Stickers", "Report", "Lists", "Change"] {
    tab.click(button)
    expect (button, tab.overflows_horizontally(css("html"))) == (button, false)
  }
}

test "a long correction opens with its letters in sight" {
  set_time_limit(120s)
  tab = start_round("writing")
  tab.resize(360, 480)
  spell(tab, "riteing")
  expect tab.bounding_box(css(".lineup")).y >= 0.0
}

test "no screen of a practice test is wider than a phone" {
  set_time_limit(120s)
  tab = open_with_list("{"w".repeat(30)}: {"m".repeat(60)}\na, b, c, d, e, f, g, h, i, j, k")
  tab.resize(360, 740)
  for button in [
    "Practice test",
    "A grown-up",
    "Begin the questions",
    "Word 12, blank",
    "Hand it in",
    "Yes, hand it in",
    "Back to my words",
    "Report",
  ] {
    tab.click(button)
    if button == "Begin the questions" {
      for _ in 0..11 {
        tab.type("Your spelling", "a".repeat(30))
        tab.press("enter")
      }
    }

    expect (button, tab.overflows_horizontally(css("html"))) == (button, false)
    if button == "Back to my words" { expect tab.bounding_box(css("h1")).y >= 0.0 }
  }
}

test "no screen is wider than a phone with the longest name, and the name is never cut off" {
  set_time_limit(120s)
  name = "W".repeat(40)
  tab = open_with_list("zebra", name: name)
  tab.resize(360, 740)
  for button in [
    "Start spelling",
    "Cover it",
    "Stop for now",
    "Practice test",
    "A grown-up",
    "Begin the questions",
    "Hand it in",
    "Yes, hand it in",
    "Put them right",
    "Next",
    "Back to my words",
    "Report",
    "Lists",
  ] {
    if button == "Next" { spell(tab, "zebra") }
    tab.click(button)
    shown = css(".list-name, .of-list, h2", text: name)
    expect tab.is_visible(shown) and not tab.overflows_horizontally(shown)
    expect (button, tab.overflows_horizontally(css("html"))) == (button, false)
  }

  tab.click("Change")
  expect not tab.overflows_horizontally(css("html"))
}
