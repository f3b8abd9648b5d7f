import test_tabs
import ../page_helpers { begin_test, open_with_list }

with test_tabs

test "the browser doesn't help with her spelling, in a round or a test" {
  tab = open_with_list("zebra")
  if each(false, true) {
    _ = begin_test(tab)
  } else {
    for button in ["Start spelling", "Cover it"] { tab.click(button) }
  }

  expect tab.attribute("Your spelling", "spellcheck") == "false"
  for help in ["autocorrect", "autocapitalize", "autocomplete"] {
    expect (help, tab.attribute("Your spelling", help) == "off") == (help, true)
  }

  tab.type("Your spelling", "z".repeat(29))
  for key in ["end", "x", "y"] { tab.press_in("Your spelling", key) }
  expect tab.value("Your spelling") == "{"z".repeat(29)}x"
}
