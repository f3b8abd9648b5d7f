import test_tabs { BrowserTab, css, open_tab }
import ../page_helpers { open_named, open_with_list, save_named, spell, start_round, take_test }

with test_tabs

const usual_warning = "Your changes couldn't be saved on this device."

fn is_warning(tab: BrowserTab) -> Bool { tab.is_visible(usual_warning) }

fn add_list(tab: BrowserTab, list: Str, name: Str) {
  tab.click("New list")
  save_named(tab, list, name)
}

test "a dismissed warning comes back for a list and for a test, and goes once they're saved" {
  tab = open_named("said, could", "Unit 12")
  tab.set_storage_full(true)
  tab.click("Start spelling")
  spell(tab, "said")
  for button in ["Dismiss", "Stop for now"] { tab.click(button) }
  expect not is_warning(tab)
  add_list(tab, "water, people", "Unit 13")
  expect is_warning(tab)
  tab.click("Dismiss")
  take_test(tab, word => word)
  expect is_warning(tab)
  tab.set_storage_full(false)
  for button in ["Back to my words", "Start spelling"] { tab.click(button) }
  spell(tab, tab.texts(css(".huge"))[0])
  expect not is_warning(tab)
  tab.reload()
  expect tab.is_visible("Unit 13") and tab.is_visible("Ready for the test")
}

test "the warning comes back when there's room again, if another tab has saved first" {
  first = open_with_list("said")
  first.set_storage_full(true)
  add_list(first, "could", "Unit 12")
  first.click("Dismiss")
  first.set_storage_full(false)
  add_list(open_tab("/"), "water", "Unit 13")
  add_list(first, "people", "Unit 14")
  expect is_warning(first)
  first.reload()
  expect first.is_visible("Unit 13") and not is_warning(first)
}

test "the warning doesn't spell a covered word" {
  tab = start_round("couldn't, device")
  tab.set_storage_full(true)
  spell(tab, "coudn't")
  expect is_warning(tab)
  tab.click("Cover it and try again")
  expect not tab.screen().contains("couldn't") and tab.is_visible("Storage has failed.")
}
