import test_tabs { BrowserTab, TabStorageArea, open_blank_tab }

with test_tabs

const notebook_key = "look-cover-spell"

// The page finds this text where its notebook should be, and the parent tries the sample list.
fn start_afresh(tab: BrowserTab, text: Str) {
  tab.store(:local, notebook_key, text)
  tab.visit("/")
  tab.click("Try a sample list")
}

fn erase(tab: BrowserTab) {
  for button in ["Lists", "Erase everything", "Erase"] { tab.click(button) }
}

fn is_stored(tab: BrowserTab, text: Str) -> Bool {
  TabStorageArea.all.any(area => {
    tab.stored_keys(area).any(key => tab.stored(area, key)?.contains(text) == true)
  })
}

test "erasing removes the copy of a damaged notebook, and leaves another page's data" {
  tab = open_blank_tab()
  tab.store(:local, "times-tables", "7 x 8")
  start_afresh(tab, "a damaged zebra")
  expect is_stored(tab, "zebra")
  erase(tab)
  expect not is_stored(tab, "zebra")
  expect tab.stored(:local, "times-tables") == "7 x 8"
}
