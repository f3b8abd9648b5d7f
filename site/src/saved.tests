import test_tabs { BrowserTab, TabStorageArea, css, open_blank_tab }
import ./page_helpers { open_with_list }

with test_tabs

// The page finds this text where its notebook should be, and the parent tries the sample list.
fn start_afresh(tab: BrowserTab, text: Str) {
  tab.store(:local, notebook_key, text)
  tab.visit("/")
  tab.click("Try a sample list")
}

fn erase(tab: BrowserTab) {
  for button in ["Lists", "Erase everything", "Erase"] { tab.click(button) }
}

fn is_stored(tab: BrowserTab, text: Str) -> Bool {
  TabStorageArea.all.any(area => {
    tab.stored_keys(area).any(key => tab.stored(area, key)?.contains(text) == true)
  })
}

test "erasing removes the copy of a damaged notebook, and leaves another page's data" {
  tab = open_blank_tab()
  tab.store(:local, "times-tables", "7 x 8")
  start_afresh(tab, "a damaged zebra")
  expect is_stored(tab, "zebra")
  erase(tab)
  expect not is_stored(tab, "zebra")
  expect tab.stored(:local, "times-tables") == "7 x 8"
}

// A later release's notebook can be read, but has a field that this one drops.
table Mishap    | text: Str {
  damaged       | `{"weeks":"zebra #`
  later_release | `{"pet":"zebra #"}`
}

const other_keys = [
  "look-cover-spell-2",
  "look-cover-spell-2.unread",
  "look-cover-spell.theme",
  "look-cover-spell.unread.mail",
  "times-tables.unread.2",
]

test "whatever has happened to the notebook, erasing leaves just what other pages stored" {
  set_time_limit(120s)
  tab = open_blank_tab()
  for key in other_keys { tab.store(:local, key, "theirs") }
  (mishap, count) = each((Mishap.damaged, 12), (Mishap.later_release, 2))
  for number in 0..count { start_afresh(tab, mishap.text.replace("#", "{number}")) }

  // It may happen again while the page is open, and there may be no room for another copy.
  if each(false, true) {
    saved_text = tab.stored(:local, notebook_key) else panic("the sample list was saved")
    tab.store(:local, notebook_key, mishap.text.replace(`}`, ",") + saved_text[1..])
  }

  tab.set_storage_full(each(false, true))
  erase(tab)
  expect not is_stored(tab, "zebra") and not is_stored(tab, "hopping")
  expect other_keys.all(key => tab.stored(:local, key) == "theirs")

  // Nor does the next save bring anything back.
  tab.set_storage_full(false)
  tab.click("Try a sample list")
  expect tab.stored_keys(:local).filter(key => not other_keys.has(key)) == [notebook_key]
}

test "a damaged notebook is reported, and the page still works" {
  tab = open_with_list("cat")
  tab.store(:local, notebook_key, "not JSON")
  tab.reload()
  expect tab.has_text(css(".alert"), "couldn't be read")
  tab.click("Try a sample list")
  expect tab.is_visible("0 of 8 learned") and tab.count(css(".alert")) == 0
}
