import json
import test_tabs { BrowserTab, css, open_tab }
import ../page_helpers {
  begin_test, change_list, is_warning, new_list, open_with_list, open_with_notebook, rename, spell,
  spell_all, stars, start_round, storage_key, stored_notebook, take_test, too_soon,
}
import ../rules/helpers
import ../rules/notebook { Notebook }

with test_tabs

test "a dismissed warning comes back for a list and for a test, and goes once they're saved" {
  tab = open_with_list("said, could", name: "Unit 12")
  tab.set_storage_full(true)
  tab.click("Start spelling")
  spell(tab, "said")
  for button in ["Dismiss", "Stop for now"] { tab.click(button) }
  expect not is_warning(tab)
  new_list(tab, "water, people", name: "Unit 13")
  expect is_warning(tab)
  tab.click("Dismiss")
  take_test(tab, word => word)
  expect is_warning(tab)
  tab.set_storage_full(false)
  for button in ["Back to my words", "Start spelling"] { tab.click(button) }
  spell(tab, tab.texts(css(".huge"))[0])
  expect not is_warning(tab)
  tab.reload()
  expect tab.is_visible("Unit 13") and tab.is_visible("Ready for the test")
}

test "the warning comes back when there's room again, if another tab has saved first" {
  first = open_with_list("said")
  first.set_storage_full(true)
  new_list(first, "could", name: "Unit 12")
  first.click("Dismiss")
  first.set_storage_full(false)
  new_list(open_tab("/"), "water", name: "Unit 13")
  new_list(first, "people", name: "Unit 14")
  expect is_warning(first)
  first.reload()
  expect first.is_visible("Unit 13") and not is_warning(first)
}

type Save = new_list | new_words | new_name | choice_of_list | deletion | answer | whole_test

// Makes one change to a notebook with several lists. It starts and ends at This week.
fn make(tab: BrowserTab, save: Save, number: Int) {
  match save {
    :new_list => new_list(tab, "zebra")
    :new_words => change_list(tab, "a".repeat(number), name: "")
    :new_name => rename(tab, "Unit {number}")
    :choice_of_list => {
      tab.click("Lists")
      tab.click(css("article:last-of-type button", text: "Practice this list"))
    }
    :deletion => {
      tab.click("Lists")
      tab.click(css("article:last-of-type button", text: "Delete"))
      for button in ["Delete the list", "This week"] { tab.click(button) }
    }
    :answer => {
      tab.click("Start spelling")
      spell(tab, "x")
      tab.click("Stop for now")
    }
    :whole_test => {
      take_test(tab, word => word)
      tab.click("Back to my words")
    }
  }
}

type Cause = full_storage | other_tab | later_release

fn open_with_lists() -> BrowserTab {
  var notebook = Notebook()
  for word in ["hen", "lion", "wolf", "zebra"] { helpers.add_list(edit notebook, word) }
  open_with_notebook(json.encode(notebook))
}

test "whatever is saved, and whatever stops it, there's a warning just when it wasn't stored" {
  set_time_limit(120s)
  (save, cause) = (each(Save.all), each(Cause.all))
  tab = open_with_lists()
  tab.set_storage_full(true)
  rename(tab, "Unit 0")
  if cause != :full_storage { tab.set_storage_full(false) }
  match cause {
    :full_storage => {}
    :other_tab => rename(open_tab("/"), "Theirs")
    :later_release => tab.store(:local, storage_key, `{"pet":"cat",` + stored_notebook(tab)[1..])
  }

  for number in 1..=3 {
    if is_warning(tab) { tab.click("Dismiss") }
    expect not is_warning(tab)
    if number == 3 { tab.set_storage_full(false) }
    before = stored_notebook(tab)
    make(tab, save, number)
    expect is_warning(tab) == (stored_notebook(tab) == before)
    expect is_warning(tab) == (number < 3 or cause != :full_storage)
  }
}

test "a failure to erase brings the warning back too" {
  tab = open_with_list("zebra")
  tab.set_storage_full(true)
  rename(tab, "Unit 12")
  for button in ["Dismiss", "Lists", "Erase everything", "Erase"] { tab.click(button) }
  expect is_warning(tab) and stored_notebook(tab).is_empty()
}

test "after a dismissal she's back in her field, in a round or a test" {
  tab = open_with_list("miss, device")
  tab.set_storage_full(true)
  rename(tab, "Unit 12")
  if each(false, true) {
    _ = begin_test(tab)
  } else {
    for button in ["Start spelling", "Cover it"] { tab.click(button) }
  }

  // "Dismiss" would spell her word.
  tab.click("Close")
  expect tab.count(css(".alert")) == 0 and tab.is_focused("Your spelling")
}

test "the warning is in sight on a phone, however far down the page she saved" {
  set_time_limit(120s)
  tab = open_with_list("a, b, c, d, e, f, g, h, i, j, k, l")
  tab.resize(360, 553)
  tab.set_storage_full(true)
  rename(tab, "Unit 12")
  tab.focus("Change this list")
  expect tab.bounding_box(css("h1")).y < 0.0
  box = tab.bounding_box(css(".alert"))
  expect 0.0 <= box.y and box.y + box.height <= 553.0
  expect not tab.overflows_horizontally(css("html"))
}

test "she can go on practicing when the browser's storage is full" {
  tab = start_round("zebra, yo")
  tab.set_storage_full(true)
  spell_all(tab, "zebbra zebra yo")
  spell(tab, "zebra")
  expect stars(tab) == [0] and tab.is_visible(too_soon)
}
