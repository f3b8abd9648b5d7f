import test_tabs { BrowserTab, css, open_tab }
import ../page_helpers {
  change_list, new_list, open_with_list, save_list, spell_all, stars, start_round, words_field,
}

with test_tabs

// She has a star for "zebra", on the older of two lists.
fn open_two_lists() -> BrowserTab {
  tab = start_round("zebra")
  spell_all(tab, "zebra")
  tab.click("Back to my words")
  tab.click("Lists")
  new_list(tab, "cat, hen")
  expect tab.texts(css(".words .word")) == ["cat", "hen"]
  tab.click("Lists")
  tab
}

test "an earlier list can be practiced again, with the stars that it had" {
  tab = open_two_lists()
  expect tab.texts(css("article .word")) == ["cat, hen", "zebra"]
  expect tab.texts(css(".tally")) == ["0 of 2 learned", "0 of 1 learned"]
  tab.click("Practice this list")
  expect tab.texts(css(".words .word")) == ["zebra"] and stars(tab) == [1]
}

test "changing an earlier list doesn't make it this week's" {
  tab = open_two_lists()
  tab.click(css("article:last-of-type button", text: "Change"))
  save_list(tab, "zebra, lion")
  expect tab.texts(css("article .word")) == ["cat, hen", "zebra, lion"]
}

test "a list is deleted only once the parent has confirmed it" {
  tab = open_two_lists()
  delete_newest = css("article:first-of-type button", text: "Delete")
  tab.click(delete_newest)
  tab.click("Cancel")
  expect tab.count(css("article")) == 2
  tab.click(delete_newest)
  tab.click("Delete the list")
  expect tab.texts(css("article .word")) == ["zebra"]
}

test "erasing everything takes the stars too" {
  tab = open_two_lists()
  tab.click("Erase everything")
  tab.click("Erase")
  tab.click("Try a sample list")
  change_list(tab, "zebra")
  expect stars(tab) == [0]
}

test "a parent can change the list in one tab while the child practices in another" {
  child = start_round("zebra, lion")
  parent = open_tab("/")
  parent.click("Change this list")
  parent.type(words_field, "zebra, lion, hen")
  spell_all(child, "zebra")
  parent.click("Save the list")
  spell_all(child, "lion")
  child.click("Back to my words")
  for tab in [child, parent] { expect stars(tab) == [1, 1, 0] }
}

test "a list that's changed in two tabs keeps what was typed in both" {
  (first, second) = (open_with_list("cat"), open_tab("/"))
  for tab in [first, second] { tab.click("Change this list") }
  first.type(words_field, "cat, hen")
  second.type(words_field, "cat, dog")
  for tab in [first, second] { tab.click("Save the list") }
  second.click("Lists")
  expect second.texts(css("article .word")) == ["cat, dog", "cat, hen"]
}

test "an editor that was open when all was erased doesn't save over the next list" {
  (first, second) = (open_with_list("cat"), open_tab("/"))
  first.click("Change this list")
  for button in ["Lists", "Erase everything", "Erase", "Type in a list"] { second.click(button) }
  second.type(words_field, "hen")
  for tab in [second, first] { tab.click("Save the list") }
  first.click("Lists")
  expect first.texts(css("article .word")) == ["cat", "hen"]
}

test "a word comes back with its star and its answers, whatever was done to its list" {
  tab = open_two_lists()
  if each(true, false) {
    tab.click(css("article:last-of-type button", text: "Delete"))
    tab.click("Delete the list")
  } else {
    tab.click(css("article:last-of-type button", text: "Change"))
    save_list(tab, "lion")
  }

  expect not tab.screen().contains("zebra")
  tab.reload()
  new_list(tab, "zebra")
  expect tab.screen().contains("zebra") and stars(tab) == [1]
  tab.click("Report")
  expect tab.texts(css("tbody td"))[..4] == ["zebra", "", "1", "0"]
}
