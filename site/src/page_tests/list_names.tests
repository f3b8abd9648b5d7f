// Giving a list a name, and finding it on This week, in Lists and in the report.
import clock { FakeClock }
import test_tabs { css, open_tab }
import ../page_helpers {
  FakeVoice, change_list, lists, new_list, open_with_list, rename, reported_tests, save_list,
  shown_name, stars, take_test,
}
import ../voice { Voice }

with test_tabs, Voice = FakeVoice { can_speak: false }

// It's 09:00 on Monday, 1 March 2027.
with Clock = FakeClock { ms: 1_803_891_600_000 }

test "a name is tidied, shown on This week and with its date in Lists, and kept" {
  tab = open_with_list("hopping, because, friend", name: "  Unit   12 ")
  for _ in 0..2 {
    expect shown_name(tab) == "Unit 12" and tab.is_visible("0 of 3 learned")
    expect lists(tab) == ["Unit 12 | hopping, because, friend"]
    tab.click("Lists")
    expect tab.is_visible("March 1, 2027")
    tab.reload()
  }

  tab.click("Change this list")
  expect tab.value("Name") == "Unit 12"
  for button in ["Cancel", "New list"] { tab.click(button) }
  expect tab.value("Name") == ""
}

test "a name of nothing but spaces is no name" {
  tab = open_with_list("cat", name: "Unit 12")
  rename(tab, each("", "   ", "\u{a0}"))
  expect shown_name(tab) is none and lists(tab) == ["March 1, 2027 | cat"]
}

test "a name is plain text, and none of it is read as words" {
  name = "<b>12</b> / 13: A, B"
  tab = open_with_list("cat, hen", name: name)
  expect shown_name(tab) == name and lists(tab) == ["{name} | cat, hen"]
}

test "the field takes forty characters, and no more" {
  tab = open_with_list("cat", name: "é".repeat(39))
  tab.click("Change this list")
  for key in ["end", "x", "y"] { tab.press_in("Name", key) }
  tab.click("Save the list")
  expect shown_name(tab) == "{"é".repeat(39)}x"
}

test "Cancel asks before it throws away a change to the name alone" {
  tab = open_with_list("cat", name: "Unit 12")
  tab.click("Change this list")
  tab.type("Name", "Unit 13")
  for button in ["Cancel", "Keep typing"] { tab.click(button) }
  expect tab.value("Name") == "Unit 13"
  for button in ["Cancel", "Throw away"] { tab.click(button) }
  expect shown_name(tab) == "Unit 12"
}

test "a list that another tab has renamed meanwhile is saved as a new one" {
  (first, second) = (open_with_list("cat", name: "Unit 12"), open_tab("/"))
  second.click("Change this list")
  rename(first, "Unit 13")
  save_list(second, "cat, sugar")
  expect lists(first) == ["Unit 12 | cat, sugar", "Unit 13 | cat"]
}

test "a rename that's saved as a new list leaves her on hers, and ready" {
  (first, second) = (open_with_list("cat", name: "Unit 12"), open_tab("/"))
  second.click("Change this list")
  change_list(first, "hen", name: "Unit 12")
  take_test(first, word => word)
  first.click("Back to my words")
  save_list(second, each("cat", "1. cat\n"), name: "Unit 13")
  expect lists(first) == ["Unit 12 | hen", "Unit 13 | cat"]
  expect first.is_visible("Ready for the test") and stars(first) == [1]
}

test "a rename of a list that has been deleted is kept, even if there's no other" {
  (first, second) = (open_with_list("cat", name: "Unit 12"), open_tab("/"))
  second.click("Change this list")
  for button in ["Lists", "Delete", "Delete the list"] { first.click(button) }
  save_list(second, "cat", name: "Unit 13")
  expect lists(first) == ["Unit 13 | cat"]
}

test "a name and the words can be changed together" {
  tab = open_with_list("cat", name: "Unit 12")
  change_list(tab, "cat, hen", name: "Unit 13")
  expect lists(tab) == ["Unit 13 | cat, hen"]
}

test "renaming a list renames its tests, and leaves her score, her stars and her readiness" {
  tab = open_with_list("hopping, because, friend", name: "Unit 12")
  take_test(tab, word => word)
  tab.click("Back to my words")
  expect reported_tests(tab) == ["March 1, 2027 | Unit 12 | 3 of 3 | – | None"]
  rename(tab, "Unit 13")
  expect reported_tests(tab) == ["March 1, 2027 | Unit 13 | 3 of 3 | – | None"]
  expect stars(tab) == [1, 1, 1]
  expect tab.is_visible("Ready for the test")
}

test "a test of a list with no name goes by its date, until it's given another list's name" {
  tab = open_with_list("said, could", name: "   ")
  take_test(tab, word => word)
  new_list(tab, "water, people", name: "Unit 13")
  take_test(tab, word => word)
  tab.click("Back to my words")
  named = "March 1, 2027 | Unit 13 | 2 of 2 | – | None"
  expect reported_tests(tab) == [named, "March 1, 2027 | March 1, 2027 | 2 of 2 | – | None"]
  tab.click("Lists")
  tab.click(css("article:last-of-type button", text: "Change"))
  tab.type("Name", "Unit 13")
  tab.click("Save the list")
  expect lists(tab) == ["Unit 13 | water, people", "Unit 13 | said, could"]
  expect reported_tests(tab) == [named, named]
}
