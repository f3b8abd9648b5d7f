// Which list a practice test stays with, on This week and in the report.
import clock { FakeClock }
import test_tabs { css, open_tab, wait }
import ../page_helpers {
  FakeVoice, begin_test, latest_test, new_list, open_with_list, reported_tests, save_list,
  spell_all, stars, start_round, take_test, write_answers,
}
import ../voice { Voice }

with test_tabs, Voice = FakeVoice { can_speak: false }

// It's 16:00 on Monday, 4 January 2027.
with Clock = FakeClock { ms: 1_799_078_400_000 }

test "earlier words are scored apart, and keep their stars when the test's list is deleted" {
  set_time_limit(120s)
  tab = start_round("said, could, water, people, busy, half, money, sugar")
  missed = ["could", "water", "people", "busy", "half", "money", "sugar"]
  spell_all(tab, "said {missed.map(word => "x {word}").join(" ")} {missed.join(" ")}")
  tab.click("Back to my words")
  wait(168h)
  new_list(tab, "water, friend")
  words = begin_test(tab)
  expect words[..2].sorted() == ["friend", "water"]
  expect words[2..] == ["could", "people", "busy", "half", "money"]
  write_answers(tab, words, word => word.replace("busy", "bizzy"))
  tab.click("Hand it in")
  expect tab.texts(css("dd")) == ["2 of 2", "4 of 5"]
  tab.click("Back to my words")
  expect latest_test(tab)[1..] == ["2 of 2, and 4 of 5 earlier words", "Ready for the test"]
  expect reported_tests(tab)
    == ["January 11, 2027 | January 11, 2027 | 2 of 2 | 4 of 5 | busy (bizzy)"]
  tab.click("Lists")
  tab.click(css("article:first-of-type button", text: "Delete"))
  tab.click("Delete the list")
  expect reported_tests(tab) == []
    and latest_test(tab) == []
    and stars(tab) == [1, 1, 1, 1, 0, 1, 1, 0]
}

test "a test that's handed in while its list is being edited stays with that list" {
  (child, parent) = (open_with_list("zebra"), open_tab("/"))
  parent.click("Change this list")
  take_test(child, _ => "")
  child.click("Yes, hand it in")
  save_list(parent, "lion")
  expect latest_test(parent)[1] == "0 of 1"
  expect reported_tests(parent)
    == ["January 4, 2027 | January 4, 2027 | 0 of 1 | – | zebra (left blank)"]
}

test "a test that was open when all was erased isn't given to the next list" {
  (child, parent) = (open_with_list("zebra"), open_tab("/"))
  write_answers(child, begin_test(child), word => word)
  for button in ["Lists", "Erase everything", "Erase"] { parent.click(button) }
  parent.click("Type in a list")
  save_list(parent, "lion")
  child.click("Hand it in")
  expect child.texts(css("dd")) == ["1 of 1"]
  expect latest_test(parent) == [] and reported_tests(parent) == []
}
