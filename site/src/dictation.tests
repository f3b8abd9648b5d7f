// Practice tests over several days, as This week and the report show them.
import clock { FakeClock }
import test_tabs { BrowserTab, css, open_tab, wait }
import ./page_helpers {
  FakeVoice, begin_test, change_list, new_list, open_with_list, reported_tests, save_list,
  spell_all, stars, start_round, take_test, write_answers,
}

with test_tabs, Voice = FakeVoice { can_speak: false }

// It's 16:00 on Monday, 4 January 2027.
with Clock = FakeClock { ms: 1_799_078_400_000 }

const ready = "Ready for the test"

fn latest(tab: BrowserTab) -> List<Text> { tab.texts(css(".latest p")) }

test "she's ready after a test with nothing just corrected, until she misses a word" {
  set_time_limit(120s)
  tab = open_with_list("hopping, because, gray / grey")
  expect latest(tab) == [] and reported_tests(tab) == []
  take_test(tab, word => word.replace("pp", "p").replace("gray", "grey"))
  tab.click("Put them right")
  spell_all(tab, "hopping clapping grabbed")
  expect tab.texts(css("dt")) == ["Words put right", "New words worked out"]
  expect tab.texts(css("dd")) == ["1", "2 of 2"]
  tab.click("Back to my words")
  expect latest(tab) == ["Practice test on January 4, 2027", "2 of 3"] and stars(tab) == [0, 1, 1]

  wait(10m)
  write_answers(tab, begin_test(tab), word => word)
  wait(20m)
  tab.click("Hand it in")
  expect tab.texts(css("li:has(.badge:not(.success)) .heading span"))
    == ["hopping", "just corrected"]
  tab.click("Back to my words")
  expect latest(tab) == ["Practice test on January 4, 2027", "3 of 3"] and stars(tab) == [0, 1, 1]

  wait(24h)
  take_test(tab, word => word)
  tab.click("Back to my words")
  tuesday: List<Text> = ["Practice test on January 5, 2027", "3 of 3"]
  expect latest(tab) == tuesday + [ready] and stars(tab) == [1, 2, 2]
  reported = reported_tests(tab)
  expect reported == [
    "January 5, 2027 | January 4, 2027 | 3 of 3 | – | None",
    "January 4, 2027 | January 4, 2027 | 3 of 3 | – | None",
    "January 4, 2027 | January 4, 2027 | 2 of 3 | – | hopping (hoping)",
  ]

  change_list(tab, "hopping, because, gray / grey, friend")
  expect latest(tab) == tuesday and reported_tests(tab) == reported
  change_list(tab, "hopping, because, grey / gray")
  tab.reload()
  expect latest(tab) == tuesday + [ready]
  wait(24h)
  tab.click("Start spelling")
  spell_all(tab, "hoping hopping")
  tab.click("Stop for now")
  expect latest(tab) == tuesday
}

test "earlier words are scored apart, and keep their stars when the test's list is deleted" {
  set_time_limit(120s)
  tab = start_round("said, could, water, people, busy, half, money, sugar")
  missed = ["could", "water", "people", "busy", "half", "money", "sugar"]
  spell_all(tab, "said {missed.map(word => "x {word}").join(" ")} {missed.join(" ")}")
  tab.click("Back to my words")
  wait(168h)
  new_list(tab, "water, friend")
  words = begin_test(tab)
  expect words[..2].sorted() == ["friend", "water"]
  expect words[2..] == ["could", "people", "busy", "half", "money"]
  write_answers(tab, words, word => word.replace("busy", "bizzy"))
  tab.click("Hand it in")
  expect tab.texts(css("dd")) == ["2 of 2", "4 of 5"]
  tab.click("Back to my words")
  expect latest(tab)[1..] == ["2 of 2, and 4 of 5 earlier words", ready]
  expect reported_tests(tab)
    == ["January 11, 2027 | January 11, 2027 | 2 of 2 | 4 of 5 | busy (bizzy)"]
  tab.click("Lists")
  tab.click(css("article:first-of-type button", text: "Delete"))
  tab.click("Delete the list")
  expect reported_tests(tab) == [] and latest(tab) == [] and stars(tab) == [1, 1, 1, 1, 0, 1, 1, 0]
}

test "a test that runs past midnight makes her ready, but wins no star" {
  tab = start_round("because")
  spell_all(tab, "because")
  tab.click("Back to my words")
  wait(7h + 55m)
  write_answers(tab, begin_test(tab), word => word)
  wait(10m)
  tab.click("Hand it in")
  expect tab.is_visible("This test began on an earlier day, so it wins no stars.")
  tab.click("Back to my words")
  expect latest(tab) == ["Practice test on January 5, 2027", "1 of 1", ready]
  expect stars(tab) == [1]
}

test "a test that's handed in while its list is being edited stays with that list" {
  (child, parent) = (open_with_list("zebra"), open_tab("/"))
  parent.click("Change this list")
  take_test(child, _ => "")
  child.click("Yes, hand it in")
  save_list(parent, "lion")
  expect latest(parent)[1] == "0 of 1"
  expect reported_tests(parent)
    == ["January 4, 2027 | January 4, 2027 | 0 of 1 | – | zebra (left blank)"]
}

test "a test that was open when all was erased isn't given to the next list" {
  (child, parent) = (open_with_list("zebra"), open_tab("/"))
  write_answers(child, begin_test(child), word => word)
  for button in ["Lists", "Erase everything", "Erase"] { parent.click(button) }
  parent.click("Type in a list")
  save_list(parent, "lion")
  child.click("Hand it in")
  expect child.texts(css("dd")) == ["1 of 1"]
  expect latest(parent) == [] and reported_tests(parent) == []
}
