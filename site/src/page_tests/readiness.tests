// When This week says that she's ready for the school's test.
import clock { FakeClock }
import test_tabs { css, wait }
import ../page_helpers {
  FakeVoice, begin_test, change_list, latest_test, open_with_list, reported_tests, spell_all, stars,
  start_round, take_test, write_answers,
}
import ../voice { Voice }

with test_tabs, Voice = FakeVoice { can_speak: false }

// It's 16:00 on Monday, 4 January 2027.
with Clock = FakeClock { ms: 1_799_078_400_000 }

test "she's ready after a test with nothing just corrected, until she misses a word" {
  set_time_limit(120s)
  tab = open_with_list("hopping, because, gray / grey")
  expect latest_test(tab) == [] and reported_tests(tab) == []
  take_test(tab, word => word.replace("pp", "p").replace("gray", "grey"))
  tab.click("Put them right")
  spell_all(tab, "hopping clapping grabbed")
  expect tab.texts(css("dt")) == ["Words put right", "New words worked out"]
  expect tab.texts(css("dd")) == ["1", "2 of 2"]
  tab.click("Back to my words")
  expect latest_test(tab) == ["Practice test on January 4, 2027", "2 of 3"]
    and stars(tab) == [0, 1, 1]

  wait(10m)
  write_answers(tab, begin_test(tab), word => word)
  wait(20m)
  tab.click("Hand it in")
  expect tab.texts(css("li:has(.badge:not(.success)) .heading span"))
    == ["hopping", "just corrected"]
  tab.click("Back to my words")
  expect latest_test(tab) == ["Practice test on January 4, 2027", "3 of 3"]
    and stars(tab) == [0, 1, 1]

  wait(24h)
  take_test(tab, word => word)
  tab.click("Back to my words")
  tuesday: List<Text> = ["Practice test on January 5, 2027", "3 of 3"]
  expect latest_test(tab) == tuesday + ["Ready for the test"] and stars(tab) == [1, 2, 2]
  reported = reported_tests(tab)
  expect reported == [
    "January 5, 2027 | January 4, 2027 | 3 of 3 | – | None",
    "January 4, 2027 | January 4, 2027 | 3 of 3 | – | None",
    "January 4, 2027 | January 4, 2027 | 2 of 3 | – | hopping (hoping)",
  ]

  change_list(tab, "hopping, because, gray / grey, friend")
  expect latest_test(tab) == tuesday and reported_tests(tab) == reported
  change_list(tab, "hopping, because, grey / gray")
  tab.reload()
  expect latest_test(tab) == tuesday + ["Ready for the test"]
  wait(24h)
  tab.click("Start spelling")
  spell_all(tab, "hoping hopping")
  tab.click("Stop for now")
  expect latest_test(tab) == tuesday
}

test "a test that runs past midnight makes her ready, but wins no star" {
  tab = start_round("because")
  spell_all(tab, "because")
  tab.click("Back to my words")
  wait(7h + 55m)
  write_answers(tab, begin_test(tab), word => word)
  wait(10m)
  tab.click("Hand it in")
  expect tab.is_visible("This test began on an earlier day, so it wins no stars.")
  tab.click("Back to my words")
  expect latest_test(tab) == ["Practice test on January 5, 2027", "1 of 1", "Ready for the test"]
  expect stars(tab) == [1]
}
