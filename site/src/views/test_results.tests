import clock { FakeClock }
import test_tabs { BrowserTab, css, open_tab, wait }
import ../page_helpers {
  FakeVoice, begin_test, open_with_list, spell_all, stars, stored_notebook, take_test,
  write_answers,
}
import ../voice { Voice }

with test_tabs, Voice = FakeVoice { can_speak: false }

// It's 16:00 on Monday, 4 January 2027.
with Clock = FakeClock { ms: 1_799_078_400_000 }

fn word_rows(tab: BrowserTab) -> Text {
  tab.click("Report")
  tab.texts(css("[aria-label=Words] tbody td")).join("|")
}

test "nothing is recorded until she hands it in, and then a miss is lined up with its word" {
  (tab, parent) = (open_with_list("hopping, because, gray / grey"), open_tab("/"))
  write_answers(tab, begin_test(tab), word => word.replace("pp", "p").replace("gray", "grey"))
  expect word_rows(parent)
    == "hopping||0|0||This week|because||0|0||This week|gray / grey||0|0||This week"
  tab.click("Hand it in")
  expect tab.texts(css("dd")) == ["2 of 3"]
  expect tab.texts(css(".badge")).sorted() == ["missed", "right", "right"]
  expect tab.texts(css(".lineup .written")).join("").replace(" ", "") == "hoping"
  expect tab.texts(css(".lineup .needed")).join("") == "hopping"
  expect word_rows(parent)
    == "hopping|hoping|0|1||This week|because||1|0||This week|gray / grey||1|0||This week"
  tab.click("Back to my words")
  expect stars(tab) == [0, 1, 1]
  expect tab.texts(css(".verdict"))[0] == "Tricky for now"

  // The results were her correction.
  wait(24h)
  take_test(tab, word => word)
  expect tab.is_visible("just corrected") and tab.count(css(".earned")) == 4
}

test "a blank is handed in only after a yes, and costs her the stars but not the sticker" {
  tab = open_with_list("hopping")
  for word in ["clapping", "skipping", "digging"] {
    tab.click("Start spelling")
    spell_all(tab, "hopping {word}")
    tab.click("Back to my words")
    wait(24h)
  }

  expect stars(tab) == [2] and tab.is_visible("Sticker won!")
  take_test(tab, _ => " ")
  tab.click("Keep going")
  expect tab.texts(css("h1")) == ["Word 1 of 1"]
  for button in ["Hand it in", "Yes, hand it in"] { tab.click(button) }
  expect tab.texts(css("dd")) == ["0 of 1"] and tab.is_visible("left blank")
  expect tab.is_visible("hopping") and tab.count(css(".slip")) == 0
  tab.click("Back to my words")
  expect stars(tab) == [0] and tab.is_visible("Sticker won!")
  expect word_rows(tab) == "hopping|(blank)|3|1||This week" and tab.count(css("mark")) == 0
}

test "only the answer that she hands in counts, and the questions are in the script's order" {
  set_time_limit(120s)
  tab = open_with_list("because, a, b, c, d, e, f, g, h, i, j, k, l, m, n, o, p, q, r, s")
  words = begin_test(tab)
  write_answers(tab, words, word => word.replace("because", "becuase"))
  tab.click("Word {(words.find("because") else panic("it's asked")) + 1}")
  expect tab.value("Your spelling") == "becuase"
  tab.type("Your spelling", "because")
  for button in ["Word 20", "Hand it in"] { tab.click(button) }
  expect tab.texts(css("dd")) == ["20 of 20"]
  tab.click("Back to my words")
  expect word_rows(tab).starts_with("because||1|0|")
}

test "a word that's missed in another tab during the test is just corrected" {
  (tab, other) = (open_with_list("zebra"), open_tab("/"))
  write_answers(tab, begin_test(tab), word => word)
  other.click("Start spelling")
  spell_all(other, "zebbra zebra")
  wait(1h)
  tab.click("Hand it in")
  expect tab.texts(css("dd")) == ["1 of 1"] and tab.texts(css(".badge")) == ["just corrected"]
  expect tab.count(css(".earned")) == 0
}

test "two tabs' tests are each recorded once" {
  (first, second) = (open_with_list("zebra"), open_tab("/"))
  write_answers(first, begin_test(first), _ => "zebbra")
  write_answers(second, begin_test(second), word => word)
  for tab in [first, second] { tab.click("Hand it in") }
  expect second.texts(css(".badge")) == ["just corrected"]
  first.reload()
  expect word_rows(first) == "zeb^ra|zebbra|1|1||This week"
}

test "if the browser has no room, none of a test is saved until all of it can be" {
  tab = open_with_list("zebra, lion")
  stored = stored_notebook(tab)
  tab.set_storage_full(true)
  take_test(tab, word => word)
  expect tab.texts(css("dd")) == ["2 of 2"] and stored_notebook(tab) == stored
  tab.set_storage_full(false)
  for button in ["Back to my words", "Change this list", "Save the list"] { tab.click(button) }
  tab.reload()
  expect word_rows(tab) == "zebra||1|0||This week|lion||1|0||This week"
}

test "a test can be taken, and its miss put right, by the keyboard alone" {
  tab = open_with_list("zebra, lion")
  tab.focus("Practice test")
  for _ in 0..2 { tab.press("enter") }
  words = tab.texts(css(".script .word"))
  for key in ["tab", "tab", "enter", "x", "enter", "tab", "tab", "enter", "enter"] {
    tab.press(key)
  }

  expect tab.texts(css("h1")) == ["Word 2 of 2"]
  tab.type("Your spelling", words[1])
  tab.press("enter")
  expect tab.is_focused("Hand it in")

  // One Enter too many doesn't leave the results.
  for _ in 0..2 { tab.press("enter") }
  expect tab.texts(css("dd")) == ["1 of 2"]
  for key in ["tab", "enter"] { tab.press(key) }
  expect tab.texts(css(".needed")).join("") == words[0]
  tab.press("enter")
  expect tab.is_focused("Your spelling") and not tab.screen().contains(words[0])
}

test "a blank is put right with no letter marked, and brings no bank word" {
  tab = open_with_list("hopping")
  take_test(tab, _ => "")
  for button in ["Yes, hand it in", "Put them right"] { tab.click(button) }
  expect tab.is_visible("hopping") and tab.count(css(".slip")) == 0
  spell_all(tab, "hoping hopping")
  expect tab.texts(css("dd")) == ["1"]
  tab.click("Back to my words")
  expect stars(tab) == [0] and word_rows(tab) == "hopping|(blank)|0|1||This week"
}
