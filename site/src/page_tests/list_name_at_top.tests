// The list's name at the top of a round, a test and "Put them right".
import test_tabs { BrowserTab, css, open_tab }
import ../page_helpers {
  FakeVoice, answer, begin_test, new_list, open_with_list, rename, shown_name, spell_all, take_test,
  write_answers,
}
import ../voice { Voice }

with test_tabs, Voice = FakeVoice { can_speak: false }

fn shows(tab: BrowserTab, word: Str) -> Bool { tab.screen().lower_ascii().contains(word) }

test "a round has the name from its first word to its score, though another tab renames the list" {
  (tab, parent) = (open_with_list("hopping, because, friend", name: "Unit 12"), open_tab("/"))
  tab.click("Start spelling")
  expect tab.is_visible("hopping") and shown_name(tab) == "Unit 12"
  rename(parent, "Unit 13")
  tab.click("Cover it")
  expect shown_name(tab) == "Unit 12"
  spell_all(tab, "hopping because friend clapping")
  expect tab.is_visible("That's the round done!") and shown_name(tab) == "Unit 12"
  tab.click("Back to my words")
  expect shown_name(tab) == "Unit 13"
}

test "a list with no name leaves no gap for one" {
  tab = open_with_list("zebra", name: "")
  tab.click("Start spelling")
  expect tab.count(css(".list-name")) == 0
}

test "a word in the name is blanked just while it's covered" {
  tab = open_with_list("don't, zebra", name: "Don’t feed the zebra")
  (whole, blanked) = ("Don't feed the zebra", "_____ feed the zebra")
  tab.click("Start spelling")
  expect shown_name(tab) == whole
  tab.click("Cover it")
  expect shown_name(tab) == blanked and not shows(tab, "don't")
  answer(tab, "dont")
  expect shown_name(tab) == whole
  tab.click("Cover it and try again")
  expect shown_name(tab) == blanked and not shows(tab, "don't")
  answer(tab, "don't")
  expect shown_name(tab) == whole
  for button in ["Next", "Cover it"] { tab.click(button) }
  expect shown_name(tab) == "Don't feed the _____"
}

test "so is a bank word, while she works it out" {
  tab = open_with_list("hopping", name: "Words like clapping")
  tab.click("Start spelling")
  spell_all(tab, "hopping")
  expect tab.texts(css(".cue")) == ["clap + ing"]
  expect shown_name(tab) == "Words like _____" and not shows(tab, "clapping")
}

test "a test and putting it right have the name throughout, though another tab renames the list" {
  (tab, parent) = (open_with_list("hopping, because, friend", name: "Unit 12"), open_tab("/"))
  tab.click("Practice test")
  expect shown_name(tab) == "Unit 12"
  rename(parent, "Unit 13")
  tab.click("A grown-up")
  expect tab.is_visible("The grown-up's script") and shown_name(tab) == "Unit 12"
  words = tab.texts(css(".script .word"))
  tab.click("Begin the questions")
  for index, word in words {
    expect tab.is_visible("Word {index + 1} of 3") and shown_name(tab) == "Unit 12"
    write_answers(tab, [word], it => it.replace("because", "becuase"))
  }

  tab.click("Hand it in")
  expect tab.texts(css("dd")) == ["2 of 3"] and shown_name(tab) == "Unit 12"
  for button in ["Put them right", "Cover it and try again"] {
    tab.click(button)
    expect shown_name(tab) == "Unit 12"
  }

  spell_all(tab, "because")
  expect tab.is_visible("Words put right") and shown_name(tab) == "Unit 12"
  tab.click("Back to my words")
  expect shown_name(tab) == "Unit 13"
}

test "the script is printed with the whole name" {
  set_time_limit(120s)
  tab = open_with_list("unit", name: "Unit 12")
  for button in ["Practice test", "A grown-up"] { tab.click(button) }
  tab.set_printing(true)
  expect tab.is_visible("Unit 12") and not tab.is_visible("Print")
}

test "every word of a test is blanked in the name at every question, an earlier list's too" {
  tab = open_with_list("said", name: "Unit 11")
  take_test(tab, _ => "sed")
  name = "Night owls said: ZEBRA 12"
  new_list(tab, "night, zebra", name: name)
  words = begin_test(tab)
  expect words.sorted() == ["night", "said", "zebra"]
  for word in words {
    expect shown_name(tab) == "_____ owls _____: _____ 12" and not words.any(it => shows(tab, it))
    write_answers(tab, [word], it => it.replace("zebra", "zebbra"))
  }

  tab.click("Hand it in")
  expect shown_name(tab) == name
  tab.click("Put them right")
  expect shown_name(tab) == name
  tab.click("Cover it and try again")
  expect shown_name(tab) == "Night owls said: _____ 12"
}

test "so it is when the device reads" with Voice = FakeVoice { can_speak: true } {
  tab = open_with_list("unit", name: "Unit 12")
  for button in ["Practice test", "This device"] { tab.click(button) }
  expect shown_name(tab) == "_____ 12" and not shows(tab, "unit")
}
