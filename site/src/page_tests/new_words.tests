// How a new word from the bank is asked, and that it counts once, even in two tabs.
import test_tabs { BrowserTab, css, open_tab, wait }
import ../page_helpers {
  answer, first_star, new_list, practice, spell, spell_all, stars, start_round, too_soon,
}

with test_tabs

test "a miss brings in a word sum, whose answer she isn't shown" {
  tab = start_round("hopping")
  spell_all(tab, "hoping hopping")
  expect tab.texts(css(".cue")) == ["clap + ing"]
  expect not tab.screen().contains("clapping") and not tab.is_visible("Look again")
  answer(tab, "clapping")
  expect tab.is_visible("Double before an ending") and tab.is_visible("1 of 3 new words in a row")
}

test "filling in only the gap isn't marked" {
  tab = start_round("train")
  spell_all(tab, "train")
  expect tab.texts(css(".cue")) == ["A sn?l carries its shell on its back."]
  answer(tab, each("ai", "ay"))
  expect tab.is_visible("Write the whole word, not just the hidden letters.")
  answer(tab, "snail")
  expect tab.count(css(".trail .right")) == 2
}

test "a new word that was right counts toward its pattern, and isn't new again" {
  tab = start_round("hopping")
  spell_all(tab, "hopping clapping")
  expect tab.texts(css(".verdict")) == ["1 of 3 new words in a row"]
  tab.reload()
  tab.click("Start spelling")
  spell_all(tab, "hopping")
  expect tab.texts(css(".cue")) == ["skip + ing"]
}

test "a new word that's still to come is left out once another tab has answered it" {
  first = start_round("hopping, train")
  spell_all(first, "hopping")
  spell(first, "train")
  second = open_tab("/")
  second.click("Start spelling")
  spell_all(second, "hopping train clapping")
  first.click("Next")
  expect first.texts(css(".cue")) == ["A sn?l carries its shell on its back."]
  spell_all(first, "snail")
  expect first.texts(css("dd")) == ["2 of 2", "1 of 1", "2"]
}

test "a round ends if another tab has answered its last new word" {
  first = start_round("hopping")
  spell(first, "hopping")
  second = open_tab("/")
  second.click("Start spelling")
  spell_all(second, "hopping claping")
  first.click("Next")
  expect first.texts(css("dd")) == ["1 of 1", "1"]
}

test "however two tabs take turns, neither turns to a new word that's been answered" {
  set_time_limit(120s)
  (first, second) = (start_round("hopping"), open_tab("/"))
  var answered = Set<Text>()
  is_right = each(true, false)
  for turn in 0..5 {
    tab = if turn > 0 and each(false, true) { second } else { first }
    for button in ["Next", "Back to my words", "Start spelling"] {
      if tab.is_visible(button) { tab.click(button) }
    }

    var word: Text = "hopping"
    if tab.texts(css(".cue b")) is [root, ending] {
      word = "{root}{root[root.size - 1..]}{ending}"
      expect not answered.has(word)
    }

    if not is_right { spell(tab, "x") }
    spell(tab, word)
    _ = answered.add(word)
  }
}

// Both are asking for "clap + ing".
fn open_two_at_a_new_word() -> (BrowserTab, BrowserTab) {
  first = start_round("hopping")
  second = open_tab("/")
  second.click("Start spelling")
  for tab in [first, second] { spell_all(tab, "hopping") }
  (first, second)
}

test "a new word that's right in two tabs counts once, and starts no wait" {
  (first, second) = open_two_at_a_new_word()
  for tab in [first, second] { spell_all(tab, "clapping") }
  new_list(second, "clapping")
  expect second.texts(css(".verdict")) == ["1 of 3 new words in a row"]
  expect practice(second, "clapping") == first_star
  second.click("Report")
  expect second.texts(css("tbody td"))[..4] == ["clapping", "", "2", "0"]
}

test "a right answer in a tab that was left at a new word takes no star away" {
  (first, second) = open_two_at_a_new_word()
  spell_all(first, "clapping")
  new_list(first, "clapping")
  expect practice(first, "clapping") == first_star
  spell_all(second, "clapping")
  expect stars(first) == [1]
}

test "copying a new word's correction into another tab is its retype" {
  (first, second) = open_two_at_a_new_word()
  spell(first, "claping")
  spell_all(second, "clapping")
  new_list(second, "clapping")
  wait(14m)
  expect practice(second, "clapping") == too_soon
  wait(1m)
  expect practice(second, "clapping") == first_star
}
