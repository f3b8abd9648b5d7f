// Words that come back from the bank, on each screen that shows them.
import clock { FakeClock }
import json
import test_tabs { BrowserTab, css, open_blank_tab, open_tab, wait }
import ../page_helpers { new_list, open_with_notebook, spell, spell_all, stars }
import ../rules/helpers { after_missing_tch }

with test_tabs

// It's 16:00 on 31 January 2027.
with Clock = FakeClock { ms: 1_801_411_200_000 }

fn open_after_missing_tch() -> BrowserTab { open_with_notebook(json.encode(after_missing_tch())) }

fn spell_the_list(tab: BrowserTab) {
  tab.click("Start spelling")
  spell_all(tab, "itch pitch")
}

fn says_new_word(tab: BrowserTab) -> Bool { tab.screen().lower_ascii().contains("new word") }

test "the report gives the date when a word can come back, by her own calendar" {
  set_time_limit(120s)
  tab = open_after_missing_tch()
  spell_the_list(tab)
  for button in ["Back to my words", "Report"] { tab.click(button) }
  expect tab.is_visible("A word can come back on February 1, 2027.")

  // It's already 1 February there.
  tokyo = open_blank_tab()
  tokyo.set_time_zone("Asia/Tokyo")
  tokyo.visit("/")
  tokyo.click("Report")
  expect tokyo.is_visible("A word from a while ago can come back now.")
  tokyo.click("This week")
  spell_the_list(tokyo)
  expect tokyo.texts(css(".cue")) == ["The umpire said I won the tennis ma?."]
}

test "words from a while ago win the sticker and no star, and are never called new" {
  set_time_limit(120s)
  tab = open_after_missing_tch()
  tab.click("Report")
  expect says_new_word(tab)
  tab.click("This week")
  wait(24h)
  spell_the_list(tab)
  for word in ["match", "fetch"] {
    expect tab.texts(css("h1")) == ["A word from a while ago! Can you work it out?"]
    expect not tab.screen().contains(word) and not says_new_word(tab)
    spell(tab, word)
    expect not says_new_word(tab)
    tab.click("Next")
  }

  expect tab.texts(css("dt"))[1] == "Words from a while ago" and not says_new_word(tab)
  expect tab.texts(css("dd")) == ["2 of 2", "2 of 2", "2"]
  expect tab.texts(css(".verdict")) == ["2 of 3 words in a row"]
  tab.reload()
  for section in ["Stickers", "This week", "Report"] {
    tab.click(section)
    expect (section, says_new_word(tab)) == (section, false)
  }

  expect tab.texts(css("article li.right"))
    == ["match (from a while ago)", "fetch (from a while ago)"]
  expect tab.has_text(css(".meaning"), ". 1 more in a row will show")
  wait(24h)
  tab.click("This week")
  spell_the_list(tab)
  spell(tab, "scratch")
  expect tab.texts(css(".verdict")) == ["Sticker won!"]
  new_list(tab, "match")
  expect stars(tab) == [0]
}

test "a word that has come back in two tabs counts once, by its first answer" {
  set_time_limit(120s)
  (first, second) = (open_after_missing_tch(), open_tab("/"))
  wait(24h)
  for tab in [first, second] { spell_the_list(tab) }
  (typed, shown, verdict) = each(
    ("match", "match (from a while ago)", "1 of 3 words in a row"),
    ("mach", "mach match (from a while ago)", "Only in list words so far"),
  )
  spell(first, typed)
  spell(second, each("match", "mach"))
  for button in ["Stop for now", "Report"] { second.click(button) }
  expect second.texts(css("article li")).filter(it => it.contains("a while ago")) == [shown]
  expect second.texts(css(".verdict")) == [verdict] and not says_new_word(second)
}

test "one that's still to come is left out once another tab has answered it" {
  set_time_limit(120s)
  (first, second) = (open_after_missing_tch(), open_tab("/"))
  wait(24h)
  first.click("Start spelling")
  spell_all(first, "itch")
  spell(first, "pitch")
  spell_the_list(second)
  spell(second, "match")
  first.click("Next")
  expect first.texts(css(".cue")) == ["Dogs love to fe? a ball."]
}
