import test_tabs { BrowserTab, css }
import ../page_helpers { spell, start_round }

with test_tabs

fn misspell(word: Str, typed: Str) -> BrowserTab {
  tab = start_round(word)
  spell(tab, typed)
  tab
}

test "two swapped letters are marked in both rows and in the report, with no gap" {
  tab = misspell("first", "frist")
  expect tab.texts(css(".advice")) == ["Swap them: ir, not ri."]
  expect tab.texts(css(".written")) == ["f", "r", "i", "s", "t"]
  expect tab.texts(css(".needed")) == ["f", "i", "r", "s", "t"]
  expect tab.texts(css(".slip span")) == ["r", "i", "i", "r"] and tab.count(css(".hole")) == 0
  for button in ["Stop for now", "Report"] { tab.click(button) }
  expect tab.texts(css("tbody .word")) == ["first"] and tab.texts(css("mark")) == ["i", "r"]
}

test "she's told to swap or move a letter that's out of place, and still gets her lesson" {
  (word, typed, advice, lessons) = each(
    ("the", "teh", "Swap them: he, not eh.", ""),
    ("girl", "gril", "Swap them: ir, not ri.", ""),
    ("little", "littel", "Swap them: le, not el.", "The le ending"),
    ("birthday", "brithdai", "Swap them: ir, not ri. Write y, not i.", "ai or ay"),
    ("ghost", "gosht", "Move the h.", ""),
    ("friend", "freind", "Swap them: ie, not ei.", "A rule breaker"),
    (
      "writing",
      "riteing",
      "The w is missing. Leave out the e.",
      "Drop the silent e, Silent letters",
    ),
  )
  tab = misspell(word, typed)
  expect tab.texts(css(".advice")) == [advice]
    and tab.texts(css(".lesson h3")).join(", ") == lessons
}
