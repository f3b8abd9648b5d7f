import test_tabs { css }
import ../page_helpers { open_with_notebook, spell_all, start_round }

test "the book has every pattern, and counts the stickers that she has won" with test_tabs {
  tab = start_round("train, main")
  spell_all(tab, "train main snail clay")
  tab.click("Back to my words")
  tab.click("Stickers")
  expect tab.count(css("article")) == 18 and tab.has_text(css("main"), "You've won 0 of 18.")
  tab.click("This week")
  tab.click("Start spelling")
  spell_all(tab, "train main tail")
  tab.click("Stop for now")
  tab.click("Stickers")
  expect tab.has_text(css("main"), "You've won 1 of 18.")
  expect tab.texts(css(".won h3")) == ["ai or ay"]
  expect tab.texts(css(".won .examples")) == ["As in rain and day."]
}

// The page saved this while "count" was in the bank.
const old_bank_notebook: Str = embed "old_bank_notebook.json"

test "a sticker stays won, and in the report, when a word that won it leaves the bank"
    with test_tabs {
  tab = open_with_notebook(old_bank_notebook)
  tab.click("Start spelling")
  spell_all(tab, "found")
  for button in ["Back to my words", "Stickers"] { tab.click(button) }
  expect tab.texts(css(".won h3")) == ["ou or ow"]
  tab.click("Report")
  expect tab.texts(css(".verdict")) == ["Sticker won!"]
  expect tab.texts(css("article li")) == ["mouse", "round", "count"]
}
