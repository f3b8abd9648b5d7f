import test_tabs { css }
import ../page_helpers { spell_all, start_round }

test "the book has every pattern, and counts the stickers that she has won" with test_tabs {
  tab = start_round("train, main")
  spell_all(tab, "train main snail clay")
  tab.click("Back to my words")
  tab.click("Stickers")
  expect tab.count(css("article")) == 18 and tab.has_text(css("main"), "You've won 0 of 18.")
  tab.click("This week")
  tab.click("Start spelling")
  spell_all(tab, "train main tail")
  tab.click("Stop for now")
  tab.click("Stickers")
  expect tab.has_text(css("main"), "You've won 1 of 18.")
  expect tab.texts(css(".won h3")) == ["ai or ay"]
  expect tab.texts(css(".won .examples")) == ["As in rain and day."]
}
