import test_tabs { css }
import ../page_helpers { spell_all, start_round }

with test_tabs

test "the summary counts first answers, and gives a verdict on each pattern that was tested" {
  tab = start_round("hopping, train, weird, zebra")
  spell_all(tab, "hoping hopping train clapping wierd weird zebra grabbed hopping")
  spell_all(tab, "snale snail weird clay")
  expect tab.texts(css("dd")) == ["2 of 4", "3 of 4", "2"]
  expect tab.texts(css("h3")) == ["Double before an ending", "ai or ay"]
  expect tab.texts(css(".verdict")) == ["2 of 3 new words in a row", "1 of 3 new words in a row"]
}

test "a round with no new words has no score for them, and a star is counted once" {
  tab = start_round("zebra")
  spell_all(tab, "zebra")
  expect tab.texts(css("dd")) == ["1 of 1", "1"]
  tab.click("Back to my words")
  tab.click("Start spelling")
  spell_all(tab, "zebra")
  expect tab.texts(css("dd")) == ["1 of 1", "0"]
}

test "she goes from knowing only the word to winning its pattern's sticker" {
  tab = start_round("train, weird")
  spell_all(tab, "train weird snale snail clai clay")
  tab.click("Back to my words")
  expect tab.texts(css(".verdict")) == ["Only in list words so far"]
  for word in ["tail", "paint", "brain"] {
    expect tab.count(css(".sticker")) == 0
    tab.click("Start spelling")
    spell_all(tab, "train weird {word}")
    tab.click("Back to my words")
  }

  expect tab.texts(css(".verdict")) == ["Sticker won!"] and tab.count(css(".sticker")) == 1
}
