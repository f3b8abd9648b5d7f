import test_tabs { css, open_tab }
import ../page_helpers { shown_name }

with test_tabs

test "a misspelling is lined up, put into words, and traced to its patterns" {
  tab = open_tab("/")
  tab.type(css("input"), "notedd")
  expect tab.texts(css(".written")) == ["", "n", "o", "t", "", "e", "d", "d"]
  expect tab.texts(css(".needed")) == ["k", "n", "o", "t", "t", "e", "d", ""]
  expect tab.texts(css(".slip .needed")) == ["k", "t", ""]
  expect tab.is_visible("The k is missing. Double the t. Just one d here.")
  expect tab.texts(css(".lesson h3")) == ["Double before an ending", "Silent letters"]
  expect tab.is_visible("knot + ed = knotted")
  expect tab.texts(css(".examples")) == ["As in running and bigger.", "As in knee and lamb."]
}

test "neither the right spelling nor a wild guess gets a lesson" {
  tab = open_tab("/")
  tab.type(css("input"), "knotted")
  expect tab.is_visible("Every letter is right.") and tab.count(css(".lesson")) == 0
  tab.type(css("input"), "zoo")
  expect tab.is_visible("Take a good look at the whole word.") and tab.count(css(".lesson")) == 0
}

test "the sample list has eight lines and six stickers to win, and none is for its exception" {
  tab = open_tab("/")
  tab.click("Try a sample list")
  expect shown_name(tab) is none and tab.is_visible("0 of 8 learned")
  expect tab.texts(css(".words .word")).join(", ")
    == "hopping, writing, train, babies, weird, pitch, favorite / favourite, Wednesday"
  expect tab.texts(css(".words li:nth-child(5) .tag")) == ["Exception to “ie or ei”"]
  stickers = tab.texts(css(".patterns h3"))
  expect stickers.size == 6 and not stickers.has("ie or ei")
}
