import test_tabs { css, open_tab }

with test_tabs

test "a misspelling is lined up, put into words, and traced to its patterns" {
  tab = open_tab("/")
  tab.type(css("input"), "notedd")
  expect tab.texts(css(".written")) == ["", "n", "o", "t", "", "e", "d", "d"]
  expect tab.texts(css(".needed")) == ["k", "n", "o", "t", "t", "e", "d", ""]
  expect tab.texts(css(".slip .needed")) == ["k", "t", ""]
  expect tab.is_visible("The k is missing. Double the t. Just one d here.")
  expect tab.texts(css(".lesson h3")) == ["Double before an ending", "Silent letters"]
  expect tab.is_visible("knot + ed = knotted")
  expect tab.texts(css(".examples")) == ["As in running and bigger.", "As in knee and lamb."]
}

test "neither the right spelling nor a wild guess gets a lesson" {
  tab = open_tab("/")
  tab.type(css("input"), "knotted")
  expect tab.is_visible("Every letter is right.") and tab.count(css(".lesson")) == 0
  tab.type(css("input"), "zoo")
  expect tab.is_visible("Take a good look at the whole word.") and tab.count(css(".lesson")) == 0
}
