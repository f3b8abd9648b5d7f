// A word that breaks a pattern, or only looks like it, isn't taught as an example.
import test_tabs { css }
import ../page_helpers { finish_round, new_list, open_with_list, spell, start_round }

with test_tabs

test "an exception is called one, and gets no examples or related words" {
  (word, typed) = each(("weird", "wierd"), ("zealous", "zelous"), ("cleanliness", "clenliness"))
  tab = start_round(word)
  spell(tab, typed)
  expect tab.texts(css(".lesson h3")) == ["A rule breaker"] and tab.count(css(".examples")) == 0
  expect tab.attribute(css(".trail"), "aria-label") == "Word 1 of 1"
}

test "a word that only has the letters of ee or ea gets no lesson on it, and costs no sticker" {
  set_time_limit(120s)
  tab = open_with_list("seed")
  for _ in 0..3 {
    tab.click("Start spelling")
    _ = finish_round(tab, "seed", :ee_ea)
  }

  new_list(tab, each("pineapple, landowner", "pineapples, landowners"))
  expect tab.texts(css(".tag")) == ["The le ending"]
  tab.click("Start spelling")
  spell(tab, tab.texts(css(".huge"))[0].replace("pine", "pin"))
  expect tab.texts(css(".advice")) == ["The e is missing."] and tab.count(css(".lesson")) == 0
  for button in ["Stop for now", "Stickers"] { tab.click(button) }
  expect tab.texts(css(".won h3")) == ["ee or ea"]
}
