import test_tabs { css, open_tab }
import ../page_helpers { open_with_list, save_list, words_field }

with test_tabs

test "a list is previewed with its patterns, saved, and still there after a reload" {
  tab = open_tab("/")
  tab.click("Type in a list")
  expect tab.is_focused(words_field) and tab.is_disabled("Save the list")
  tab.type(words_field, "1. hopping\n2. weird\n3. color/colour")
  expect tab.texts(css(".preview h2")) == ["3 words"]
  expect tab.texts(css(".preview .word")) == ["hopping", "weird", "color or colour"]
  expect tab.texts(css(".tag")) == ["Double before an ending", "Exception to “ie or ei”"]
  tab.click("Save the list")
  tab.reload()
  expect tab.texts(css(".words .word")) == ["hopping", "weird", "color / colour"]
  expect tab.is_visible("0 of 3 learned")
}

test "a list can't be saved until its mistakes are mended" {
  tab = open_with_list("cat: The cat sat.")
  tab.click("Change this list")
  expect tab.value(words_field) == "cat: The cat sat."
  tab.type(words_field, "cat\nhen\ncat")
  expect tab.is_visible("Line 3: “cat” is on the list already.")
  expect tab.is_disabled("Save the list")
  save_list(tab, "cat\nhen")
  expect tab.texts(css(".words .word")) == ["cat", "hen"]
}

test "Cancel asks before it throws away any typing" {
  tab = open_with_list("cat")
  tab.click("New list")
  tab.click("Cancel")
  tab.click("New list")
  tab.type(words_field, "hen")
  tab.click("Cancel")
  tab.click("Keep typing")
  expect tab.value(words_field) == "hen"
  tab.click("Cancel")
  tab.click("Throw away")
  expect tab.texts(css(".words .word")) == ["cat"]
}
