// What earlier releases saved still opens.
import test_tabs { css }
import ../page_helpers {
  lists, new_list, open_with_notebook, practice, rename, reported_tests, second_star, shown_name,
  spell_all, stars,
}

with test_tabs

// The first release saved this. She got the new word "fraction" right, and missed "clapping".
const first_release_notebook: Str = embed "first_release_notebook.json"

test "what the first release saved opens, with its list, answers and stars" {
  tab = open_with_notebook(first_release_notebook)
  expect tab.texts(css(".words .word")) == ["station", "hopping"] and stars(tab) == [1, 1]
  tab.click("Report")
  expect tab.texts(css("article li")) == ["claping clapping", "fraction"]
  tab.click("This week")
  tab.click("Start spelling")
  spell_all(tab, "station hopping potion skipping")
  expect tab.texts(css("dd"))[1] == "2 of 2"
  new_list(tab, "fraction, clapping")
  expect stars(tab) == [1, 0]
}

// A star used to go to its line's first spelling, whatever had happened to the others.
const notebook_with_variants = `{"weeks":[{"id":1,"begun":"2027-02-01","entries":[`
  + `{"word":"colour","variants":["color"]},{"word":"gray","variants":["grey"]}]}],"next_id":2,`
  + `"standings":{"colour":"learned","color":"corrected","gray":{"one_star":"2027-02-01"}}}`

test "a saved line with variants keeps its stars, and adds to them" {
  tab = open_with_notebook(notebook_with_variants)
  expect stars(tab) == [2, 1]
  expect practice(tab, "grey") == second_star
  expect practice(tab, "color") == "You still know it."
  new_list(tab, "color / colour, grey / gray")
  expect stars(tab) == [2, 2]
}

const nameless_notebook: Str = embed "nameless_notebook.json"

test "a notebook from before there were names opens with its lists, tests and stars" {
  tab = open_with_notebook(nameless_notebook)
  expect shown_name(tab) is none and stars(tab) == [1]
  expect tab.is_visible("Ready for the test")
  expect lists(tab) == ["March 8, 2027 | water", "March 1, 2027 | said, could"]
  expect reported_tests(tab) == [
    "March 8, 2027 | March 8, 2027 | 1 of 1 | 1 of 1 | None",
    "March 1, 2027 | March 1, 2027 | 1 of 2 | – | said (sed)",
  ]

  for button in ["Lists", "Practice this list"] { tab.click(button) }
  expect stars(tab) == [0, 1] and tab.texts(css(".score")) == ["1 of 2"]
}

test "naming a list changes no word, not even one that an early release saved with a ligature" {
  tab = open_with_notebook(nameless_notebook.replace("water", "ﬁsh"))
  rename(tab, "Unit 12")
  expect lists(tab)[0] == "Unit 12 | ﬁsh" and stars(tab) == [1]
  expect tab.is_visible("Ready for the test")
}

// The page saved this while "count" was in the bank.
const old_bank_notebook: Str = embed "old_bank_notebook.json"

test "a sticker stays won, and in the report, when a word that won it leaves the bank" {
  tab = open_with_notebook(old_bank_notebook)
  tab.click("Start spelling")
  spell_all(tab, "found")
  for button in ["Back to my words", "Stickers"] { tab.click(button) }
  expect tab.texts(css(".won h3")) == ["ou or ow"]
  tab.click("Report")
  expect tab.texts(css(".verdict")) == ["Sticker won!"]
  expect tab.texts(css("article li")) == ["mouse", "round", "count"]
}
