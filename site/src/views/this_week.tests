import test_tabs { BrowserTab, css, open_blank_tab, open_tab, wait }
import ../page_helpers {
  new_list, open_with_list, open_with_notebook, save_list, spell, spell_all, stars, start_round,
  too_soon,
}

with test_tabs

const first_star = "You won a star! Spell it on another day for the second."
const second_star = "That's two stars. You've learned it!"
const same_star = "You have today's star for this one. The second comes on another day."

// Spells a round's first word and stops there. Returns what she was told about her stars.
fn practice(tab: BrowserTab, word: Str) -> Text {
  tab.click("Start spelling")
  spell(tab, word)
  praise = tab.texts(css("#praise")).join("")
  tab.click("Stop for now")
  praise
}

test "a word that she met in a sentence still takes two days to learn" {
  tab = start_round("station")
  spell_all(tab, "station")
  expect tab.texts(css(".cue")) == ["One half is a frac?."]
  spell_all(tab, "fraction")
  wait(168h)
  new_list(tab, "fraction")
  expect stars(tab) == [0]
  expect practice(tab, "fraction") == first_star
  expect stars(tab) == [1] and tab.is_visible("0 of 1 learned")
  wait(24h)
  expect practice(tab, "fraction") == second_star
  expect stars(tab) == [2] and tab.is_visible("1 of 1 learned")
}

test "a word that she met as a sum has no star, and can win one at once" {
  tab = start_round("hopping")
  spell_all(tab, "hopping")
  expect tab.texts(css(".cue")) == ["clap + ing"]
  spell_all(tab, "clapping")
  new_list(tab, "clapping")
  expect stars(tab) == [0]
  expect practice(tab, "clapping") == first_star
}

test "a new word that was right counts toward its pattern, and isn't new again" {
  tab = start_round("hopping")
  spell_all(tab, "hopping clapping")
  expect tab.texts(css(".verdict")) == ["1 of 3 new words in a row"]
  tab.reload()
  tab.click("Start spelling")
  spell_all(tab, "hopping")
  expect tab.texts(css(".cue")) == ["skip + ing"]
}

test "a new word that was missed has to wait after its retype" {
  tab = start_round("station")
  spell_all(tab, "station frakshun fraction")
  new_list(tab, "fraction")
  wait(5m)
  expect practice(tab, "fraction") == too_soon
  expect stars(tab) == [0]
  wait(10m)
  expect practice(tab, "fraction") == first_star
  expect stars(tab) == [1]
}

test "a corrected word has to wait, though its line has been changed" {
  tab = start_round("colour")
  spell(tab, "culer")
  new_list(tab, "color / colour")
  expect practice(tab, "colour") == too_soon
  expect stars(tab) == [0]
  wait(15m)
  expect practice(tab, "colour") == first_star
}

test "a word that was just corrected on one list isn't learned on another" {
  tab = start_round("gray / grey")
  (written, kept) = each(("gray", 1), ("grey", 0))
  spell(tab, written)
  wait(24h)
  new_list(tab, "grey")
  tab.click("Start spelling")
  spell_all(tab, "grei grey")
  new_list(tab, "gray / grey")
  expect practice(tab, "grey") == too_soon
  expect stars(tab) == [kept] and tab.is_visible("0 of 1 learned")
}

test "a star belongs to the spelling that she wrote" {
  tab = start_round("colour / color")
  spell(tab, "color")
  tab.click("Stop for now")
  wait(24h)
  expect practice(tab, "color") == second_star
  for (list, expected) in [("colour", 0), ("color", 2), ("color / colour", 2)] {
    new_list(tab, list)
    expect (list, stars(tab)) == (list, [expected])
  }
}

test "a line is learned on two days, whichever of its spellings she writes" {
  tab = open_with_list("gray / grey")
  expect practice(tab, "gray") == first_star
  (pause, news, count) = each((24h, second_star, 2), (1h, same_star, 1))
  wait(pause)
  expect practice(tab, "grey") == news
  expect stars(tab) == [count] and tab.is_visible("{count - 1} of 1 learned")
  new_list(tab, "gray, grey")
  expect stars(tab) == [1, 1]
}

test "a miss takes the stars of all its line's spellings" {
  tab = open_with_list("grey")
  for news in [first_star, second_star] {
    expect practice(tab, "grey") == news
    wait(24h)
  }

  new_list(tab, "gray / grey")
  expect stars(tab) == [2]
  tab.click("Start spelling")
  spell_all(tab, "grai gray")
  tab.click("Stop for now")
  expect stars(tab) == [0]
  for button in ["Lists", "Practice this list"] { tab.click(button) }
  expect tab.texts(css(".words .word")) == ["grey"] and stars(tab) == [0]
}

// Both are asking for "clap + ing".
fn open_two_at_a_new_word() -> (BrowserTab, BrowserTab) {
  first = start_round("hopping")
  second = open_tab("/")
  second.click("Start spelling")
  for tab in [first, second] { spell_all(tab, "hopping") }
  (first, second)
}

test "a new word that's right in two tabs counts once, and starts no wait" {
  (first, second) = open_two_at_a_new_word()
  for tab in [first, second] { spell_all(tab, "clapping") }
  new_list(second, "clapping")
  expect second.texts(css(".verdict")) == ["1 of 3 new words in a row"]
  expect practice(second, "clapping") == first_star
  second.click("Report")
  expect second.texts(css("tbody td"))[..4] == ["clapping", "", "2", "0"]
}

test "a right answer in a tab that was left at a new word takes no star away" {
  (first, second) = open_two_at_a_new_word()
  spell_all(first, "clapping")
  new_list(first, "clapping")
  expect practice(first, "clapping") == first_star
  spell_all(second, "clapping")
  expect stars(first) == [1]
}

test "copying a new word's correction into another tab is its retype" {
  (first, second) = open_two_at_a_new_word()
  spell(first, "claping")
  spell_all(second, "clapping")
  new_list(second, "clapping")
  wait(14m)
  expect practice(second, "clapping") == too_soon
  wait(1m)
  expect practice(second, "clapping") == first_star
}

test "a list word keeps its star on a later list" {
  tab = start_round("zebra")
  spell_all(tab, "zebra")
  wait(168h)
  new_list(tab, "zebra, lion")
  expect stars(tab) == [1, 0]
  tab.click("Start spelling")
  spell_all(tab, "lion zebra")
  tab.click("Back to my words")
  expect stars(tab) == [2, 1] and tab.is_visible("1 of 2 learned")
}

test "the report counts the answer that a list word had as a new word" {
  tab = start_round("station, hopping")
  spell_all(tab, "station hopping fraction claping clapping")
  new_list(tab, "fraction, clapping")
  tab.click("Report")
  expect tab.texts(css("tbody td"))[..12] == [
    "fraction", "", "1", "0", "", "This week",
    "clapping", "claping", "0", "1", "", "This week",
  ]
}

// The first release saved this. She got the new word "fraction" right, and missed "clapping".
const first_release_notebook: Str = embed "first_release_notebook.json"

test "what the first release saved opens, with its list, answers and stars" {
  tab = open_with_notebook(first_release_notebook)
  expect tab.texts(css(".words .word")) == ["station", "hopping"] and stars(tab) == [1, 1]
  tab.click("Report")
  expect tab.texts(css("article li")) == ["claping clapping", "fraction"]
  tab.click("This week")
  tab.click("Start spelling")
  spell_all(tab, "station hopping potion skipping")
  expect tab.texts(css("dd"))[1] == "2 of 2"
  new_list(tab, "fraction, clapping")
  expect stars(tab) == [1, 0]
}

// A star used to go to its line's first spelling, whatever had happened to the others.
const notebook_with_variants = `{"weeks":[{"id":1,"begun":"2027-02-01","entries":[`
  + `{"word":"colour","variants":["color"]},{"word":"gray","variants":["grey"]}]}],"next_id":2,`
  + `"standings":{"colour":"learned","color":"corrected","gray":{"one_star":"2027-02-01"}}}`

test "a saved line with variants keeps its stars, and adds to them" {
  tab = open_with_notebook(notebook_with_variants)
  expect stars(tab) == [2, 1]
  expect practice(tab, "grey") == second_star
  expect practice(tab, "color") == "You still know it."
  new_list(tab, "color / colour, grey / gray")
  expect stars(tab) == [2, 2]
}

// A test begins just after 09:00 UTC, which is 18:00 in Tokyo.
test "the two days are her own, and not Greenwich's" {
  tab = open_blank_tab()
  tab.set_time_zone("Asia/Tokyo")
  tab.visit("/")
  tab.click("Type in a list")
  save_list(tab, "zebra")
  (until_first, until_second, expected) = each((5h, 2h, 2), (14h, 2h, 1))
  wait(until_first)
  expect practice(tab, "zebra") == first_star
  wait(until_second)
  _ = practice(tab, "zebra")
  expect stars(tab) == [expected]
}
