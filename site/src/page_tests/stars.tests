// How a word wins and loses its stars.
import test_tabs { css, open_blank_tab, wait }
import ../page_helpers {
  first_star, new_list, open_with_list, practice, same_star, save_list, second_star, spell,
  spell_all, stars, start_round,
}

with test_tabs

test "a star belongs to the spelling that she wrote" {
  tab = start_round("colour / color")
  spell(tab, "color")
  tab.click("Stop for now")
  wait(24h)
  expect practice(tab, "color") == second_star
  for (list, expected) in [("colour", 0), ("color", 2), ("color / colour", 2)] {
    new_list(tab, list)
    expect (list, stars(tab)) == (list, [expected])
  }
}

test "a line is learned on two days, whichever of its spellings she writes" {
  tab = open_with_list("gray / grey")
  expect practice(tab, "gray") == first_star
  (pause, news, count) = each((24h, second_star, 2), (1h, same_star, 1))
  wait(pause)
  expect practice(tab, "grey") == news
  expect stars(tab) == [count] and tab.is_visible("{count - 1} of 1 learned")
  new_list(tab, "gray, grey")
  expect stars(tab) == [1, 1]
}

test "a miss takes the stars of all its line's spellings" {
  tab = open_with_list("grey")
  for news in [first_star, second_star] {
    expect practice(tab, "grey") == news
    wait(24h)
  }

  new_list(tab, "gray / grey")
  expect stars(tab) == [2]
  tab.click("Start spelling")
  spell_all(tab, "grai gray")
  tab.click("Stop for now")
  expect stars(tab) == [0]
  for button in ["Lists", "Practice this list"] { tab.click(button) }
  expect tab.texts(css(".words .word")) == ["grey"] and stars(tab) == [0]
}

test "a list word keeps its star on a later list" {
  tab = start_round("zebra")
  spell_all(tab, "zebra")
  wait(168h)
  new_list(tab, "zebra, lion")
  expect stars(tab) == [1, 0]
  tab.click("Start spelling")
  spell_all(tab, "lion zebra")
  tab.click("Back to my words")
  expect stars(tab) == [2, 1] and tab.is_visible("1 of 2 learned")
}

// A test begins just after 09:00 UTC, which is 18:00 in Tokyo.
test "the two days are her own, and not Greenwich's" {
  tab = open_blank_tab()
  tab.set_time_zone("Asia/Tokyo")
  tab.visit("/")
  tab.click("Type in a list")
  save_list(tab, "zebra")
  (until_first, until_second, expected) = each((5h, 2h, 2), (14h, 2h, 1))
  wait(until_first)
  expect practice(tab, "zebra") == first_star
  wait(until_second)
  _ = practice(tab, "zebra")
  expect stars(tab) == [expected]
}

test "a word that she met in a sentence still takes two days to learn" {
  tab = start_round("station")
  spell_all(tab, "station")
  expect tab.texts(css(".cue")) == ["One half is a frac?."]
  spell_all(tab, "fraction")
  wait(168h)
  new_list(tab, "fraction")
  expect stars(tab) == [0]
  expect practice(tab, "fraction") == first_star
  expect stars(tab) == [1] and tab.is_visible("0 of 1 learned")
  wait(24h)
  expect practice(tab, "fraction") == second_star
  expect stars(tab) == [2] and tab.is_visible("1 of 1 learned")
}

test "a word that she met as a sum has no star, and can win one at once" {
  tab = start_round("hopping")
  spell_all(tab, "hopping")
  expect tab.texts(css(".cue")) == ["clap + ing"]
  spell_all(tab, "clapping")
  new_list(tab, "clapping")
  expect stars(tab) == [0]
  expect practice(tab, "clapping") == first_star
}
