// A word wins no star right after its correction.
import test_tabs { open_tab, wait }
import ../page_helpers {
  answer, first_star, new_list, practice, spell, spell_all, stars, start_round, too_soon,
}

with test_tabs

test "a corrected word earns its stars only later, on two days" {
  tab = start_round("zebra")
  spell_all(tab, "zebbra zeebra")
  spell(tab, "zebra")
  expect stars(tab) == [0] and tab.is_visible(too_soon)
  for (pause, expected) in [(14m, 0), (1m, 1), (1m, 1), (24h, 2)] {
    tab.click("Stop for now")
    expect tab.is_visible("0 of 1 learned")
    wait(pause)
    tab.click("Start spelling")
    spell(tab, "zebra")
    expect stars(tab) == [expected]
  }

  tab.reload()
  expect tab.is_visible("1 of 1 learned") and stars(tab) == [2]
}

test "reloading at a correction doesn't turn the retype into a star" {
  tab = start_round("zebra")
  spell(tab, "zebbra")
  tab.reload()
  tab.click("Start spelling")
  spell(tab, "zebra")
  expect stars(tab) == [0] and tab.is_visible(too_soon)
}

test "nor does copying the correction into another tab" {
  first = start_round("zebra")
  second = open_tab("/")
  second.click("Start spelling")
  second.click("Cover it")
  spell(first, "zebbra")
  answer(second, "zebra")
  expect stars(second) == [0] and second.is_visible(too_soon)
}

test "a new word that was missed has to wait after its retype" {
  tab = start_round("station")
  spell_all(tab, "station frakshun fraction")
  new_list(tab, "fraction")
  wait(5m)
  expect practice(tab, "fraction") == too_soon
  expect stars(tab) == [0]
  wait(10m)
  expect practice(tab, "fraction") == first_star
  expect stars(tab) == [1]
}

test "a corrected word has to wait, though its line has been changed" {
  tab = start_round("colour")
  spell(tab, "culer")
  new_list(tab, "color / colour")
  expect practice(tab, "colour") == too_soon
  expect stars(tab) == [0]
  wait(15m)
  expect practice(tab, "colour") == first_star
}

test "a word that was just corrected on one list isn't learned on another" {
  tab = start_round("gray / grey")
  (written, kept) = each(("gray", 1), ("grey", 0))
  spell(tab, written)
  wait(24h)
  new_list(tab, "grey")
  tab.click("Start spelling")
  spell_all(tab, "grei grey")
  new_list(tab, "gray / grey")
  expect practice(tab, "grey") == too_soon
  expect stars(tab) == [kept] and tab.is_visible("0 of 1 learned")
}
