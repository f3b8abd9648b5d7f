// Only the exact spelling, or a variant that the parent entered, is right.
import test_tabs { css }
import ../page_helpers { spell, spell_all, start_round }

with test_tabs

test "the parent's variant is right, and another isn't" {
  tab = start_round("color/colour, favor, April")
  spell_all(tab, "colour favour")
  expect tab.is_visible("Leave out the u.")
  spell_all(tab, "favor april")
  expect tab.is_visible("It needs a capital A.")
  expect tab.count(css(".trail .right")) == 1 and tab.count(css(".trail .missed")) == 2
}

test "a near miss of a variant is lined up with that variant, and can be looked at again" {
  tab = start_round("color/colour")
  spell(tab, "collour")
  tab.click("Cover it and try again")
  expect not tab.screen().contains("col") and tab.count(css(".needed")) == 0
  tab.click("Look again")
  expect tab.texts(css(".needed")).join("") == "colour" and tab.is_visible("Just one l here.")
}
