import test_tabs { BrowserTab, css, wait }
import ../page_helpers { change_list, new_list, open_with_list, spell, spell_all, start_round }

with test_tabs

test "before any practice, the report says that there's nothing to tell" {
  tab = open_with_list("hopping")
  tab.click("Report")
  expect tab.has_text(css("main"), "No pattern has been tested yet.")
  expect tab.texts(css("tbody td")) == ["hopping", "", "0", "0", "", "This week"]
}

test "the most pressing pattern comes first, with the answers that show it" {
  tab = start_round("hopping, train")
  spell_all(tab, "hoping hopping train clapping grabed grabbed hopping snale snail klay clay")
  tab.click("Back to my words")
  tab.click("Report")
  expect tab.texts(css("article h3")) == ["ai or ay", "Double before an ending"]
  expect tab.texts(css(".meaning")) == [
    "Your child can spell a list word with this pattern, but missed it in a new word.",
    "This pattern has gone wrong, and no new word has been right since.",
  ]
  expect tab.texts(css("article li")) == [
    "snale snail",
    "klay clay (another mistake)",
    "hoping hopping",
    "clapping",
    "grabed grabbed",
  ]
}

test "the table marks the exact letters that went wrong, and leaves out retypes" {
  tab = start_round("necessary, zebra")
  spell_all(tab, "neccesary nezessary necessary zebra necesery necessary")
  tab.click("Back to my words")
  tab.click("Report")
  expect tab.texts(css("tbody td")) == [
    "nec^essary", "necesery, neccesary", "0", "2", "", "This week",
    "zebra", "", "1", "0", "", "This week",
  ]
  expect tab.texts(css("mark")) == ["^", "s", "a"] and tab.texts(css("mark.often")) == ["s"]
  expect tab.count(css(".earned")) == 1
}

test "reordering a line's spellings keeps its answers, its star and its missed pattern" {
  tab = start_round("gray / grey")
  spell_all(tab, "grai gray")
  tab.click("Stop for now")
  wait(24h)
  tab.click("Start spelling")
  spell_all(tab, "gray")
  tab.click("Stop for now")
  change_list(tab, "grey / gray")
  tab.click("Report")
  expect tab.texts(css("tbody td"))[1..] == ["grai", "1", "1", "", "This week"]
  expect tab.count(css(".earned")) == 1 and tab.texts(css("mark")) == ["y"]
  expect tab.texts(css("article h3")) == ["ai or ay"] and tab.is_visible("Tricky for now")
}

test "lines share a row just when they have the same spellings, in any order" {
  (earlier, current) = (each("colour / color", "color / colour"), each("colour", "colour / color"))
  tab = start_round(earlier)
  spell_all(tab, "color")
  new_list(tab, current)
  tab.click("Report")
  rows: List<Text> = if current == "colour" { [current, earlier] } else { [current] }
  expect tab.count(css(".earned")) == 1 and tab.count(css("tbody tr:last-child .earned")) == 1
  expect tab.texts(css("tbody .word")) == rows
}

test "the report says when the bank has run out" {
  others =
    "fridge, judge, porridge, grudge, dodge, hedgehog, smudge, budge, ledge, nudge, wedge, pledge"
  tab = start_round("lodge, {others}")
  spell_all(tab, "loge lodge")
  expect tab.count(css(".trail .bank")) == 0
  tab.click("Stop for now")
  tab.click("Report")
  expect tab.is_visible("The bank has no unseen words left to test this pattern with.")
  expect tab.is_visible("No word will come back.")
}

test "the report counts down to a known pattern, across lists" {
  tab = start_round("train, main")
  spell_all(tab, "train main snail clay")
  tab.click("Back to my words")
  tab.click("Report")
  expect tab.has_text(css(".meaning"), ". 1 more in a row will show")
  tab.click("Lists")
  new_list(tab, "main")
  tab.click("Start spelling")
  spell_all(tab, "main tail")
  tab.click("Back to my words")
  tab.click("Report")
  expect tab.has_text(css(".meaning"), "has used it in 3 new words in a row")
  expect tab.texts(css("tbody td")).join("|") == "main||2|0||This week|train||1|0||Earlier"
}

// Gives each answer in a round of its own, and stops at its correction.
fn report_after_misses(word: Str, misspellings: Str) -> BrowserTab {
  tab = open_with_list(word)
  for typed in misspellings.words() {
    tab.click("Start spelling")
    spell(tab, typed)
    tab.click("Stop for now")
  }

  tab.click("Report")
  tab
}

test "a word's row has its latest four misspellings, and marks the letters of them all" {
  tab = report_after_misses("said", "sed sayd siad sead sede")
  expect tab.texts(css("tbody td"))[..4] == ["said^", "sede, sead, siad, sayd", "0", "5"]
  expect tab.texts(css("mark.often")) == ["a", "i"] and tab.texts(css("mark:not(.often)")) == ["^"]
}

test "a pattern's card has its last five misses, oldest first" {
  tab = report_after_misses("hopping", "hoping hoping hoping hoping hoping hopeing")
  expect tab.texts(css("article h3")) == ["Double before an ending"]
  expect tab.texts(css("article h4")) == ["List words missed (last 5 of 6)"]
  expect tab.texts(css("article del")) == ["hoping", "hoping", "hoping", "hoping", "hopeing"]
}

test "a mistake elsewhere in a new word gets no lesson, and leaves its pattern untested" {
  tab = start_round("hopping")
  spell_all(tab, "hopping")
  expect tab.texts(css(".cue")) == ["clap + ing"]
  spell(tab, "klapping")
  expect tab.texts(css(".advice")) == ["Write c, not k."] and tab.count(css(".lesson")) == 0
  spell(tab, "clapping")
  expect tab.texts(css("#praise")) == ["Keep this pattern in mind for next time."]
  for button in ["Stop for now", "Report"] { tab.click(button) }
  expect tab.texts(css("article h3")) == ["Double before an ending"]
  expect tab.texts(css(".verdict")) == ["Not tested yet"]
  expect tab.texts(css(".meaning"))
    == ["The mistakes so far weren't about this pattern, so it's too soon to say."]
}

test "the report counts the answer that a list word had as a new word" {
  tab = start_round("station, hopping")
  spell_all(tab, "station hopping fraction claping clapping")
  new_list(tab, "fraction, clapping")
  tab.click("Report")
  expect tab.texts(css("tbody td"))[..12] == [
    "fraction", "", "1", "0", "", "This week",
    "clapping", "claping", "0", "1", "", "This week",
  ]
}
