import test_tabs { BrowserTab, css, open_tab, role }
import ./voice { Voice }

pub const words_field = "Words, one to a line"

pub data FakeVoice { can_speak: Bool }

pub FakeVoice is Voice {
  fn is_available(self) -> Bool { @can_speak }
  fn say(self, _text: Str) -> Bool { @can_speak }
}

pub fn open_with_list(list: Str) -> BrowserTab {
  tab = open_tab("/")
  tab.click("Type in a list")
  tab.type(words_field, list)
  tab.click("Save the list")
  tab
}

// Fills in the editor, which is open, and saves.
pub fn save_named(tab: BrowserTab, list: Str, name: Str) {
  tab.type("Name", name)
  tab.type(words_field, list)
  tab.click("Save the list")
}

pub fn open_named(list: Str, name: Str) -> BrowserTab {
  tab = open_tab("/")
  tab.click("Type in a list")
  save_named(tab, list, name)
  tab
}

pub fn rename(tab: BrowserTab, name: Str) {
  tab.click("Change this list")
  tab.type("Name", name)
  tab.click("Save the list")
}

// The list's name, on This week or at the top of a round or a test.
pub fn shown_name(tab: BrowserTab) -> Text? { tab.texts(css(".list-name")).first() }

pub fn start_round(list: Str) -> BrowserTab {
  tab = open_with_list(list)
  tab.click("Start spelling")
  tab
}

pub fn answer(tab: BrowserTab, typed: Str) {
  tab.type("Your spelling", typed)
  tab.click("Check")
}

// Covers the word or its correction, if one is showing, and answers.
pub fn spell(tab: BrowserTab, typed: Str) {
  for button in ["Cover it", "Cover it and try again"] {
    if tab.is_visible(role(:button, button)) { tab.click(button) }
  }

  answer(tab, typed)
}

// Gives these answers in turn, and goes on to the next card after each right one.
pub fn spell_all(tab: BrowserTab, answers: Str) {
  for typed in answers.words() {
    spell(tab, typed)
    if tab.is_visible("Next") { tab.click("Next") }
  }
}

// Begins a test that a grown-up reads. Returns the script's words.
pub fn begin_test(tab: BrowserTab) -> List<Text> {
  for button in ["Practice test", "A grown-up"] { tab.click(button) }
  words = tab.texts(css(".script .word"))
  tab.click("Begin the questions")
  words
}

// Writes an answer to each of these words in turn, and stays at a test's last.
pub fn write_answers(tab: BrowserTab, words: [Text], typed: fn(Str) -> Text) {
  for word in words {
    tab.type(css("input"), typed(word))
    tab.press("enter")
  }
}

// Takes a whole test, and stays at its results.
pub fn take_test(tab: BrowserTab, typed: fn(Str) -> Text) {
  write_answers(tab, begin_test(tab), typed)
  tab.click("Hand it in")
}

pub fn reported_tests(tab: BrowserTab) -> List<Text> {
  tab.click("Report")
  cells = tab.texts(css(".tests tbody td"))
  tab.click("This week")
  cells.chunks(5).map(row => row.join(" | "))
}

// The stars beside one of this week's lines.
pub fn stars_of(tab: BrowserTab, line: Str) -> Int {
  index = tab.texts(css(".words .word")).find(line) else panic("it's on the list")
  tab.count(css(".words li:nth-child({index + 1}) .earned"))
}
