// The steps that page tests share. Tests of the rules alone use rules/helpers.tests.
import test_tabs { BrowserTab, css, open_blank_tab, open_tab, role }
import ./rules/bank { asked_examples }
import ./rules/pattern { Pattern }
import ./voice { Voice }

pub const words_field = "Words, one to a line"
pub const storage_key = "look-cover-spell"

// What she's told about her stars.
pub const first_star = "You won a star! Spell it on another day for the second."
pub const second_star = "That's two stars. You've learned it!"
pub const same_star = "You have today's star for this one. The second comes on another day."
pub const too_soon = "No star so soon after a correction. Try it again in 15 minutes."

pub data FakeVoice { can_speak: Bool }

pub FakeVoice is Voice {
  fn is_available(self) -> Bool { @can_speak }
  fn say(self, _text: Str) -> Bool { @can_speak }
}

// Fills in the editor, which is open, and saves. The name is left as it is unless one is given.
pub fn save_list(tab: BrowserTab, list: Str, name: Str? = none) {
  if name is some(typed) { tab.type("Name", typed) }
  tab.type(words_field, list)
  tab.click("Save the list")
}

pub fn open_with_list(list: Str, name: Str? = none) -> BrowserTab {
  tab = open_tab("/")
  tab.click("Type in a list")
  save_list(tab, list, name: name)
  tab
}

pub fn open_with_notebook(text: Str) -> BrowserTab {
  tab = open_blank_tab()
  tab.store(:local, storage_key, text)
  tab.visit("/")
  tab
}

pub fn stored_notebook(tab: BrowserTab) -> Text { tab.stored(:local, storage_key) else "" }

// Leaves any round or results, and saves another week's list.
pub fn new_list(tab: BrowserTab, list: Str, name: Str? = none) {
  for button in ["Stop for now", "Back to my words"] {
    if tab.is_visible(button) { tab.click(button) }
  }

  tab.click("New list")
  save_list(tab, list, name: name)
}

pub fn change_list(tab: BrowserTab, list: Str, name: Str? = none) {
  tab.click("Change this list")
  save_list(tab, list, name: name)
}

pub fn rename(tab: BrowserTab, name: Str) {
  tab.click("Change this list")
  tab.type("Name", name)
  tab.click("Save the list")
}

// The list's name, on This week or at the top of a round or a test.
pub fn shown_name(tab: BrowserTab) -> Text? { tab.texts(css(".list-name")).first() }

pub fn start_round(list: Str) -> BrowserTab {
  tab = open_with_list(list)
  tab.click("Start spelling")
  tab
}

pub fn answer(tab: BrowserTab, typed: Str) {
  tab.type("Your spelling", typed)
  tab.click("Check")
}

// Covers the word or its correction, if one is showing, and answers.
pub fn spell(tab: BrowserTab, typed: Str) {
  for button in ["Cover it", "Cover it and try again"] {
    if tab.is_visible(role(:button, button)) { tab.click(button) }
  }

  answer(tab, typed)
}

// Gives these answers in turn, and goes on to the next card after each right one.
pub fn spell_all(tab: BrowserTab, answers: Str) {
  for typed in answers.words() {
    spell(tab, typed)
    if tab.is_visible("Next") { tab.click("Next") }
  }
}

// Begins a test that a grown-up reads. Returns the script's words.
pub fn begin_test(tab: BrowserTab) -> List<Text> {
  for button in ["Practice test", "A grown-up"] { tab.click(button) }
  words = tab.texts(css(".script .word"))
  tab.click("Begin the questions")
  words
}

// Writes an answer to each of these words in turn, and stays at a test's last.
pub fn write_answers(tab: BrowserTab, words: [Text], typed: fn(Str) -> Text) {
  for word in words {
    tab.type(css("input"), typed(word))
    tab.press("enter")
  }
}

// Takes a whole test, and stays at its results.
pub fn take_test(tab: BrowserTab, typed: fn(Str) -> Text) {
  write_answers(tab, begin_test(tab), typed)
  tab.click("Hand it in")
}

pub fn reported_tests(tab: BrowserTab) -> List<Text> {
  tab.click("Report")
  cells = tab.texts(css(".tests tbody td"))
  tab.click("This week")
  cells.chunks(5).map(row => row.join(" | "))
}

// The stars on the card that praises her, or else beside each of this week's lines.
pub fn stars(tab: BrowserTab) -> List<Int> {
  if tab.is_visible(css(".prize.stars")) { return [tab.count(css(".earned"))] }
  List.filled_by(
    tab.count(css(".words li")),
    index => tab.count(css(".words li:nth-child({index + 1}) .earned")),
  )
}

// Spells a round's first word and stops there. Returns what she was told about her stars.
pub fn practice(tab: BrowserTab, word: Str) -> Text {
  tab.click("Start spelling")
  spell(tab, word)
  praise = tab.texts(css("#praise")).join("")
  tab.click("Stop for now")
  praise
}

// Each list's heading and words. The first is the one that she's practicing.
pub fn lists(tab: BrowserTab) -> List<Text> {
  tab.click("Lists")
  cells = tab.texts(css("article h2, article .word"))
  tab.click("This week")
  cells.chunks(2).map(row => row.join(" | "))
}

fn word_for(cue: Str, pattern: Pattern) -> Text {
  asked = asked_examples(pattern).first_where(example => {
    example.cue is :gap(gap) and cue == "{gap.opening}{gap.head}?{gap.tail}{gap.closing}"
  })

  asked?.word else panic("every cue is from the bank")
}

// Gets the rest of a round of one list word right, and gives the cues that it showed.
pub fn finish_round(tab: BrowserTab, list_word: Str, pattern: Pattern) -> List<Text> {
  var cues = List<Text>()
  while not tab.is_visible("Back to my words") {
    if tab.texts(css(".cue")) is [cue] {
      spell_all(tab, word_for(cue, pattern))
      cues.push(cue)
    } else {
      spell_all(tab, list_word)
    }
  }

  tab.click("Back to my words")
  cues
}

pub fn is_warning(tab: BrowserTab) -> Bool {
  tab.is_visible("Your changes couldn't be saved on this device.")
}

// What This week says of the latest practice test.
pub fn latest_test(tab: BrowserTab) -> List<Text> { tab.texts(css(".latest p")) }
