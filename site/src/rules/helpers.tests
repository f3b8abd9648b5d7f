import time
import ./attempt { Task, When }
import ./entry { Entry }
import ./list_text { read_list }
import ./notebook { Notebook }
import ./practice_test { PracticeTest, Results }
import ./round { Card }
import ./session { Session }

// This long after four o'clock on a Monday afternoon.
pub fn later(passed: Duration) -> When {
  at = (time.parse("2027-01-04T16:00:00Z") else panic("it's a time")) + passed
  When { at, day: time.date(at) }
}

pub fn notebook_with(list: Str) -> Notebook {
  var notebook = Notebook()
  add_list(edit notebook, list)
  notebook
}

pub fn add_list(edit notebook: Notebook, list: Str) {
  notebook.add_week(read_list(list).entries, later(0s).day)
}

pub fn spell(
  edit notebook: Notebook,
  word: Str,
  typed: Str,
  task: Task = :recall,
  passed: Duration = 0s,
) {
  _ = notebook.answer(Entry { word }, typed, task, later(passed))
}

pub fn spell_returning(edit notebook: Notebook, word: Str, typed: Str, when: When) {
  _ = notebook.answer(Entry { word }, typed, :bank_word(:tch), when, is_returning: true)
}

// Spells "cat" in each of these ways in turn, and gives its stars after each.
pub fn stars_after(answers: [(Str, Task, Duration)]) -> List<Int> {
  var notebook = notebook_with("cat"), stars = List<Int>()
  for (typed, task, passed) in answers {
    spell(edit notebook, "cat", typed, task, passed)
    stars.push(notebook.standing("cat").stars())
  }

  stars
}

// Plays a round of this week's list, putting each miss right. Gives the words that the bank added.
pub fn play_round(edit notebook: Notebook, when: When, first_try: fn(Card) -> Text) -> List<Text> {
  var session = Session(notebook.weeks[notebook.weeks.size - 1], notebook, when)
  var added = List<Text>()
  while session.card() is some(card) {
    if card.task() != :recall { added.push(card.entry().word) }
    for typed in [first_try(card), card.entry().word] {
      session.cover()
      session.check(edit notebook, typed, when)
    }

    session.next(notebook)
  }

  added
}

// Begins a test of this week's list, and writes `typed` for each line.
pub fn write_test(notebook: Notebook, when: When, typed: fn(Entry) -> Text) -> PracticeTest {
  var taken = PracticeTest(notebook.weeks[notebook.weeks.size - 1], notebook, when, 7)
  taken.choose(:grown_up)
  :script(lines) = taken.sheet() else panic("a grown-up gets the script")
  taken.close_script()
  for position, line in lines {
    taken.turn_to(position)
    taken.write(typed(line))
  }

  taken
}

pub fn results_of(take taken: PracticeTest, edit notebook: Notebook, when: When) -> Results {
  taken.hand_in(edit notebook, when)
  :results(results) = taken.sheet() else panic("it has been handed in")
  results
}

pub fn rightly(card: Card) -> Text { card.entry().word }

pub fn without_t(card: Card) -> Text { card.entry().word.replace("tch", "ch") }

// She uses up the twelve new words of tch, from 4 to 9 January.
pub fn after_missing_tch() -> Notebook {
  var notebook = notebook_with("itch, pitch")
  for day in 0..6 { _ = play_round(edit notebook, later(24h * day), without_t) }
  notebook
}
