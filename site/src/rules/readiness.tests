// Plays generated tests, rounds and changes of list, and compares them with README.md's rules.
import time
import ./attempt { When }
import ./helpers { add_list, later, notebook_with, results_of, spell, write_test }
import ./list_text { read_list }

fn sit(edit notebook: Notebook, typed: fn(Entry) -> Text) {
  _ = results_of(write_test(notebook, later(0s), typed), edit notebook, later(0s))
}

test "the list as it is now has to accept the very spelling that she wrote" {
  var notebook = notebook_with("gray / grey, zebra")
  sit(edit notebook, line => line.word.replace("gray", "grey"))
  (list, expected) =
    each(("grey / gray", true), ("grey, zebra", true), ("gray", false), ("zebra, hen", false))
  notebook.rewrite_week(copy notebook.weeks[0], read_list(list).entries, "")
  expect is_ready(notebook, notebook.weeks[0]) == expected
}

test "another list's test doesn't make her ready, but a miss in it can undo that" {
  var notebook = notebook_with("zebra")
  sit(edit notebook, line => line.word)
  add_list(edit notebook, "zebra")
  expect is_ready(notebook, notebook.weeks[0]) and not is_ready(notebook, notebook.weeks[1])
  sit(edit notebook, _ => "")
  expect not is_ready(notebook, notebook.weeks[0])
}

type Word = cat | hen

table Pause | length: Duration {
  short     | 5m
  settling  | 15m
  overnight | 24h
}

// A test stays open in one tab, while rounds and changes go on in another.
type Step =
  | wait(Pause)
  | begin_test
  | hand_in(missed: Word?)
  | recall(Word)
  | miss(Word, is_retyped: Bool)
  | change_list(without: Word?)

type Steps = List<Step> where it.size <= 30

// `free_at` is when its wait is over, which is never until she has answered it again.
data WordModel {
  days: Set<time.Date> = Set(),
  free_at: Moment? = later(0s).at,
  has_waited: Bool = false,
  is_proven: Bool = false,
}

fn WordModel.is_waiting(self, now: When) -> Bool {
  @free_at is none or now.at < (@free_at else now.at)
}

fn WordModel.miss(edit self) { self = WordModel { free_at: none, has_waited: true } }

fn WordModel.recall(edit self, now: When, may_win_star: Bool = true) {
  if may_win_star and not @is_waiting(now) { _ = @days.add(now.day) }
  if @free_at is none { @free_at = now.at + 15m }
}

data World {
  notebook: Notebook = notebook_with("cat, hen"),
  passed: Duration = 0s,
  began: When? = none,
  opened: Notebook = Notebook(),  // This is the notebook as the test began.
  words: List<WordModel> = [WordModel {}, WordModel {}],
}

fn is_listed(word: Word, notebook: Notebook) -> Bool {
  notebook.weeks[0].entries.has(Entry { word: word.name })
}

fn World.hand_in(edit self, missed: Word?) {
  (began, now) = (@began.take() else return, later(@passed))
  taken = write_test(@opened, began, line => if line.word == missed?.name { "" } else { line.word })
  _ = results_of(taken, edit @notebook, now)
  for word in Word.all {
    edit model = @words[Int(word)]
    model.is_proven = false
    if not is_listed(word, @opened) { continue }
    if word == missed {
      model.miss()
    } else {
      model.is_proven = not model.has_waited
      model.recall(now, may_win_star: not model.has_waited and now.day == began.day)
    }
  }
}

fn World.play(edit self, step: Step) {
  now = later(@passed)
  match step {
    :wait(pause) => @passed += pause.length
    :begin_test => {
      (@began, @opened) = (now, @notebook)
      for edit model in @words { model.has_waited = model.is_waiting(now) }
    }
    :hand_in(missed) => @hand_in(missed)
    :recall(word) => {
      spell(edit @notebook, word.name, word.name, passed: @passed)
      @words[Int(word)].recall(now)
    }
    :miss(word, is_retyped) => {
      spell(edit @notebook, word.name, "x", passed: @passed)
      @words[Int(word)].miss()
      if not is_retyped { return }
      spell(edit @notebook, word.name, word.name, task: :repeat, passed: @passed)
      @words[Int(word)].recall(now)
    }
    :change_list(without) => {
      entries = Word.all.filter(word => word != without).map(word => Entry { word: word.name })
      @notebook.rewrite_week(copy @notebook.weeks[0], entries, "")
    }
  }
}

test "her stars, and whether she's ready, follow the rules whatever she does" (steps: Steps) {
  set_time_limit(120s)
  var world = World {}
  for step in [Step.begin_test] + steps + [Step.hand_in(none)] {
    world.play(step)
    notebook = world.notebook
    expect Word.all.map(word => notebook.standing(word.name).stars())
      == world.words.map(model => min(model.days.size, 2))
    expect is_ready(notebook, notebook.weeks[0])
      == Word.all.all(word => world.words[Int(word)].is_proven or not is_listed(word, notebook))
  }
}
