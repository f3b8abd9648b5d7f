// Plays generated answers to lines that share spellings, and compares them with README.md's rules.
import time
import ./attempt { When }
import ./entry { Entry }
import ./helpers { later }
import ./notebook { Notebook, Week }
import ./round { Round }

type Spelling = gray | grey | graye

table Pause | length: Duration {
  short     | 5m
  settling  | 15m
  overnight | 24h
}

// A line has one spelling if its two are the same. She puts a miss right at once.
data Turn { pause: Pause, first: Spelling, second: Spelling, writes_first: Bool, is_missed: Bool }
type Turns = List<Turn> where it.size <= 12

data Event { line: Entry, aimed_at: Text, is_right: Bool, when: When }

fn line_of(first: Spelling, second: Spelling) -> Entry {
  Entry { word: first.name, variants: if first == second { [] } else { [second.name] } }
}

fn play(edit notebook: Notebook, turn: Turn, when: When) -> Event {
  line = line_of(turn.first, turn.second)
  aimed_at = if turn.writes_first { turn.first.name } else { turn.second.name }
  is_right = not turn.is_missed
  if not is_right { _ = notebook.answer(line, "x{aimed_at}", :recall, when) }
  _ = notebook.answer(line, aimed_at, if is_right { :recall } else { :repeat }, when)
  Event { line, aimed_at, is_right, when }
}

// A missed card shows her its line's first spelling, and then the correction.
fn is_too_soon(answer: Event, earlier: [Event]) -> Bool {
  earlier.any(miss => {
    is_shown = answer.line.spellings().any(it => it == miss.line.word or it == miss.aimed_at)
    not miss.is_right and is_shown and answer.when.at - miss.when.at < 15m
  })
}

fn starred_days(spelling: Str, events: [Event]) -> List<time.Date> {
  var days = List<time.Date>()
  for index, event in events {
    if not event.is_right {
      if event.line.spellings().has(spelling) { days.clear() }
    } else if event.aimed_at == spelling and not is_too_soon(event, events[..index]) {
      days.push(event.when.day)
    }
  }

  days
}

test "a line has a star for each day that one of its spellings won one" (turns: Turns) {
  set_time_limit(120s)
  var notebook = Notebook(), events = List<Event>(), passed = 0s
  for turn in turns {
    passed += turn.pause.length
    now = later(passed)
    events.push(play(edit notebook, turn, now))
    for line in Spelling.all.flat_map(first => Spelling.all.map(it => line_of(first, it))) {
      days = Set.of(line.spellings().flat_map(spelling => starred_days(spelling, events)))
      expect (line, notebook.line_standing(line).stars()) == (line, min(days.size, 2))
      week = Week { id: 1, begun: now.day, entries: [line] }
      expect (line, notebook.learned_in(week) == 1) == (line, days.size >= 2)

      // "Zebra" is always due, so the round has the line only if that's due too.
      is_due = Round([line, Entry { word: "zebra" }], notebook, now).cards.size == 2
      expect (line, is_due) == (line, days.size < 2 and not days.has(now.day))
    }
  }
}
