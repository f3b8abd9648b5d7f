// Plays generated weeks of lists and rounds, and compares them with the rules in README.md.
import time
import ./attempt { When }
import ./entry { Entry }
import ./helpers { later }
import ./notebook { Notebook }
import ./round { Round }

// The first two bring in the others from the bank, by a sum or by a sentence.
type Word = hopping | station | clapping | skipping | fraction | potion

table Pause | length: Duration {
  no_time   | 0s
  short     | 5m
  settling  | 15m
  overnight | 24h
}

type Answer = right | missed_and_retyped | missed_and_left
type Answers = List<Answer> where it.size <= 5

// After a pause, she plays a round of a new list. Once `answers` run out, the rest are right.
data Sitting { pause: Pause, first: Word, second: Word, answers: Answers }
type Sittings = List<Sitting> where it.size <= 8

type Asked = from_memory | by_cue | to_put_right
data Event { word: Text, asked: Asked, is_right: Bool, when: When }

// Counts the days, since its last miss, on which a word was right from memory and not too soon.
fn expected_stars(word: Str, events: [Event]) -> Int {
  own = events.filter(event => event.word == word)
  miss = own.find_last_where(event => not event.is_right)
  since = own[(miss else -1) + 1..]
  var days = Set<time.Date>()
  for event in since {
    is_too_soon = miss is not none and event.when.at - since[0].when.at < 15m
    if event.asked == :from_memory and not is_too_soon { _ = days.add(event.when.day) }
  }

  min(days.size, 2)
}

fn play(edit notebook: Notebook, sitting: Sitting, when: When) -> List<Event> {
  words: List<Word> = Word.all.filter(word => word == sitting.first or word == sitting.second)
  entries = words.map(word => Entry { word: word.name })
  notebook.add_week(entries, when.day)
  var round = Round(entries, notebook, when), events = List<Event>()
  while round.cards.get(round.results.size) is some(card) {
    answer = sitting.answers.get(round.results.size) else :right
    (entry, is_right) = (card.entry(), answer == :right)
    asked: Asked = if card is :bank_word(_) { :by_cue } else { :from_memory }
    attempt = notebook.answer(entry, if is_right { entry.word } else { "x" }, card.task(), when)
    round.follow_up(attempt, notebook)
    events.push(Event { word: entry.word, asked, is_right, when })
    if answer == :missed_and_left { break }
    if answer == :missed_and_retyped {
      _ = notebook.answer(entry, entry.word, :repeat, when)
      events.push(Event { word: entry.word, asked: :to_put_right, is_right: true, when })
    }
  }

  events
}

test "a word's stars are its days from memory, whatever else she was asked" (sittings: Sittings) {
  set_time_limit(120s)
  var notebook = Notebook(), events = List<Event>(), passed = 0s
  for sitting in sittings {
    passed += sitting.pause.length
    events += play(edit notebook, sitting, later(passed))
    for word in Word.all {
      expect (word, notebook.standing(word.name).stars())
        == (word, expected_stars(word.name, events))
    }
  }
}
