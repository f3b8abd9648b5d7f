// Which bank words may come back, and when, once a pattern has no fresh one left.
import time
import ./bank { asked_examples }
import ./example { Example }
import ./notebook { Notebook, resting_days }
import ./pattern { Pattern }
import ./related { has_stem_of, is_form_of, is_fresh }

// She has answered it, though never as a list word. No form of it is on a list, or has been
// answered within 28 days.
pub spec fn may_return(example: Example, notebook: Notebook, today: time.Date) -> Bool {
  opaque
  (any attempt in notebook.attempts { attempt.words().has(example.word) })
    and (every attempt in notebook.attempts {
      not (attempt.is_from_list() and attempt.words().has(example.word))
    })
    and is_unlisted(example, notebook)
    and every attempt in notebook.attempts {
      every word in attempt.words() {
        if is_form_of(word, example) { today.day_number() - attempt.when.day.day_number() >= 28 }
      }
    }
}

spec fn is_unlisted(example: Example, notebook: Notebook) -> Bool {
  every week in notebook.weeks {
    every entry in week.entries {
      every word in entry.spellings() { not is_form_of(word.lower_ascii(), example) }
    }
  }
}

// This is the word that she answered longest ago, leaving out any with a form that's in the round.
pub fn returning_word(
  pattern: Pattern,
  notebook: Notebook,
  today: time.Date,
  in_round: [Text],
) -> Example? {
  claim if result is some(example) {
    example.pattern == pattern
      and asked_examples(pattern).has(example)
      and may_return(example, notebook, today)
      and is_fresh(example, in_round)
  }

  claim every other in asked_examples(pattern) {
    if may_return(other, notebook, today) and is_fresh(other, in_round) {
      result is some(example) and last_answer(example, notebook) <= last_answer(other, notebook)
    }
  }

  history = History(notebook)
  examples = asked_examples(pattern)
  var ready = List<Example>()
  for index, example in examples {
    invariant every other in examples[..index] {
      if may_return(other, notebook, today) and is_fresh(other, in_round) { ready.has(other) }
    }

    if in_round.any(word => has_stem_of(word, example)) { continue }
    if has_come(return_day(example, notebook, history), today) { ready.push(example) }
  }

  ready.min_by(example => last_answer(example, notebook))
}

pub fn can_return(example: Example, notebook: Notebook, today: time.Date) -> Bool {
  claim result == may_return(example, notebook, today)

  has_come(return_day(example, notebook, History(notebook)), today)
}

// The first day on which a word of the pattern can come back, which may have passed.
pub fn first_return(pattern: Pattern, notebook: Notebook) -> time.Date? {
  claim every today: time.Date {
    has_come(result, today)
      == any example in asked_examples(pattern) { may_return(example, notebook, today) }
  }

  history = History(notebook)
  examples = asked_examples(pattern)
  var days = List<time.Date>()
  for index, example in examples {
    invariant every today: time.Date {
      (any day in days { day.day_number() <= today.day_number() })
        == any other in examples[..index] { may_return(other, notebook, today) }
    }

    if return_day(example, notebook, history) is some(day) { days.push(day) }
  }

  days.min_by(day => day.day_number())
}

fn last_answer(example: Example, notebook: Notebook) -> Int {
  notebook.attempts.find_last_where(it => it.words().has(example.word)) else -1
}

// Her words in lower case, gathered once, since she may have thousands of answers.
data History { last_days: Map<Text, time.Date>, from_lists: Set<Text> }

spec fn History.is_of(self, notebook: Notebook) -> Bool {
  (every word, day in @last_days {
    any attempt in notebook.attempts { attempt.words().has(word) and attempt.when.day == day }
  })
    and (every attempt in notebook.attempts {
      every word in attempt.words() {
        @last_days.get(word) is some(day) and day.day_number() >= attempt.when.day.day_number()
      }
    })
    and (every word: Text {
      @from_lists.has(word)
        == any attempt in notebook.attempts { attempt.is_from_list() and attempt.words().has(word) }
    })
}

fn History.new(notebook: Notebook) -> History {
  claim result.is_of(notebook)

  attempts = notebook.attempts
  History {
    last_days: latest_days(attempts.flat_map(it => it.words().map(word => (word, it.when.day)))),
    from_lists: Set.of(attempts.filter(it => it.is_from_list()).flat_map(it => it.words())),
  }
}

// The days may be out of order, if she has changed her clock or her time zone.
fn latest_days(answers: [(Text, time.Date)]) -> Map<Text, time.Date> {
  claim every word, day in result { answers.has((word, day)) }
  claim every answer in answers {
    result.get(answer.0) is some(latest) and latest.day_number() >= answer.1.day_number()
  }

  var days = Map<Text, time.Date>()
  for (word, day) in answers {
    if (days.get(word) else day).day_number() <= day.day_number() { days[word] = day }
  }

  days
}

fn return_day(example: Example, notebook: Notebook, history: History) -> time.Date? {
  proved require history.is_of(notebook)
  claim every today: time.Date {
    has_come(result, today) == may_return(example, notebook, today)
  }

  if not history.last_days.has(example.word) or history.from_lists.has(example.word) { return none }
  if has_listed_form(example, notebook) { return none }
  last = try last_day_of_forms(example, history.last_days)
  last.plus_days(resting_days)
}

fn last_day_of_forms(example: Example, last_days: Map<Text, time.Date>) -> time.Date? {
  claim if result is some(last) {
    any word, day in last_days { is_form_of(word, example) and day == last }
  }

  claim every word, day in last_days {
    if is_form_of(word, example) {
      result is some(last) and last.day_number() >= day.day_number()
    }
  }

  var last: time.Date? = none
  for word, day in last_days {
    if (last else day).day_number() <= day.day_number() and has_stem_of(word, example) {
      last = day
    }
  }

  last
}

fn has_listed_form(example: Example, notebook: Notebook) -> Bool {
  claim result == not is_unlisted(example, notebook)

  notebook.weeks.any(week => {
    week.entries.any(entry => entry.spellings().any(it => has_stem_of(it.lower_ascii(), example)))
  })
}

fn has_come(day: time.Date?, today: time.Date) -> Bool {
  day is some(first) and first.day_number() <= today.day_number()
}
