// Which lines a practice test asks.
import random
import ./entry { Entry }
import ./notebook { Notebook, Week }

const max_earlier_lines = 5

pub fn shuffled(entries: [Entry], seed: Int) -> List<Entry> {
  claim is_permutation(result, entries)

  var lines: List<Entry> = entries, rng = random.new(seed)
  rng.shuffle(edit lines)
  lines
}

// It's on another list, isn't learned, and has a miss in the report.
pub spec fn is_unfinished(entry: Entry, week: Week, notebook: Notebook) -> Bool {
  (any other in notebook.weeks { other.id != week.id and other.entries.has(entry) })
    and notebook.line_standing(entry) != :learned
    and any attempt in notebook.attempts {
      attempt.is_answer_to(entry) and not attempt.is_right() and attempt.task != :repeat
    }
}

spec fn are_apart(a: Entry, b: Entry) -> Bool {
  not b.accepts(a.word) and every variant in a.variants { not b.accepts(variant) }
}

// The lines from other lists that follow this week's, in the order in which they're asked.
pub fn earlier_lines(week: Week, notebook: Notebook) -> List<Entry> {
  claim result.size <= 5
  claim every line in result { is_unfinished(line, week, notebook) }
  claim every line in result {
    every other in week.entries { are_apart(line, other) }
  }

  claim every index, line in result {
    every earlier in 0..index { are_apart(line, result[earlier]) }
  }

  // A line is left out only for want of room, or because the test has one of its spellings.
  claim result.size == 5 or every line: Entry {
    if is_unfinished(line, week, notebook) {
      (any other in week.entries { not are_apart(line, other) })
        or any other in result { not are_apart(line, other) }
    }
  }

  var lines = List<Entry>()
  unfinished = unfinished_lines(week, notebook)
  for index, line in unfinished {
    invariant lines.size == 5 or every seen in unfinished[..index] {
      (any other in week.entries { not are_apart(seen, other) })
        or any other in lines { not are_apart(seen, other) }
    }

    is_new = not shares_a_spelling(line, week.entries) and not shares_a_spelling(line, lines)
    if is_new and lines.size < max_earlier_lines { lines.push(line) }
  }

  lines
}

fn shares_a_spelling(line: Entry, others: [Entry]) -> Bool {
  claim result == any other in others { not are_apart(line, other) }

  others.any(other => line.spellings().any(word => other.accepts(word)))
}

// The one that she answered longest ago comes first, and a tie goes to the newer list.
fn unfinished_lines(week: Week, notebook: Notebook) -> List<Entry> {
  claim every line: Entry { result.has(line) == is_unfinished(line, week, notebook) }

  misses = notebook.attempts.filter(it => not it.is_right() and it.task != :repeat)
  unfinished = lines_of_other_lists(week, notebook).filter(line => {
    notebook.line_standing(line) != :learned and misses.any(it => it.is_answer_to(line))
  })

  longest_ago_first(unfinished, notebook)
}

// The newest list comes first, though a notebook keeps them in the order in which they were chosen.
fn lines_of_other_lists(week: Week, notebook: Notebook) -> List<Entry> {
  claim every line: Entry {
    result.has(line)
      == any other in notebook.weeks { other.id != week.id and other.entries.has(line) }
  }

  others = notebook.weeks.filter(other => other.id != week.id)
  oldest_first = others.sorted_by(it => (it.begun, it.id))
  prove every it in oldest_first { notebook.weeks.has(it) and it.id != week.id }
  newest_first = oldest_first.reversed()
  prove every it in newest_first { notebook.weeks.has(it) and it.id != week.id }
  newest_first.flat_map(it => it.entries)
}

fn longest_ago_first(lines: [Entry], notebook: Notebook) -> List<Entry> {
  claim every line: Entry { result.has(line) == lines.has(line) }

  lines.map(line => (line, last_answered(line, notebook))).sorted_by(it => it.1).map(it => it.0)
}

fn last_answered(line: Entry, notebook: Notebook) -> Moment {
  last = notebook.attempts.last_where(it => it.is_answer_to(line))
    else panic("a line with a miss has been answered")
  last.when.at
}
