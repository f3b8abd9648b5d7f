// One answer, as it was marked.
import json { Json }
import time
import ./diagnosis { troubles }
import ./entry { Entry, tidy }
import ./lineup { distance }
import ./pattern { Pattern }
import ./sites { breaks }

pub type Task =
  | recall              // She spelled a list word from memory.
  | repeat              // She retyped a correction, or answered a bank word for a second time.
  | bank_word(Pattern)  // She worked out a word from its cue. It's new, or from a while ago.

// Notebooks have always been saved with these names.
pub Task is Json {
  repeat as "retype"
  bank_word as "new_word"
}

// The day is the child's own, which a Moment doesn't tell.
pub data When { at: Moment, day: time.Date }
pub When is Json

pub data Attempt {
  word: Text,
  written: Text,
  correction: Text? = none,  // This is the spelling that she was shown, if she was wrong.
  missed_patterns: List<Pattern> = [],
  task: Task,
  is_returning: Bool = false,  // It's a bank word from a while ago, and not a new one.
  when: When,
}

pub Attempt is Json { omits_defaults = true }

pub fn Attempt.is_right(self) -> Bool { @correction is none }

// Only a practice test lets her leave one.
pub fn Attempt.is_blank(self) -> Bool { @written.is_empty() }

// This is how a report shows what she wrote.
pub fn Attempt.misspelling(self) -> Str {
  if @is_blank() { "(blank)" } else { @written }
}

// This may be a variant, and so not the word that she was asked for.
pub fn Attempt.aimed_at(self) -> Str {
  claim if @correction is some(shown) { result == shown } else { result == @written }

  @correction else @written
}

// What she was asked for and what she aimed at, in lower case.
pub fn Attempt.words(self) -> List<Text> { [@word.lower_ascii(), @aimed_at().lower_ascii()] }

// Only a list has variants, and she may first write one in a retype.
pub fn Attempt.is_from_list(self) -> Bool { @task == :recall or @aimed_at() != @word }

// Two lists may give a word different variants, or put them in another order.
pub fn Attempt.is_answer_to(self, entry: Entry) -> Bool {
  // The claim that a correction has worn off rests on these.
  claim if @correction is some(shown) and entry.accepts(shown) { result }
  claim if result and @is_right() { entry.accepts(@word) or entry.accepts(@written) }

  entry.accepts(@word) or entry.accepts(@aimed_at())
}

pub fn mark(entry: Entry, typed: Str, task: Task, when: When) -> Attempt {
  claim result.is_right() == entry.accepts(tidy(typed))
  claim if result.correction is some(shown) { entry.accepts(shown) }

  // Missing an exception says nothing about whether she knows its pattern.
  claim every pattern in result.missed_patterns {
    result.correction is some(shown) and not breaks(shown, pattern)
  }

  // Nor does a blank say anything about one.
  claim if result.is_blank() { result.missed_patterns.is_empty() }

  (word, written) = (entry.word, tidy(typed))
  if entry.accepts(written) { return Attempt { word, written, task, when } }
  if written.is_empty() {
    return Attempt { word, written, correction: word, task, when }
  }

  correction = nearest_spelling(entry, written)
  found = troubles(written, correction).map(site => site.pattern)
  missed_patterns =
    Pattern.all.filter(pattern => found.has(pattern) and not breaks(correction, pattern))
  Attempt { word, written, correction, missed_patterns, task, when }
}

// If she was aiming at a variant, that's what her letters are lined up with.
fn nearest_spelling(entry: Entry, written: Str) -> Text {
  claim entry.accepts(result)

  var nearest = entry.word
  for variant in entry.variants {
    if distance(written, variant) < distance(written, nearest) { nearest = variant }
  }

  nearest
}
