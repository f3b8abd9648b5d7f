// Weighs her answers, to say whether she has learned a pattern or only its words.
import ./attempt { Attempt }
import ./notebook { Notebook }
import ./pattern { Pattern }
import ./sites { follows }

// One or two could be luck, since many patterns are a choice between two spellings.
pub const streak_to_know = 3

// The most pressing come first.
pub type Verdict = only_words | tricky | growing | known | untested

pub data Evidence {
  key pattern: Pattern,
  list_misses: List<Attempt> = [],
  bank_answers: List<Attempt> = [],  // Words that have come back count as new ones do.
  // This counts the different bank words that were right since she last missed it.
  streak: Int = 0,
  verdict: Verdict = :untested,
}

// If so, its words can't all be called new.
pub fn Evidence.has_returning_word(self) -> Bool { @bank_answers.any(it => it.is_returning) }

spec fn bank_words_right(attempts: [Attempt], pattern: Pattern) -> [Text] {
  attempts.filter(it => it.task == :bank_word(pattern) and it.is_right()).map(it => it.word)
}

// She missed the pattern in a list word or a bank word, whatever has happened to her lists since.
spec fn ends_streak(attempt: Attempt, pattern: Pattern) -> Bool {
  not attempt.is_right() and attempt.missed_patterns.has(pattern) and attempt.task != :repeat
}

spec fn since_last_miss(attempts: [Attempt], pattern: Pattern) -> [Attempt] {
  attempts[(attempts.find_last_where(it => ends_streak(it, pattern)) else -1) + 1..]
}

// A bank word tells nothing about a pattern if its only mistake was elsewhere.
spec fn tells_about(attempt: Attempt, pattern: Pattern) -> Bool {
  attempt.task is :bank_word(asked)
    and if attempt.is_right() { asked == pattern } else { attempt.missed_patterns.has(pattern) }
}

pub fn evidence_for(notebook: Notebook, pattern: Pattern) -> Evidence {
  // However well she spells her list, only bank words can show that she knows a pattern.
  claim if result.verdict == :known { bank_words_right(notebook.attempts, pattern).size >= 3 }

  // They have to be different words in a row, and three of those are enough.
  spec in_a_row =
    SpecSet.of(bank_words_right(since_last_miss(notebook.attempts, pattern), pattern)).size()
  claim result.streak == in_a_row
  claim (result.verdict == :known) == (in_a_row >= 3)

  // She isn't said to know only the words unless she missed the pattern in its latest bank word.
  claim if result.verdict == :only_words {
    notebook.attempts.last_where(it => tells_about(it, pattern))?.is_right() == false
  }

  // She may have thousands of answers, of which few bear on one pattern. Those include a bank word
  // that was asked for another: "know" is there for its k, but "knoe" still misses oa or ow.
  answers =
    notebook.attempts.filter(it => it.task == :bank_word(pattern) or has_missed(it, pattern))
  var evidence = Evidence {
    pattern,
    list_misses: on_a_list(answers.filter(it => it.task == :recall), notebook),
    bank_answers: answers.filter(it => it.task is :bank_word(_)),
    streak: streak(notebook.attempts, pattern),
  }

  evidence.verdict = judge(evidence, was_last_bank_word_right(answers, pattern), notebook)
  evidence
}

fn has_missed(attempt: Attempt, pattern: Pattern) -> Bool {
  not attempt.is_right() and attempt.missed_patterns.has(pattern)
}

// A word that's no longer on any list isn't reported, though its miss still ended a streak.
fn on_a_list(misses: [Attempt], notebook: Notebook) -> List<Attempt> {
  if misses.is_empty() { return [] }
  listed = Set.of(notebook.listed_spellings())
  misses.filter(it => listed.has(it.word) or listed.has(it.aimed_at()))
}

fn streak(attempts: [Attempt], pattern: Pattern) -> Int {
  claim result == SpecSet.of(bank_words_right(since_last_miss(attempts, pattern), pattern)).size()

  miss = attempts.find_last_where(it => has_missed(it, pattern) and it.task != :repeat)
  since = attempts[(miss else -1) + 1..]
  prove since == since_last_miss(attempts, pattern)
  right = since.filter(it => it.task == :bank_word(pattern) and it.is_right()).map(it => it.word)
  prove right == bank_words_right(since, pattern)
  Set.of(right).size
}

// This passes over any whose only mistake was elsewhere.
fn was_last_bank_word_right(answers: [Attempt], pattern: Pattern) -> Bool? {
  answers
    .last_where(it => it.task is :bank_word(_) and (it.is_right() or has_missed(it, pattern)))
    ?.is_right()
}

fn judge(evidence: Evidence, was_last_right: Bool?, notebook: Notebook) -> Verdict {
  if evidence.streak >= streak_to_know { return :known }
  if evidence.streak > 0 { return :growing }
  if was_last_right == false and has_starred_word(notebook, evidence.pattern) { return :only_words }

  if was_last_right is none and evidence.list_misses.is_empty() { :untested } else { :tricky }
}

fn has_starred_word(notebook: Notebook, pattern: Pattern) -> Bool {
  notebook.listed_spellings()
    .any(word => notebook.standing(word).stars() > 0 and follows(word, pattern))
}
