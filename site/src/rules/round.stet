// A round of practice. It begins as some words from the list, and grows with her answers.
import time
import ./attempt { Attempt, Task, When }
import ./bank { asked_examples }
import ./entry { Entry }
import ./evidence { evidence_for }
import ./example { Example }
import ./notebook { Notebook }
import ./pattern { Pattern }
import ./related { is_form_of, is_fresh, related_word }
import ./returning { can_return, may_return, returning_word }
import ./sites { sites_of }

// These keep a round to a few minutes. A pattern that troubles her always gets its first bank word.
const max_list_words = 10
const max_bank_words_per_pattern = 2
const room_for_spot_checks = 3
const room_for_second_checks = 6

// It's new to her, or has come back from a while ago. Both kinds are asked and counted alike.
pub data BankWord {
  example: Example,
  list_word: Text,  // Her answer to this brought it in, or brought in the bank word that did.
  is_returning: Bool,
}

// A word that she missed in a practice test has had its first answer already.
pub type Card =
  | list_word(Entry)
  | second_try(Entry)
  | test_miss(entry: Entry, answer: Attempt)
  | bank_word(BankWord)

pub fn Card.entry(self) -> Entry {
  match self {
    :list_word(entry) | :second_try(entry) | :test_miss(entry, _) => entry
    :bank_word(asked) => Entry { word: asked.example.word }
  }
}

pub fn Card.task(self) -> Task {
  if self is :bank_word(asked) { :bank_word(asked.example.pattern) } else { :recall }
}

pub fn Card.is_new(self) -> Bool { self is :bank_word(asked) and not asked.is_returning }

pub fn Card.is_returning(self) -> Bool { self is :bank_word(asked) and asked.is_returning }

// `results` has her first answer to each card so far.
pub type Round {
  pub readonly cards: List<Card>,
  pub readonly results: List<Attempt> = [],
  pub readonly list: ProofOnly<List<Entry>>,  // This is the parent's list, as the round began.
}
  claim @results.size <= @cards.size
  claim every card in @cards {
    if card is :list_word(entry) | :second_try(entry) { @list.has(entry) }
  }

// It takes the words that are due, or if none is, all of them. Those that have waited longest come
// first.
pub fn Round.new(entries: [Entry], notebook: Notebook, now: When) -> Round {
  claim result.list == entries and result.results.is_empty()
  claim result.cards.is_empty() == entries.is_empty()
  claim every card in result.cards { card is :list_word(_) }

  due = entries.filter(entry => notebook.line_standing(entry).is_due(now.day))
  var chosen: List<Entry> = if due.is_empty() { entries } else { due }
  chosen.sort_by(entry => notebook.attempts.find_last_where(it => it.is_answer_to(entry)) else -1)
  chosen.truncate(max_list_words)
  Round { cards: chosen.map(entry => Card.list_word(entry)), list: proof_only(entries) }
}

// It begins as the words that she missed in a practice test, however many there are.
pub fn Round.putting_right(misses: [(Entry, Attempt)]) -> Round {
  claim result.results.is_empty()
  claim result.cards == misses.map(((entry, answer)) => Card.test_miss(entry, answer))

  Round {
    cards: misses.map(((entry, answer)) => Card.test_miss(entry, answer)),
    list: proof_only(misses.map(miss => miss.0)),
  }
}

pub data Score { right: Int = 0, asked: Int = 0 }

pub fn Score.text(self) -> Text { "{@right} of {@asked}" }

pub fn Round.score(self, counts: fn(Card) -> Bool) -> Score {
  var score = Score {}
  for index, attempt in @results {
    if not counts(@cards[index]) { continue }
    score.asked += 1
    if attempt.is_right() { score.right += 1 }
  }

  score
}

pub fn Round.patterns_asked(self) -> List<Pattern> {
  Pattern.all.filter(pattern => @cards.any(card => card.task() == :bank_word(pattern)))
}

spec fn has_no_fresh_word(pattern: Pattern, cards: [Card], notebook: Notebook) -> Bool {
  every example in asked_examples(pattern) {
    not is_fresh(example, notebook.familiar_words())
      or any card in cards { is_form_of(card.entry().word, example) }
  }
}

spec fn may_add(card: Card, cards: [Card], notebook: Notebook, today: time.Date) -> Bool {
  :bank_word(BankWord { example, is_returning, .. }) = card else return true
  if is_returning {
    may_return(example, notebook, today) and has_no_fresh_word(example.pattern, cards, notebook)
  } else {
    not notebook.familiar_words().has(example.word)
  }
}

// The round has a bank word for the pattern, or there's none that it could be given.
spec fn is_asked_or_used_up(
  pattern: Pattern,
  cards: [Card],
  notebook: Notebook,
  today: time.Date,
) -> Bool {
  (any card in cards { card.task() == :bank_word(pattern) })
    or every example in asked_examples(pattern) {
      not (is_fresh(example, notebook.familiar_words()) or may_return(example, notebook, today))
        or any card in cards { is_form_of(card.entry().word, example) }
    }
}

// It has all that it had, and the cards that are new may be added.
spec fn Round.is_added_to(self, earlier: Round, notebook: Notebook, today: time.Date) -> Bool {
  @results == earlier.results
    and @list == earlier.list
    and @cards[..@results.size] == earlier.cards[..@results.size]
    and (every card in earlier.cards { @cards.has(card) })
    and every card in @cards {
      earlier.cards.has(card) or may_add(card, @cards, notebook, today)
    }
}

// Takes her answer to the next unanswered card, and adds the cards that it calls for.
pub fn Round.follow_up(edit self, attempt: Attempt, notebook: Notebook) {
  claim @results == old @results + [attempt] and @list == old @list
  claim @cards[..@results.size] == (old @cards)[..@results.size]
  claim every card in @cards {
    (old @cards).has(card) or may_add(card, @cards, notebook, attempt.when.day)
  }

  // Each pattern that she missed gets a bank word, unless none is fresh and none may come back.
  claim every pattern in attempt.missed_patterns {
    is_asked_or_used_up(pattern, @cards, notebook, attempt.when.day)
  }

  (card, today) = (@cards[@results.size], attempt.when.day)
  @results.push(attempt)
  list_word = if card is :bank_word(asked) { asked.list_word } else { attempt.word }
  for index, pattern in attempt.missed_patterns {
    invariant every it in @cards { (old @cards).has(it) or may_add(it, @cards, notebook, today) }
    invariant every earlier in attempt.missed_patterns[..index] {
      is_asked_or_used_up(earlier, @cards, notebook, today)
    }

    @follow_miss(Search { pattern, list_word, notebook, today })
  }

  :list_word(entry) = card else return
  if attempt.is_right() {
    for site in sites_of(entry.word) {
      invariant every it in @cards { (old @cards).has(it) or may_add(it, @cards, notebook, today) }

      if site.is_exception { continue }
      @follow_success(Search { pattern: site.pattern, list_word, notebook, today })
    }
  } else if @results.size < @cards.size {
    @cards.push(:second_try(entry))
  }
}

// She may have answered a bank word while it was waiting its turn here, as in another tab.
pub fn Round.skip_answered(edit self, notebook: Notebook, today: time.Date) {
  claim if @cards.get(@results.size) is some(card) { not card.is_spent(notebook, today) }

  while @cards.get(@results.size) is some(card) and card.is_spent(notebook, today) {
    @cards.remove(@results.size)
  }
}

fn Card.is_spent(self, notebook: Notebook, today: time.Date) -> Bool {
  :bank_word(BankWord { example, is_returning, .. }) = self else return false
  if is_returning {
    not can_return(example, notebook, today)
  } else {
    notebook.answered_words().has(example.word)
  }
}

// What's needed to pick a bank word.
data Search { pattern: Pattern, list_word: Str, notebook: read Notebook, today: time.Date }

// The first bank word comes after one other card, so that she can't just copy the correction.
fn Round.follow_miss(edit self, search: Search) {
  claim @is_added_to(old self, search.notebook, search.today)
  claim is_asked_or_used_up(search.pattern, @cards, search.notebook, search.today)

  @add_bank_word(search, at: min(@results.size + 1, @cards.size))
  if @bank_word_count() < room_for_second_checks { @add_bank_word(search) }
}

// Getting a list word right may only mean that she has learned that word.
fn Round.follow_success(edit self, search: Search) {
  claim @is_added_to(old self, search.notebook, search.today)

  is_wanted = match evidence_for(search.notebook, search.pattern).verdict {
    :only_words | :tricky => true
    :growing | :untested => @bank_word_count() < room_for_spot_checks
    :known => false
  }

  if is_wanted { @add_bank_word(search) }
}

fn Round.bank_word_count(self) -> Int { @cards.count(card => card is :bank_word(_)) }

// It goes last, unless it's given a place.
fn Round.add_bank_word(edit self, search: Search, at: Int? = none) {
  proved require (at else @cards.size) >= @results.size
  claim @is_added_to(old self, search.notebook, search.today)
  claim is_asked_or_used_up(search.pattern, @cards, search.notebook, search.today)

  Search { pattern, list_word, notebook, today } = search
  already = @cards.count(card => card.task() == :bank_word(pattern))
  if already >= max_bank_words_per_pattern { return }

  // Only the first is matched to her word, or the answer would be the same every time.
  model = if already == 0 { list_word } else { "" }
  in_round = @cards.map(card => card.entry().word)
  fresh = related_word(pattern, model, notebook.familiar_words() + in_round)
  example = fresh else returning_word(pattern, notebook, today, in_round) else return
  added = BankWord { example, list_word, is_returning: fresh is none }
  @cards.insert(at else @cards.size, :bank_word(added))
}
