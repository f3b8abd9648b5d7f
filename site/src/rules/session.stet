// A round as it's played: what each card shows, and what an answer to it counts as.
import ./attempt { Attempt, Task, When }
import ./entry { Entry, tidy }
import ./example { Cue }
import ./notebook { Notebook, Week }
import ./returning { may_return }
import ./round { Card, Round }
import ./blanking { covered_name, covered_sentence, hides }
import ./standing { Standing }
import ./wording { Phrase }

// What the page draws of a card. A covered one doesn't hold its word, so that can't be drawn.
pub type Face =
  | word(Entry)
  | covered(sentence: Text)
  | cue(Cue)
  | correction(Attempt)
  | covered_correction(sentence: Text)
  | praise(attempt: Attempt, earlier: Standing, standing: Standing)

spec fn Face.is_asking(self) -> Bool { self is :covered(_) | :covered_correction(_) | :cue(_) }

type Phase =
  | looking
  | spelling
  | wrong(Attempt)
  | retyping(after: Attempt)
  | right(attempt: Attempt, earlier: Standing, standing: Standing)

pub type Session {
  pub readonly round: Round,
  pub readonly stars_won: Int = 0,
  list_name: Text,
  phase: Phase = :looking,
}
  claim @phase is :looking | :spelling or not @round.results.is_empty()
  claim if @phase == :looking {
    @round.cards.get(@round.results.size) is not some(:bank_word(_))
  }
  // A word that she missed in a test is only ever retyped.
  claim if not @is_answered() {
    @round.cards.get(@round.results.size) is not some(:test_miss(_, _))
  }
  claim every method {
    @round.list == old @round.list and @list_name == old @list_name
  }
  // Once she has answered a card, it's never asked afresh, so a retype can't pass for a first try.
  claim every method except [next] {
    @position() == old @position()
      and @card() == old @card()
      and (@is_answered() or not old @is_answered())
  }

spec fn Session.is_answered(self) -> Bool { @phase is not :looking | :spelling }

pub fn Session.new(week: Week, notebook: Notebook, now: When) -> Session {
  claim result.round.list == week.entries and result.list_name == week.name

  Session { round: Round(week.entries, notebook, now), list_name: week.name }
}

pub fn Session.putting_right(
  misses: [(Entry, Attempt)],
  list_name: Str,
  notebook: Notebook,
) -> Session {
  claim result.list_name == list_name

  var round = Round.putting_right(misses)
  phase = turn_up(edit round, notebook)
  Session { round, list_name, phase }
}

// A card stays up after its first answer, until she turns to the next.
pub fn Session.position(self) -> Int {
  if @phase is :looking | :spelling { @round.results.size } else { @round.results.size - 1 }
}

// This is none once the round is over.
pub fn Session.card(self) -> Card? { @round.cards.get(@position()) }

pub fn Session.face(self) -> Face? {
  claim (result is none) == (@card() is none)
  claim if result is some(face) and @card() is some(card) {
    match face {
      :word(entry) => @round.list.has(entry) and entry == card.entry() and not @is_answered()
      :covered(sentence) =>
        @round.list.has(card.entry()) and hides(sentence, card.entry()) and not @is_answered()
      :cue(cue) => card is :bank_word(asked) and cue == asked.example.cue and not @is_answered()
      :covered_correction(sentence) => hides(sentence, card.entry()) and @is_answered()
      :correction(_) | :praise(_, _, _) => @is_answered()
    }
  }

  card = try @card()
  match @phase {
    :looking => :word(card.entry())
    :spelling if card is :bank_word(asked) => :cue(asked.example.cue)
    :spelling => :covered(covered_sentence(card.entry()))
    :wrong(attempt) => :correction(attempt)
    :retyping(_) => :covered_correction(covered_sentence(card.entry()))
    :right(attempt, earlier, standing) => :praise(attempt, earlier, standing)
  }
}

pub fn Session.wording(self, phrase: Phrase) -> Text {
  claim if @face()?.is_asking() == true and @card() is some(card) { hides(result, card.entry()) }

  if @phase is not :spelling | :retyping(_) { return phrase.usual }
  card = @card() else return phrase.usual
  phrase.in_round(card.entry())
}

pub fn Session.shown_name(self) -> Text {
  claim if @face()?.is_asking() == true and @card() is some(card) {
    hides(result, card.entry())
  } else {
    result == @list_name
  }

  if @phase is not :spelling | :retyping(_) { return @list_name }
  card = @card() else return @list_name
  covered_name(@list_name, [card.entry()])
}

pub fn Session.cover(edit self) {
  claim if old @face() is some(:word(_)) { @face() is some(:covered(_)) }
  claim if old @face() is some(:correction(_)) { @face() is some(:covered_correction(_)) }

  match @phase {
    :looking => @phase = :spelling
    :wrong(attempt) => @phase = :retyping(attempt)
    else => {}
  }
}

pub fn Session.look_again(edit self) {
  match @phase {
    :spelling => @phase = first_phase(@round)
    :retyping(attempt) => @phase = :wrong(attempt)
    else => {}
  }
}

pub fn Session.next(edit self, notebook: Notebook) {
  // She stays at a card until it's right.
  claim if old @phase is :right(_, _, _) {
    @position() == old @position() + 1
  } else {
    identical(self, old self)
  }

  // Whatever she has answered in any tab, she never turns to a word that's wrongly called new, or
  // to one that may not come back.
  claim if @position() != old @position() and @card() is some(:bank_word(asked)) {
    if asked.is_returning {
      old @phase is :right(last, _, _) and may_return(asked.example, notebook, last.when.day)
    } else {
      not notebook.answered_words().has(asked.example.word)
    }
  }

  :right(attempt, _, _) = @phase else return
  @round.skip_answered(notebook, attempt.when.day)
  @phase = turn_up(edit @round, notebook)
}

// A test's miss opens at its correction, and brings in bank words as if she had just made it.
fn turn_up(edit round: Round, notebook: Notebook) -> Phase {
  card = copy round.cards.get(round.results.size)
  some(:test_miss(_, answer)) = card else return first_phase(round)
  round.follow_up(answer, notebook)
  :wrong(answer)
}

// A bank word is never shown first, or it would only test her memory.
fn first_phase(round: Round) -> Phase {
  if round.cards.get(round.results.size) is some(:bank_word(_)) { :spelling } else { :looking }
}

pub fn Session.check(edit self, edit notebook: Notebook, typed: Str, when: When) {
  spec face = old @face()
  spec is_asking = face?.is_asking() == true

  // Nothing is taken for an answer while the word is showing.
  claim if not is_asking {
    identical(notebook, old notebook) and identical(self, old self)
  }

  // Otherwise it's marked against this card, and recorded as what she was looking at.
  claim if is_asking {
    @card() is some(card)
      and notebook.attempts.last() is some(attempt)
      and notebook.attempts == old notebook.attempts + [attempt]
      and attempt.word == card.entry().word
      and attempt.when == when
      and attempt.is_returning == (card is :bank_word(asked) and asked.is_returning)
      and attempt.is_right() == card.entry().spellings().has(tidy(typed))
      and (attempt.task == :recall) == (face is some(:covered(_)))
      and (if attempt.task is :bank_word(pattern) {
        face is some(:cue(_)) and card is :bank_word(asked) and pattern == asked.example.pattern
      })
      and if attempt.is_right() {
        @face() is some(:praise(_, _, _))
      } else {
        @face() == :correction(attempt)
      }
  }

  claim if face is some(:cue(_)) and @card() is some(card) {
    (notebook.attempts.last()?.task == :repeat)
      == if card.is_returning() {
        (old notebook).has_answered_lately(card.entry().word, when.day)
      } else {
        (old notebook).has_answered(card.entry().word)
      }
  }

  // Only the spelling that she wrote wins a star, at the first try of a covered word on the list.
  claim every word: Text {
    if notebook.standing(word).stars() > (old notebook).standing(word).stars() {
      face is some(:covered(_))
        and word == tidy(typed)
        and any entry in @round.list { entry.accepts(word) }
    }
  }

  card = @card() else return
  task: Task = match @phase {
    :spelling => card.task()
    :retyping(_) => :repeat
    else => return
  }

  entry = card.entry()
  earlier = notebook.line_standing(entry)
  attempt = notebook.answer(entry, typed, task, when, is_returning: card.is_returning())
  if @phase == :spelling { @round.follow_up(attempt, notebook) }
  standing = notebook.line_standing(entry)
  if standing.stars() > earlier.stars() { @stars_won += 1 }
  @phase = if attempt.is_right() { :right(attempt, earlier, standing) } else { :wrong(attempt) }
}
