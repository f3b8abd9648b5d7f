// A round as it's played: what each card shows, and what an answer to it counts as.
import ./attempt { Attempt, Task, When }
import ./entry { Entry }
import ./example { Cue }
import ./notebook { Notebook }
import ./round { Card, Round }
import ./sentence { covered_sentence }
import ./standing { Standing }

// What the page draws of a card. A covered one doesn't hold its word, so that can't be drawn.
pub type Face =
  | word(Entry)
  | covered(sentence: Text)
  | cue(Cue)
  | correction(Attempt)
  | covered_correction(sentence: Text)
  | praise(attempt: Attempt, earlier: Standing)

type Phase =
  | looking
  | spelling
  | wrong(Attempt)
  | retyping(after: Attempt)
  | right(attempt: Attempt, earlier: Standing)

pub type Session {
  pub readonly round: Round,
  pub readonly stars_won: Int = 0,
  phase: Phase = :looking,
}

pub fn Session.new(entries: [Entry], notebook: Notebook, now: When) -> Session {
  Session { round: Round(entries, notebook, now) }
}

// A card stays up after its first answer, until she turns to the next.
pub fn Session.position(self) -> Int {
  if @phase is :looking | :spelling { @round.results.size } else { @round.results.size - 1 }
}

// This is none once the round is over.
pub fn Session.card(self) -> Card? { @round.cards.get(@position()) }

pub fn Session.face(self) -> Face? {
  card = try @card()
  match @phase {
    :looking => :word(card.entry())
    :spelling if card is :new_word(example, _) => :cue(example.cue)
    :spelling => :covered(covered_sentence(card.entry()))
    :wrong(attempt) => :correction(attempt)
    :retyping(_) => :covered_correction(covered_sentence(card.entry()))
    :right(attempt, earlier) => :praise(attempt, earlier)
  }
}

pub fn Session.cover(edit self) {
  match @phase {
    :looking => @phase = :spelling
    :wrong(attempt) => @phase = :retyping(attempt)
    else => {}
  }
}

pub fn Session.look_again(edit self) {
  match @phase {
    :spelling => @phase = first_phase(@round)
    :retyping(attempt) => @phase = :wrong(attempt)
    else => {}
  }
}

pub fn Session.next(edit self, notebook: Notebook) {
  if @phase is not :right(_, _) { return }
  @round.skip_answered(notebook)
  @phase = first_phase(@round)
}

// A new word is never shown first, or it would only test her memory.
fn first_phase(round: Round) -> Phase {
  if round.cards.get(round.results.size) is some(:new_word(_, _)) { :spelling } else { :looking }
}

pub fn Session.check(edit self, edit notebook: Notebook, typed: Str, when: When) {
  card = @card() else return
  task: Task = match @phase {
    :spelling => card.task()
    :retyping(_) => :retype
    else => return
  }

  entry = card.entry()
  earlier = notebook.standing(entry.word)
  attempt = notebook.answer(entry, typed, task, when)
  if @phase == :spelling { @round.follow_up(attempt, notebook) }
  if notebook.standing(entry.word).stars() > earlier.stars() { @stars_won += 1 }
  @phase = if attempt.is_right() { :right(attempt, earlier) } else { :wrong(attempt) }
}
