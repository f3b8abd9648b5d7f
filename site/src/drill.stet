// The round that's being played. Each answer is saved at once, so she can stop at any point.
import ./rules/attempt { Attempt, Task }
import ./rules/entry { Entry }
import ./rules/round { Card, Round }
import ./rules/standing { Standing }
import ./saved

pub type Phase =
  | looking
  | spelling
  | wrong(Attempt)
  | retyping(after: Attempt)
  | right(attempt: Attempt, earlier: Standing)

pub var round: Round? = none
pub var position = 0
pub var phase = Phase.looking
pub var stars_won = 0

// This is none once the round is over.
pub live card: Card? = @round?.cards.get(@position)

pub fn start(entries: [Entry]) {
  @round = Round(entries, saved.notebook, saved.now())
  @stars_won = 0
  turn_to(0)
}

pub fn stop() { @round = none }

pub fn next() {
  if @phase is not :right(_, _) { return }
  if edit @round is some(playing) { playing.skip_answered(saved.notebook) }
  turn_to(@position + 1)
}

// A new word is never shown first, or it would only test her memory.
fn turn_to(index: Int) {
  @position = index
  @phase = if @card is some(:new_word(_, _)) { :spelling } else { :looking }
}

pub fn cover() {
  match @phase {
    :looking => @phase = :spelling
    :wrong(attempt) => @phase = :retyping(attempt)
    else => {}
  }
}

pub fn look_again() {
  match @phase {
    :spelling => turn_to(@position)
    :retyping(attempt) => @phase = :wrong(attempt)
    else => {}
  }
}

pub fn check(typed: Str) {
  current = @card else return
  task: Task = match @phase {
    :spelling => current.task()
    :retyping(_) => :retype
    else => return
  }

  entry = current.entry()
  earlier = saved.notebook.standing(entry.word)
  attempt = saved.answer(entry, typed, task)
  if @phase == :spelling and edit @round is some(playing) {
    playing.follow_up(attempt, saved.notebook)
  }

  if earlier.after(attempt).stars() > earlier.stars() { @stars_won += 1 }
  @phase = if attempt.is_right() { :right(attempt, earlier) } else { :wrong(attempt) }
}
