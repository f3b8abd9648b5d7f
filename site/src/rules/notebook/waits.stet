// After a correction, a line has to wait before it can win a star. That's worked out in three ways,
// and each finds a wait that the others can't.
//
// 1. `Standing.is_waiting` reads the wait that's saved with the spelling on her card. Every retype
//    starts that afresh, even in a tab that was left at a correction which has since worn off.
// 2. `has_fresh_correction` searches her answers. She may have been corrected to a variant, whose
//    standing holds no wait, and another line may have that variant without the card's spelling.
// 3. `has_waited_between` covers the whole of a practice test, where the others look at one moment.
//    Another tab may have started a wait and seen it out, while the test was open.
part of notebook

pub fn Notebook.is_waiting(self, entry: Entry, now: Moment) -> Bool {
  claim result == not @is_wait_over(entry, now)

  has_fresh_correction(@attempts, entry, now)
    or entry.spellings().any(word => @standing(word).is_waiting(now))
}

// This can't see a wait that was running at `began`, if a star has since taken its place in the
// standing. So a practice test also notes which of its lines are waiting as it begins.
pub fn Notebook.has_waited_between(self, entry: Entry, began: Moment, now: Moment) -> Bool {
  @is_waiting(entry, began) or @is_waiting(entry, now) or @attempts.any(it => {
    it.task == :repeat and entry.accepts(it.word) and began <= it.when.at <= now
  })
}

fn has_fresh_correction(attempts: [Attempt], entry: Entry, now: Moment) -> Bool {
  claim result == not have_corrections_worn_off(attempts, entry, now)

  miss =
    attempts.find_last_where(it => it.is_answer_to(entry) and not it.is_right()) else return false
  not attempts[miss + 1..].any(it => it.is_answer_to(entry) and now - it.when.at >= settling_time)
}

pub spec fn Notebook.is_wait_over(self, entry: Entry, now: Moment) -> Bool {
  have_corrections_worn_off(@attempts, entry, now) and every word in entry.spellings() {
    @standing(word) != :corrected and if @standing(word) is :retyped(at) { now - at >= 15m }
  }
}

// She put each miss of the word right, and did so at least 15 minutes ago.
spec fn have_corrections_worn_off(attempts: [Attempt], entry: Entry, now: Moment) -> Bool {
  every index, miss in attempts {
    if miss.is_answer_to(entry) and not miss.is_right() {
      any later, retype in attempts {
        later > index
          and retype.is_answer_to(entry)
          and retype.is_right()
          and now - retype.when.at >= 15m
      }
    }
  }
}

// What one answer to a line does to the waits that are saved with its spellings.
spec fn follows_wait_rules(
  before: Notebook,
  after: Notebook,
  entry: Entry,
  attempt: Attempt,
) -> Bool {
  is_unaided = attempt.is_right() and attempt.task != :repeat
  now = attempt.when.at

  // After a miss or a retype, the line has to wait.
  are_started = if not is_unaided {
    after.standing(entry.word)
      == if attempt.is_right() { Standing.retyped(now) } else { :corrected }
  }

  // The answer after a miss starts the 15 minutes, however it's reached.
  are_timed = if before.standing(entry.word).is_waiting(now) {
    after.standing(entry.word) == before.standing(entry.word).after(attempt)
  }

  none_is_cut_short = every word in entry.spellings() {
    if before.standing(word).is_waiting(now) { after.standing(word).is_waiting(now) }
  }

  // A right answer starts no wait, unless she was putting a miss right.
  none_is_needless = every word: Text {
    earlier = before.standing(word)
    if is_unaided and earlier != :corrected and after.standing(word) is :retyped(since) {
      earlier is :retyped(at) and since <= at
    }
  }

  are_started and are_timed and none_is_cut_short and none_is_needless
}
