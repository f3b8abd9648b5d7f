// After a correction, a line has to wait before it can win a star.
part of notebook

pub fn Notebook.is_waiting(self, entry: Entry, now: Moment) -> Bool {
  claim result == not @is_wait_over(entry, now)

  has_fresh_correction(@attempts, entry, now)
    or entry.spellings().any(word => @standing(word).is_waiting(now))
}

// A wait is kept with a line's first spelling, though the correction may have been a variant.
fn has_fresh_correction(attempts: [Attempt], entry: Entry, now: Moment) -> Bool {
  claim result == not have_corrections_worn_off(attempts, entry, now)

  miss =
    attempts.find_last_where(it => it.is_answer_to(entry) and not it.is_right()) else return false
  not attempts[miss + 1..].any(it => it.is_answer_to(entry) and now - it.when.at >= settling_time)
}

pub spec fn Notebook.is_wait_over(self, entry: Entry, now: Moment) -> Bool {
  have_corrections_worn_off(@attempts, entry, now) and every word in entry.spellings() {
    @standing(word) != :corrected and if @standing(word) is :retyped(at) { now - at >= 15m }
  }
}

// She put each miss of the word right, and did so at least 15 minutes ago.
spec fn have_corrections_worn_off(attempts: [Attempt], entry: Entry, now: Moment) -> Bool {
  every index, miss in attempts {
    if miss.is_answer_to(entry) and not miss.is_right() {
      any later, retype in attempts {
        later > index
          and retype.is_answer_to(entry)
          and retype.is_right()
          and now - retype.when.at >= 15m
      }
    }
  }
}
