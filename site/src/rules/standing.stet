// How far a child has got with one spelling, or with a line. Two stars make it learned.
import json { Json }
import time
import ./attempt { Attempt }

// For this long after she retypes a word, the correction is still fresh in her mind.
pub const settling_time = 15m

// A word that has only been right as a bank word is still untried, since that wasn't from memory.
pub type Standing = untried | corrected | retyped(at: Moment) | one_star(day: time.Date) | learned
pub Standing is Json

pub fn Standing.stars(self) -> Int {
  match self {
    :learned => 2
    :one_star(_) => 1
    else => 0
  }
}

// Whether it could still get a star today.
pub fn Standing.is_due(self, today: time.Date) -> Bool {
  self != :learned and self != :one_star(today)
}

// This is only one of the ways in which a line can be waiting. notebook/waits.stet has them all.
pub fn Standing.is_waiting(self, now: Moment) -> Bool {
  self == :corrected or (self is :retyped(at) and now - at < settling_time)
}

// The attempt's task is the one that she was asked, so here a repeat is always a retype.
pub fn Standing.after(self, attempt: Attempt) -> Standing {
  // A miss earns nothing, and nor does the answer that follows it, however it's reached.
  claim if not attempt.is_right() { result == :corrected }
  claim if self == :corrected or attempt.task == :repeat { result.stars() == 0 }

  // The wait begins at the retype, and no number of right answers can shorten it.
  claim if attempt.is_right() and (self == :corrected or attempt.task == :repeat) {
    result == :retyped(attempt.when.at)
  }

  claim if self is :retyped(at) and attempt.is_right() and 0s <= attempt.when.at - at < 15m {
    result is :retyped(since) and since >= at
  }

  // A right answer to a bank word wins no star and starts no wait, unless it follows a miss.
  claim if attempt.task is :bank_word(_) and attempt.is_right() and self != :corrected {
    result == self
  }

  // A word becomes learned just when it's right from memory on a second day.
  claim if self != :learned {
    (result == :learned)
      == (attempt.is_right()
        and attempt.task == :recall
        and self is :one_star(day)
        and day != attempt.when.day)
  }

  if not attempt.is_right() { return :corrected }
  (now, today) = (attempt.when.at, attempt.when.day)
  if attempt.task == :repeat { return :retyped(now) }

  match self {
    :corrected => :retyped(now)
    _ if attempt.task != :recall => self
    // Taking the earlier time means that a clock which was once set years ahead blocks nothing.
    :retyped(at) if now - at < settling_time => :retyped(min(at, now))
    :untried | :retyped(_) => :one_star(today)
    :one_star(day) if day == today => self
    :one_star(_) | :learned => :learned
  }
}

// Where any one of a line's spellings stands after an answer to that line.
pub fn Standing.after_line(self, spelling: Str, attempt: Attempt, is_too_soon: Bool) -> Standing {
  next = @after(attempt)
  if next.stars() > @stars() {
    return if spelling == attempt.written and not is_too_soon { next } else { self }
  }

  // A variant loses its stars, but the wait is kept with the spelling that was on her card.
  starts_wait = self != :corrected and (not attempt.is_right() or attempt.task == :repeat)
  if starts_wait and spelling != attempt.word {
    return if @stars() > 0 { :untried } else { self }
  }

  next
}

// Wherever she stood, a miss, its retype and another answer within 15 minutes leave no star.
pub proof fn cramming_earns_nothing(
  start: Standing,
  miss: Attempt,
  retype: Attempt,
  again: Attempt,
) {
  require not miss.is_right() and again.when.at - retype.when.at < 15m
  claim start.after(miss).after(retype).stars() == 0
  claim start.after(miss).after(retype).after(again).stars() == 0
}
