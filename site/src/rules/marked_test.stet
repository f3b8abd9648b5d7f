// What's kept of a practice test once it has been handed in.
import json { Json }
import time
import ./attempt { Attempt }
import ./round { Score }

pub data TestAnswer {
  attempt: Attempt,
  is_earlier: Bool = false,         // Its line came from another list.
  is_just_corrected: Bool = false,  // It's right, but its line was waiting after a correction.
}

pub TestAnswer is Json { omits_defaults = true }

pub data MarkedTest {
  week_id: Int,
  day: time.Date,
  answers: List<TestAnswer>,
  // The notebook had this many answers once it had these, so any others have come since.
  answers_so_far: Size,
}

pub MarkedTest is Json

pub fn score_of(answers: [TestAnswer], is_earlier: Bool) -> Score {
  asked = answers.filter(answer => answer.is_earlier == is_earlier)
  Score { right: asked.count(answer => answer.attempt.is_right()), asked: asked.size }
}
