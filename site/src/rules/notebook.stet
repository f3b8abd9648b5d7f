// All that's saved: the weekly lists, every answer, her practice tests, and where each word stands.
import json { Json }
import time
import ./attempt { Attempt, Task, When, mark }
import ./entry { Entry, tidy }
import ./marked_test { MarkedTest, TestAnswer }
import ./standing { Standing, settling_time }

part notebook/lists, notebook/met_words, notebook/stars, notebook/waits

pub data Week {
  key id: Int,
  begun: time.Date,
  entries: List<Entry>,
  name: Text = "",  // This is empty if the list has no name.
}

pub Week is Json

pub type Notebook {
  pub readonly weeks: List<Week> = [],  // The last is the one that she's practicing.
  pub readonly attempts: List<Attempt> = [],
  pub readonly tests: List<MarkedTest> = [],  // The last is the newest.
  standings: Map<Text, Standing> = Map(),     // Each spelling has its own.
  next_id: Int = 1,
}
  // Whatever is done to her lists, by these methods or a later one, her answers and stars stay.
  claim every method except [answer] {
    @attempts == old @attempts and identical(@standings, old @standings)
  }
  // Nor does changing a list, or any later answer, change a past score.
  claim every method except [add_test, remove_week] { @tests == old @tests }

pub Notebook is Json

pub fn Notebook.new() -> Notebook {
  claim every word: Text { result.are_stars_earned(word) }
  claim result.are_new_words_new()

  Notebook {}
}

// This is the only way to record an answer, or to change a spelling's standing.
pub fn Notebook.answer(
  edit self,
  entry: Entry,
  typed: Str,
  task: Task,
  when: When,
  is_returning: Bool = false,
  may_win_star: Bool = true,
) -> Attempt {
  claim result.is_right() == (tidy(typed) == entry.word or entry.variants.has(tidy(typed)))
  claim @attempts == old @attempts + [result]
  claim result.word == entry.word and result.written == tidy(typed) and result.when == when
  claim every word: Text {
    if (old self).are_stars_earned(word) { @are_stars_earned(word) }
  }

  claim if (old self).are_new_words_new() { @are_new_words_new() }
  spec is_repeat = if is_returning {
    (old self).has_answered_lately(entry.word, when.day)
  } else {
    (old self).has_answered(entry.word)
  }

  claim result.task == if task is :new_word(_) and is_repeat { :retype } else { task }
  claim result.is_returning == is_returning
  claim if result.is_blank() { result.missed_patterns.is_empty() }
  claim every word: Text {
    entry.accepts(word) or @standing(word) == (old self).standing(word)
  }

  claim @weeks == old @weeks

  // A miss or a retype leaves none of the line's spellings a star, and the line has to wait.
  claim if not result.is_right() or task == :retype {
    @standing(entry.word)
        == (if result.is_right() { Standing.retyped(when.at) } else { :corrected })
      and every word in entry.spellings() { @standing(word).stars() == 0 }
  }

  // The answer after a miss starts the 15 minutes, however it's reached, and none cuts them short.
  claim every word in entry.spellings() {
    if (old self).standing(word).is_waiting(when.at) { @standing(word).is_waiting(when.at) }
  }

  claim if (old self).standing(entry.word).is_waiting(when.at) {
    @standing(entry.word) == (old self).standing(entry.word).after(Attempt { ..result, task })
  }

  // No star is won right after a correction, whichever list or line she saw that on.
  claim every word: Text {
    if @standing(word).stars() > (old self).standing(word).stars() {
      word == result.written
        and result.is_right()
        and task == :recall
        and may_win_star
        and (old self).is_wait_over(entry, when.at)
    }
  }

  // At any other time, the spelling that she wrote gets its due.
  claim if may_win_star
      and result.is_right()
      and task != :retype
      and (old self).is_wait_over(entry, when.at) {
    @standing(result.written)
      == (old self).standing(result.written).after(Attempt { ..result, task })
  }

  // A right answer costs her no star and starts no wait, unless she was putting a miss right.
  claim every word: Text {
    earlier = (old self).standing(word)
    if result.is_right() and task != :retype and earlier != :corrected {
      @standing(word).stars() >= earlier.stars()
        and if @standing(word) is :retyped(since) { earlier is :retyped(at) and since <= at }
    }
  }

  is_stale = task is :new_word(_)
    and if is_returning {
      @has_answered_lately(entry.word, when.day)
    } else {
      @has_answered(entry.word)
    }

  var attempt = Attempt { ..mark(entry, typed, task, when), is_returning }
  is_too_soon = not may_win_star or @is_waiting(entry, when.at)
  update_spellings(edit @standings, entry, attempt, is_too_soon)

  // A bank word counts once, though two tabs may both have asked for it. The later answer goes on
  // record as a retype, which neither its pattern nor the report counts.
  if is_stale { attempt.task = :retype }
  @attempts.push(attempt)
  attempt
}

// Its answers have just been recorded. A list that has been deleted gets no test.
pub fn Notebook.add_test(edit self, week_id: Int, day: time.Date, answers: List<TestAnswer>) {
  claim @weeks == old @weeks
  claim if @weeks.any(week => week.id == week_id) {
    @tests == old @tests + [MarkedTest { week_id, day, answers, answers_so_far: @attempts.size }]
  } else {
    @tests == old @tests
  }

  if not @weeks.any(week => week.id == week_id) { return }
  @tests.push(MarkedTest { week_id, day, answers, answers_so_far: @attempts.size })
}
