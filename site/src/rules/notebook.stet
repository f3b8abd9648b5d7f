// All that's saved: the weekly lists, every answer, her practice tests, and where each word stands.
import json { Json }
import time
import ./attempt { Attempt, Task, When, mark }
import ./entry { Entry, tidy }
import ./marked_test { MarkedTest, TestAnswer }
import ./standing { Standing, settling_time }

part notebook/lists, notebook/met_words, notebook/stars, notebook/waits

pub data Week {
  key id: Int,
  begun: time.Date,
  entries: List<Entry>,
  name: Text = "",  // This is empty if the list has no name.
}

pub Week is Json

pub type Notebook {
  pub readonly weeks: List<Week> = [],  // The last is the one that she's practicing.
  pub readonly attempts: List<Attempt> = [],
  pub readonly tests: List<MarkedTest> = [],  // The last is the newest.
  standings: Map<Text, Standing> = Map(),     // Each spelling has its own.
  next_id: Int = 1,
}
  // Whatever is done to her lists, by these methods or a later one, her answers and stars stay.
  claim every method except [answer] {
    @attempts == old @attempts and identical(@standings, old @standings)
  }
  // Nor does changing a list, or any later answer, change a past score.
  claim every method except [add_test, remove_week] { @tests == old @tests }

pub Notebook is Json

pub fn Notebook.new() -> Notebook {
  claim every word: Text { result.are_stars_earned(word) }
  claim result.are_bank_words_spaced_out()

  Notebook {}
}

// This is the only way to record an answer, or to change a spelling's standing.
pub fn Notebook.answer(
  edit self,
  entry: Entry,
  typed: Str,
  task: Task,
  when: When,
  is_returning: Bool = false,
  may_win_star: Bool = true,
) -> Attempt {
  claim @attempts == old @attempts + [result] and @weeks == old @weeks
  claim is_record_of(result, entry, typed, when) and result.is_returning == is_returning

  // The parts in notebook/ have these rules. Stars and waits go by how she was asked, whatever goes
  // on record.
  spec as_asked = Attempt { ..result, task }
  claim counts_bank_word_once(old self, self, result, task)
  claim follows_star_rules(old self, self, entry, as_asked, may_win_star)
  claim follows_wait_rules(old self, self, entry, as_asked)

  var attempt = Attempt { ..mark(entry, typed, task, when), is_returning }
  is_second_answer = @is_second_answer_to_bank_word(attempt)
  is_too_soon = not may_win_star or @is_waiting(entry, when.at)
  update_spellings(edit @standings, entry, attempt, is_too_soon)

  // A bank word counts once, though two tabs may both have asked for it. The later answer goes on
  // record as a repeat, which neither its pattern nor the report counts.
  if is_second_answer { attempt.task = :repeat }
  @attempts.push(attempt)
  attempt
}

// It's right just if she typed one of the line's spellings, and a blank blames no pattern.
spec fn is_record_of(attempt: Attempt, entry: Entry, typed: Str, when: When) -> Bool {
  attempt.word == entry.word
    and attempt.written == tidy(typed)
    and attempt.when == when
    and attempt.is_right() == (tidy(typed) == entry.word or entry.variants.has(tidy(typed)))
    and if attempt.is_blank() { attempt.missed_patterns.is_empty() }
}

// Its answers have just been recorded. A list that has been deleted gets no test.
pub fn Notebook.add_test(edit self, week_id: Int, day: time.Date, answers: List<TestAnswer>) {
  claim @weeks == old @weeks
  claim if @weeks.any(week => week.id == week_id) {
    @tests == old @tests + [MarkedTest { week_id, day, answers, answers_so_far: @attempts.size }]
  } else {
    @tests == old @tests
  }

  if not @weeks.any(week => week.id == week_id) { return }
  @tests.push(MarkedTest { week_id, day, answers, answers_so_far: @attempts.size })
}
