// All that's saved: the weekly lists, every answer, her practice tests, and where each word stands.
import json { Json }
import time
import ./attempt { Attempt, Task, When, mark }
import ./entry { Entry, tidy }
import ./marked_test { MarkedTest, TestAnswer }
import ./standing { Standing, settling_time }

// A bank word can't come back until this many days after she last answered it.
pub const resting_days = 28

pub data Week {
  key id: Int,
  begun: time.Date,
  entries: List<Entry>,
  name: Text = "",  // This is empty if the list has no name.
}

pub Week is Json

pub type Notebook {
  pub readonly weeks: List<Week> = [],  // The last is the one that she's practicing.
  pub readonly attempts: List<Attempt> = [],
  pub readonly tests: List<MarkedTest> = [],  // The last is the newest.
  standings: Map<Text, Standing> = Map(),     // Each spelling has its own.
  next_id: Int = 1,
}
  // Whatever is done to her lists, by these methods or a later one, her answers and stars stay.
  claim every method except [answer] {
    @attempts == old @attempts and identical(@standings, old @standings)
  }
  // Nor does changing a list, or any later answer, change a past score.
  claim every method except [add_test, remove_week] { @tests == old @tests }

pub Notebook is Json

pub fn Notebook.new() -> Notebook {
  claim every word: Text { result.are_stars_earned(word) }
  claim result.are_new_words_new()

  Notebook {}
}

pub fn Notebook.standing(self, word: Str) -> Standing { @standings.get(word) else :untried }

// A line has a star for each day on which one of its spellings won one. With none, it's untried.
pub fn Notebook.line_standing(self, entry: Entry) -> Standing {
  // None of these depends on the order of the spellings.
  claim (result == :untried) == every word in entry.spellings() { @standing(word).stars() == 0 }
  claim (result == :learned) == any word in entry.spellings() {
    @standing(word) == :learned or any other in entry.spellings() {
      @standing(word) is :one_star(day) and @standing(other) is :one_star(second) and day != second
    }
  }

  claim result is :untried | :learned
    or (result is :one_star(_) and any word in entry.spellings() { @standing(word) == result })

  starred = entry.spellings().filter(word => @standing(word).stars() > 0)
  first = @standing(starred.first() else return :untried)
  if starred.all(word => @standing(word) == first) { first } else { :learned }
}

pub fn Notebook.has_answered(self, word: Str) -> Bool {
  @attempts.any(it => it.words().has(word.lower_ascii()))
}

pub fn Notebook.has_answered_lately(self, word: Str, today: time.Date) -> Bool {
  @attempts.any(it => {
    today.day_number() - it.when.day.day_number() < resting_days
      and it.words().has(word.lower_ascii())
  })
}

spec fn is_from_memory(attempt: Attempt, word: Str) -> Bool {
  attempt.written == word and attempt.task == :recall and attempt.is_right()
}

// Each of a word's stars stands for a different day on which she spelled it from memory. This isn't
// a claim on the type, since a notebook that was saved with other stars still has to open.
spec fn Notebook.are_stars_earned(self, word: Str) -> Bool {
  match @standing(word) {
    :one_star(day) => any attempt in @attempts {
      is_from_memory(attempt, word) and attempt.when.day == day
    }
    :learned => any first in @attempts {
      is_from_memory(first, word) and any second in @attempts {
        is_from_memory(second, word) and second.when.day != first.when.day
      }
    }
    else => @standing(word).stars() == 0
  }
}

// So each star beside a line stands for a different day on which she wrote a spelling that it
// accepts.
pub proof fn line_stars_are_earned(notebook: Notebook, entry: Entry) {
  require every word in entry.spellings() { notebook.are_stars_earned(word) }
  claim if notebook.line_standing(entry).stars() > 0 {
    any first in notebook.attempts {
      entry.accepts(first.written)
        and is_from_memory(first, first.written)
        and if notebook.line_standing(entry) == :learned {
          any second in notebook.attempts {
            entry.accepts(second.written)
              and is_from_memory(second, second.written)
              and second.when.day != first.when.day
          }
        }
    }
  }
}

// An answer is on record as a new word only if it's the first to that word, and as one from a while
// ago only if all the others were at least 28 days before.
spec fn Notebook.are_new_words_new(self) -> Bool {
  every index, attempt in @attempts {
    if attempt.task is :new_word(_) {
      every earlier in 0..index {
        if @attempts[earlier].words().has(attempt.word.lower_ascii()) {
          attempt.is_returning
            and attempt.when.day.day_number() - @attempts[earlier].when.day.day_number() >= 28
        }
      }
    }
  }
}

// She put each miss of the word right, and did so at least 15 minutes ago.
spec fn have_corrections_worn_off(attempts: [Attempt], entry: Entry, now: Moment) -> Bool {
  every index, miss in attempts {
    if miss.is_answer_to(entry) and not miss.is_right() {
      any later, retype in attempts {
        later > index
          and retype.is_answer_to(entry)
          and retype.is_right()
          and now - retype.when.at >= 15m
      }
    }
  }
}

pub spec fn Notebook.is_wait_over(self, entry: Entry, now: Moment) -> Bool {
  have_corrections_worn_off(@attempts, entry, now) and every word in entry.spellings() {
    @standing(word) != :corrected and if @standing(word) is :retyped(at) { now - at >= 15m }
  }
}

// A wait is kept with a line's first spelling, though the correction may have been a variant.
fn has_fresh_correction(attempts: [Attempt], entry: Entry, now: Moment) -> Bool {
  claim result == not have_corrections_worn_off(attempts, entry, now)

  miss =
    attempts.find_last_where(it => it.is_answer_to(entry) and not it.is_right()) else return false
  not attempts[miss + 1..].any(it => it.is_answer_to(entry) and now - it.when.at >= settling_time)
}

pub fn Notebook.is_waiting(self, entry: Entry, now: Moment) -> Bool {
  claim result == not @is_wait_over(entry, now)

  has_fresh_correction(@attempts, entry, now)
    or entry.spellings().any(word => @standing(word).is_waiting(now))
}

// This is the only way to record an answer, or to change a spelling's standing.
pub fn Notebook.answer(
  edit self,
  entry: Entry,
  typed: Str,
  task: Task,
  when: When,
  is_returning: Bool = false,
  may_win_star: Bool = true,
) -> Attempt {
  claim result.is_right() == (tidy(typed) == entry.word or entry.variants.has(tidy(typed)))
  claim @attempts == old @attempts + [result]
  claim result.word == entry.word and result.written == tidy(typed) and result.when == when
  claim every word: Text {
    if (old self).are_stars_earned(word) { @are_stars_earned(word) }
  }

  claim if (old self).are_new_words_new() { @are_new_words_new() }
  spec is_repeat = if is_returning {
    (old self).has_answered_lately(entry.word, when.day)
  } else {
    (old self).has_answered(entry.word)
  }

  claim result.task == if task is :new_word(_) and is_repeat { :retype } else { task }
  claim result.is_returning == is_returning
  claim if result.is_blank() { result.missed_patterns.is_empty() }
  claim every word: Text {
    entry.accepts(word) or @standing(word) == (old self).standing(word)
  }

  claim @weeks == old @weeks

  // A miss or a retype leaves none of the line's spellings a star, and the line has to wait.
  claim if not result.is_right() or task == :retype {
    @standing(entry.word)
        == (if result.is_right() { Standing.retyped(when.at) } else { :corrected })
      and every word in entry.spellings() { @standing(word).stars() == 0 }
  }

  // The answer after a miss starts the 15 minutes, however it's reached, and none cuts them short.
  claim every word in entry.spellings() {
    if (old self).standing(word).is_waiting(when.at) { @standing(word).is_waiting(when.at) }
  }

  claim if (old self).standing(entry.word).is_waiting(when.at) {
    @standing(entry.word) == (old self).standing(entry.word).after(Attempt { ..result, task })
  }

  // No star is won right after a correction, whichever list or line she saw that on.
  claim every word: Text {
    if @standing(word).stars() > (old self).standing(word).stars() {
      word == result.written
        and result.is_right()
        and task == :recall
        and may_win_star
        and (old self).is_wait_over(entry, when.at)
    }
  }

  // At any other time, the spelling that she wrote gets its due.
  claim if may_win_star
      and result.is_right()
      and task != :retype
      and (old self).is_wait_over(entry, when.at) {
    @standing(result.written)
      == (old self).standing(result.written).after(Attempt { ..result, task })
  }

  // A right answer costs her no star and starts no wait, unless she was putting a miss right.
  claim every word: Text {
    earlier = (old self).standing(word)
    if result.is_right() and task != :retype and earlier != :corrected {
      @standing(word).stars() >= earlier.stars()
        and if @standing(word) is :retyped(since) { earlier is :retyped(at) and since <= at }
    }
  }

  is_stale = task is :new_word(_)
    and if is_returning {
      @has_answered_lately(entry.word, when.day)
    } else {
      @has_answered(entry.word)
    }

  var attempt = Attempt { ..mark(entry, typed, task, when), is_returning }
  is_too_soon = not may_win_star or @is_waiting(entry, when.at)
  update_spellings(edit @standings, entry, attempt, is_too_soon)

  // A bank word counts once, though two tabs may both have asked for it. The later answer goes on
  // record as a retype, which neither its pattern nor the report counts.
  if is_stale { attempt.task = :retype }
  @attempts.push(attempt)
  attempt
}

fn update_spellings(
  edit standings: Map<Text, Standing>,
  entry: Entry,
  attempt: Attempt,
  is_too_soon: Bool,
) {
  claim every word: Text {
    earlier = (old standings).get(word) else Standing.untried
    (standings.get(word) else :untried)
      == if entry.accepts(word) { earlier.after_line(word, attempt, is_too_soon) } else { earlier }
  }

  // A line may have the same spelling twice.
  for word in Set.of(entry.spellings()) {
    standings[word] = (standings.get(word) else :untried).after_line(word, attempt, is_too_soon)
  }
}

// Its answers have just been recorded. A list that has been deleted gets no test.
pub fn Notebook.add_test(edit self, week_id: Int, day: time.Date, answers: List<TestAnswer>) {
  claim @weeks == old @weeks
  claim if @weeks.any(week => week.id == week_id) {
    @tests == old @tests + [MarkedTest { week_id, day, answers, answers_so_far: @attempts.size }]
  } else {
    @tests == old @tests
  }

  if not @weeks.any(week => week.id == week_id) { return }
  @tests.push(MarkedTest { week_id, day, answers, answers_so_far: @attempts.size })
}

pub fn Notebook.learned_in(self, week: Week) -> Int {
  week.entries.count(entry => @line_standing(entry) == :learned)
}

spec fn is_listed(word: Str, weeks: [Week]) -> Bool {
  any week in weeks {
    any entry in week.entries { entry.accepts(word) }
  }
}

pub fn Notebook.listed_words(self) -> Set<Text> {
  claim every word: Text { result.has(word) == is_listed(word, @weeks) }

  Set.of(@weeks.flat_map(week => week.entries.flat_map(entry => entry.spellings())))
}

// These are in lower case, and include any variant that she wrote or was corrected to.
pub fn Notebook.answered_words(self) -> Set<Text> {
  claim every attempt in @attempts {
    result.has(attempt.word.lower_ascii())
      and result.has((attempt.correction else attempt.written).lower_ascii())
  }

  Set.of(@attempts.flat_map(attempt => attempt.words()))
}

// Every word that's on a list or that she has ever answered, in lower case.
pub fn Notebook.familiar_words(self) -> List<Text> {
  claim every attempt in @attempts {
    result.has(attempt.word.lower_ascii())
      and result.has((attempt.correction else attempt.written).lower_ascii())
  }

  claim every week in @weeks {
    every entry in week.entries {
      every spelling in entry.spellings() { result.has(spelling.lower_ascii()) }
    }
  }

  listed = @weeks.flat_map(week => week.entries.flat_map(entry => entry.spellings()))
  @answered_words().keys() + listed.map(word => word.lower_ascii())
}

pub fn Notebook.add_week(edit self, entries: List<Entry>, today: time.Date, name: Str = "") {
  claim @weeks == old @weeks + [Week { id: old @next_id, begun: today, entries, name }]

  @weeks.push(Week { id: @next_id, begun: today, entries, name })
  @next_id += 1
}

// If another tab has changed or deleted the week, this adds a new one, so that no typing is lost.
pub fn Notebook.rewrite_week(edit self, opened: Week, entries: List<Entry>, name: Str) {
  claim any kept in @weeks { kept.entries == entries and kept.name == name }

  // Nothing is replaced but what the parent had in front of them.
  claim every index, other in old @weeks { other == opened or @weeks.get(index) == other }
  claim if (old @weeks).has(opened) { @weeks.size == old @weeks.size }

  if @weeks.find(opened) is some(index) {
    @weeks[index] = Week { ..opened, entries, name }
  } else {
    @add_week(entries, opened.begun, name: name)
  }
}

// If another tab has changed or deleted the week, this too adds a new one. That goes just behind
// the one that she's practicing, since a name mustn't move her to another list.
pub fn Notebook.rename_week(edit self, opened: Week, name: Str) {
  // Only the name of what the parent had in front of them is replaced.
  claim if (old @weeks).find(opened) is some(index) {
    @weeks == (old @weeks)[..index] + [Week { ..opened, name }] + (old @weeks)[index + 1..]
  } else {
    last = max((old @weeks).size - 1, 0)
    @weeks
      == (old @weeks)[..last] + [Week { ..opened, id: old @next_id, name }] + (old @weeks)[last..]
  }

  // She goes on practicing the same list, with the same words.
  claim if (old @weeks).last() is some(before) {
    @weeks.last() is some(after) and after.id == before.id and after.entries == before.entries
  }

  if @weeks.find(opened) is some(index) {
    @weeks[index].name = name
  } else {
    @add_week(opened.entries, opened.begun, name: name)
    if @weeks.size > 1 { @weeks.swap(@weeks.size - 2, @weeks.size - 1) }
  }
}

pub fn Notebook.choose_week(edit self, id: Int) {
  claim is_permutation(@weeks, old @weeks)
  claim if @weeks.any(week => week.id == id) { @weeks.last()?.id == id }

  @weeks.sort_by(week => week.id == id)
}

// Her answers stay, so that a word she has practiced is never offered as new.
pub fn Notebook.remove_week(edit self, id: Int) {
  claim @weeks == (old @weeks).filter(week => week.id != id)
  claim @tests == (old @tests).filter(marked => marked.week_id != id)

  @weeks.retain(week => week.id != id)
  @tests.retain(marked => marked.week_id != id)
}
