// All that's saved: the weekly lists, every answer, and where each word stands.
import json { Json }
import time
import ./attempt { Attempt, Task, When, mark }
import ./entry { Entry, tidy }
import ./standing { Standing, settling_time }

pub data Week { key id: Int, begun: time.Date, entries: List<Entry> }
pub Week is Json

pub type Notebook {
  pub readonly weeks: List<Week> = [],  // The last is the one that she's practicing.
  pub readonly attempts: List<Attempt> = [],
  standings: Map<Text, Standing> = Map(),  // This has every word that she has answered.
  next_id: Int = 1,
}
  // Whatever is done to her lists, by these methods or a later one, her answers and stars stay.
  claim every method except [answer] {
    @attempts == old @attempts and identical(@standings, old @standings)
  }

pub Notebook is Json

pub fn Notebook.new() -> Notebook {
  claim every word: Text { result.are_stars_earned(word) }
  claim result.are_new_words_new()

  Notebook {}
}

pub fn Notebook.standing(self, word: Str) -> Standing { @standings.get(word) else :untried }

pub spec fn Notebook.has_answered(self, word: Str) -> Bool { @standings.has(word) }

spec fn is_from_memory(attempt: Attempt, word: Str) -> Bool {
  attempt.written == word and attempt.task == :recall and attempt.is_right()
}

// Each of a word's stars stands for a different day on which she spelled it from memory. This isn't
// a claim on the type, since a notebook that was saved with other stars still has to open.
spec fn Notebook.are_stars_earned(self, word: Str) -> Bool {
  match @standing(word) {
    :one_star(day) => any attempt in @attempts {
      is_from_memory(attempt, word) and attempt.when.day == day
    }
    :learned => any first in @attempts {
      is_from_memory(first, word) and any second in @attempts {
        is_from_memory(second, word) and second.when.day != first.when.day
      }
    }
    else => @standing(word).stars() == 0
  }
}

// An answer is on record as a new word only if it's the first to that word, so the three that make
// a pattern known are three different words.
spec fn Notebook.are_new_words_new(self) -> Bool {
  every index, attempt in @attempts {
    @has_answered(attempt.word)
      and if attempt.task is :new_word(_) {
        every earlier in 0..index { @attempts[earlier].word != attempt.word }
      }
  }
}

// She put each miss of the word right, and did so at least 15 minutes ago.
spec fn have_corrections_worn_off(attempts: [Attempt], entry: Entry, now: Moment) -> Bool {
  every index, miss in attempts {
    if miss.is_answer_to(entry) and not miss.is_right() {
      any later, retype in attempts {
        later > index
          and retype.is_answer_to(entry)
          and retype.is_right()
          and now - retype.when.at >= 15m
      }
    }
  }
}

// A standing goes by a line's first spelling, so it knows nothing of a miss on another line.
fn has_fresh_correction(attempts: [Attempt], entry: Entry, now: Moment) -> Bool {
  claim result == not have_corrections_worn_off(attempts, entry, now)

  miss =
    attempts.find_last_where(it => it.is_answer_to(entry) and not it.is_right()) else return false
  not attempts[miss + 1..].any(it => it.is_answer_to(entry) and now - it.when.at >= settling_time)
}

// This is the only way to record an answer, or to change a word's standing.
pub fn Notebook.answer(edit self, entry: Entry, typed: Str, task: Task, when: When) -> Attempt {
  spec earlier = old @standing(entry.word)
  claim result.is_right() == (tidy(typed) == entry.word or entry.variants.has(tidy(typed)))
  claim @attempts == old @attempts + [result]
  claim result.word == entry.word and result.when == when
  claim every word: Text {
    if (old self).are_stars_earned(word) { @are_stars_earned(word) }
  }

  claim if (old self).are_new_words_new() { @are_new_words_new() }
  claim @standing(entry.word) == earlier.after(Attempt { ..result, task })
    or (@standing(entry.word) == earlier
      and earlier.after(Attempt { ..result, task }).stars() > earlier.stars()
      and not have_corrections_worn_off(old @attempts, entry, when.at))
  claim if task == :retype or earlier == :corrected { @standing(entry.word).stars() == 0 }
  claim if earlier is :retyped(at) and when.at - at < 15m { @standing(entry.word).stars() == 0 }
  claim result.task
    == if task is :new_word(_) and old @standings.has(entry.word) { :retype } else { task }
  claim @standings.has(entry.word)
  claim every word: Text {
    word == entry.word or @standing(word) == (old self).standing(word)
  }

  claim @weeks == old @weeks

  // No star is won right after a correction, whichever list or line she saw that on.
  claim if @standing(entry.word).stars() > earlier.stars() {
    have_corrections_worn_off(old @attempts, entry, when.at)
  }

  // A right answer costs her no star and starts no wait, unless she was putting a miss right.
  claim if result.is_right() and task != :retype and earlier != :corrected {
    @standing(entry.word).stars() >= earlier.stars()
      and if @standing(entry.word) is :retyped(since) { earlier is :retyped(at) and since <= at }
  }

  is_stale = task is :new_word(_) and @standings.has(entry.word)
  var attempt = mark(entry, typed, task, when)
  standing = @standing(entry.word)
  next = standing.after(attempt)
  is_too_soon = next.stars() > standing.stars() and has_fresh_correction(@attempts, entry, when.at)
  @standings[entry.word] = if is_too_soon { standing } else { next }

  // A word is new only once, though two tabs may both have asked for it. The later answer goes on
  // record as a retype, which neither its pattern nor the report counts.
  if is_stale { attempt.task = :retype }
  @attempts.push(attempt)
  attempt
}

pub fn Notebook.learned_in(self, week: Week) -> Int {
  week.entries.count(entry => @standing(entry.word) == :learned)
}

spec fn is_listed(word: Str, weeks: [Week]) -> Bool {
  any week in weeks {
    any entry in week.entries { entry.word == word }
  }
}

pub fn Notebook.listed_words(self) -> Set<Text> {
  claim every word: Text { result.has(word) == is_listed(word, @weeks) }

  Set.of(@weeks.flat_map(week => week.entries.map(entry => entry.word)))
}

// These are in lower case, and include any variant that she wrote or was corrected to.
pub fn Notebook.answered_words(self) -> Set<Text> {
  claim every attempt in @attempts {
    result.has(attempt.word.lower_ascii())
      and result.has((attempt.correction else attempt.written).lower_ascii())
  }

  var words = Set<Text>()
  for attempt in @attempts {
    _ = words.add(attempt.word.lower_ascii())
    _ = words.add((attempt.correction else attempt.written).lower_ascii())
  }

  words
}

// Every word that's on a list or that she has ever answered, in lower case.
pub fn Notebook.familiar_words(self) -> List<Text> {
  claim every attempt in @attempts {
    result.has(attempt.word.lower_ascii())
      and result.has((attempt.correction else attempt.written).lower_ascii())
  }

  claim every week in @weeks {
    every entry in week.entries {
      every spelling in entry.spellings() { result.has(spelling.lower_ascii()) }
    }
  }

  listed = @weeks.flat_map(week => week.entries.flat_map(entry => entry.spellings()))
  @answered_words().keys() + listed.map(word => word.lower_ascii())
}

pub fn Notebook.add_week(edit self, entries: List<Entry>, today: time.Date) {
  claim @weeks == old @weeks + [Week { id: old @next_id, begun: today, entries }]

  @weeks.push(Week { id: @next_id, begun: today, entries })
  @next_id += 1
}

// If another tab has changed or deleted the week, this adds a new one, so that no typing is lost.
pub fn Notebook.rewrite_week(edit self, opened: Week, entries: List<Entry>) {
  claim any kept in @weeks { kept.entries == entries }

  // Nothing is replaced but what the parent had in front of them.
  claim every index, other in old @weeks { other == opened or @weeks.get(index) == other }
  claim if (old @weeks).has(opened) { @weeks.size == old @weeks.size }

  if @weeks.find(opened) is some(index) {
    @weeks[index].entries = entries
  } else {
    @add_week(entries, opened.begun)
  }
}

pub fn Notebook.choose_week(edit self, id: Int) {
  claim is_permutation(@weeks, old @weeks)
  claim if @weeks.any(week => week.id == id) { @weeks.last()?.id == id }

  @weeks.sort_by(week => week.id == id)
}

// Her answers stay, so that a word she has practiced is never offered as new.
pub fn Notebook.remove_week(edit self, id: Int) {
  claim @weeks == (old @weeks).filter(week => week.id != id)

  @weeks.retain(week => week.id != id)
}
