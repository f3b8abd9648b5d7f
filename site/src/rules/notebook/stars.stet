// The stars of each spelling, and of each line of a list.
part of notebook

pub fn Notebook.standing(self, word: Str) -> Standing { @standings.get(word) else :untried }

// A line has a star for each day on which one of its spellings won one. With none, it's untried.
pub fn Notebook.line_standing(self, entry: Entry) -> Standing {
  // None of these depends on the order of the spellings.
  claim (result == :untried) == every word in entry.spellings() { @standing(word).stars() == 0 }
  claim (result == :learned) == any word in entry.spellings() {
    @standing(word) == :learned or any other in entry.spellings() {
      @standing(word) is :one_star(day) and @standing(other) is :one_star(second) and day != second
    }
  }

  claim result is :untried | :learned
    or (result is :one_star(_) and any word in entry.spellings() { @standing(word) == result })

  starred = entry.spellings().filter(word => @standing(word).stars() > 0)
  first = @standing(starred.first() else return :untried)
  if starred.all(word => @standing(word) == first) { first } else { :learned }
}

pub fn Notebook.learned_in(self, week: Week) -> Int {
  week.entries.count(entry => @line_standing(entry) == :learned)
}

fn update_spellings(
  edit standings: Map<Text, Standing>,
  entry: Entry,
  attempt: Attempt,
  is_too_soon: Bool,
) {
  claim every word: Text {
    earlier = (old standings).get(word) else Standing.untried
    (standings.get(word) else :untried)
      == if entry.accepts(word) { earlier.after_line(word, attempt, is_too_soon) } else { earlier }
  }

  // A line may have the same spelling twice.
  for word in Set.of(entry.spellings()) {
    standings[word] = (standings.get(word) else :untried).after_line(word, attempt, is_too_soon)
  }
}

// What one answer to a line may do to her stars.
spec fn follows_star_rules(
  before: Notebook,
  after: Notebook,
  entry: Entry,
  attempt: Attempt,
  may_win_star: Bool,
) -> Bool {
  is_unaided = attempt.is_right() and attempt.task != :repeat
  is_free_to_win = may_win_star and before.is_wait_over(entry, attempt.when.at)

  stay_earned = every word: Text {
    if before.are_stars_earned(word) { after.are_stars_earned(word) }
  }

  others_stay = every word: Text {
    entry.accepts(word) or after.standing(word) == before.standing(word)
  }

  // A miss or a retype leaves none of the line's spellings a star.
  are_lost = if not is_unaided {
    every word in entry.spellings() { after.standing(word).stars() == 0 }
  }

  // A right answer costs her no star, unless she was putting a miss right.
  are_kept = every word: Text {
    if is_unaided and before.standing(word) != :corrected {
      after.standing(word).stars() >= before.standing(word).stars()
    }
  }

  // No star is won right after a correction, whichever list or line she saw that on.
  are_won_fairly = every word: Text {
    if after.standing(word).stars() > before.standing(word).stars() {
      word == attempt.written and attempt.is_right() and attempt.task == :recall and is_free_to_win
    }
  }

  // At any other time, the spelling that she wrote gets its due.
  are_given = if is_unaided and is_free_to_win {
    after.standing(attempt.written) == before.standing(attempt.written).after(attempt)
  }

  stay_earned and others_stay and are_lost and are_kept and are_won_fairly and are_given
}

spec fn is_from_memory(attempt: Attempt, word: Str) -> Bool {
  attempt.written == word and attempt.task == :recall and attempt.is_right()
}

// Each of a word's stars stands for a different day on which she spelled it from memory. This isn't
// a claim on the type, since a notebook that was saved with other stars still has to open.
spec fn Notebook.are_stars_earned(self, word: Str) -> Bool {
  match @standing(word) {
    :one_star(day) => any attempt in @attempts {
      is_from_memory(attempt, word) and attempt.when.day == day
    }
    :learned => any first in @attempts {
      is_from_memory(first, word) and any second in @attempts {
        is_from_memory(second, word) and second.when.day != first.when.day
      }
    }
    else => @standing(word).stars() == 0
  }
}

// So each star beside a line stands for a different day on which she wrote a spelling that it
// accepts.
pub proof fn line_stars_are_earned(notebook: Notebook, entry: Entry) {
  require every word in entry.spellings() { notebook.are_stars_earned(word) }
  claim if notebook.line_standing(entry).stars() > 0 {
    any first in notebook.attempts {
      entry.accepts(first.written)
        and is_from_memory(first, first.written)
        and if notebook.line_standing(entry) == :learned {
          any second in notebook.attempts {
            entry.accepts(second.written)
              and is_from_memory(second, second.written)
              and second.when.day != first.when.day
          }
        }
    }
  }
}
