// Whether she's ready for the school's test.
import ./entry { Entry }
import ./marked_test { MarkedTest }
import ./notebook { Notebook, Week }

pub fn latest_test(notebook: Notebook, week: Week) -> MarkedTest? {
  notebook.tests.last_where(marked => marked.week_id == week.id)
}

pub fn is_ready(notebook: Notebook, week: Week) -> Bool {
  claim result
    == (notebook.tests.last_where(it => it.week_id == week.id) is some(marked)
      and every line in week.entries {
        (any answer in marked.answers {
          line.accepts(answer.attempt.written)
            and answer.attempt.is_right()
            and not answer.is_just_corrected
        })
          and every index, later in notebook.attempts {
            if index >= marked.answers_so_far and later.is_answer_to(line) { later.is_right() }
          }
      })

  marked = latest_test(notebook, week) else return false
  week.entries.all(
    line => was_spelled(line, marked) and not is_missed_since(line, marked, notebook)
  )
}

fn after_renaming(take notebook: Notebook, opened: Week, name: Str) -> Notebook? {
  notebook.rename_week(opened, name)
  notebook
}

// Whichever list is renamed, and whatever another tab has done to it, she's as ready as she was.
pub proof fn renaming_keeps_readiness(
  notebook: Notebook,
  opened: Week,
  name: Str,
  renamed: Notebook,
) {
  require after_renaming(notebook, opened, name) == some(renamed)
  claim if notebook.weeks.last() is some(before) {
    renamed.weeks.last() is some(after) and is_ready(renamed, after) == is_ready(notebook, before)
  }
}

fn was_spelled(line: Entry, marked: MarkedTest) -> Bool {
  marked.answers.any(it => {
    it.attempt.is_right() and not it.is_just_corrected and line.accepts(it.attempt.written)
  })
}

fn is_missed_since(line: Entry, marked: MarkedTest, notebook: Notebook) -> Bool {
  notebook.attempts[marked.answers_so_far..].any(it => it.is_answer_to(line) and not it.is_right())
}
