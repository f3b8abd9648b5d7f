import time
import ./attempt { Task, When }
import ./entry { Entry }
import ./list_text { read_list }
import ./notebook { Notebook }

// This long after four o'clock on a Monday afternoon.
pub fn later(passed: Duration) -> When {
  at = (time.parse("2027-01-04T16:00:00Z") else panic("it's a time")) + passed
  When { at, day: time.date(at) }
}

pub fn notebook_with(list: Str) -> Notebook {
  var notebook = Notebook()
  notebook.add_week(read_list(list).entries, later(0s).day)
  notebook
}

pub fn spell(
  edit notebook: Notebook,
  word: Str,
  typed: Str,
  task: Task = :recall,
  passed: Duration = 0s,
) {
  _ = notebook.answer(Entry { word }, typed, task, later(passed))
}
