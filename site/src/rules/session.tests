import ./helpers { later, notebook_with }

test "each answer is recorded as what its card was asking" {
  var notebook = notebook_with("hopping: Keep hopping!")
  now = later(0s)
  var session = Session(notebook.weeks[0].entries, notebook, now)
  session.cover()
  expect session.face() == :covered("Keep _____!")
  session.check(edit notebook, "hoping", now)
  session.cover()
  expect session.face() == :covered_correction("Keep _____!")
  session.check(edit notebook, "hopping", now)
  session.next(notebook)
  expect session.face() == :cue(:sum("clap", "ing"))
  session.check(edit notebook, "clapping", now)
  expect notebook.attempts.map(attempt => attempt.task) == [:recall, :retype, :new_word(:doubling)]
}
