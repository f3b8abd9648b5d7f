import ./helpers { later, notebook_with, spell, spell_returning }

// Spells "cat" in each of these ways in turn, and gives its stars after each.
fn stars_after(answers: [(Str, Task, Duration)]) -> List<Int> {
  var notebook = notebook_with("cat"), stars = List<Int>()
  for (typed, task, passed) in answers {
    spell(edit notebook, "cat", typed, task, passed)
    stars.push(notebook.standing("cat").stars())
  }

  stars
}

test "a word is learned when it's right on two days, until it's missed" {
  expect stars_after([
    ("cat", :recall, 0s),
    ("cat", :recall, 2h),
    ("cat", :recall, 16h),
    ("kat", :recall, 17h),
  ]) == [1, 1, 2, 0]
}

test "a correction takes a quarter of an hour to wear off" {
  expect stars_after([
    ("kat", :recall, 0s),
    ("cat", :retype, 1m),
    ("cat", :recall, 959s),
    ("cat", :recall, 16m),
  ]) == [0, 0, 0, 1]
}

test "a correction that's left on the screen overnight still earns nothing" {
  task = each(Task.retype, Task.recall)
  expect stars_after([("kat", :recall, 0s), ("cat", task, 24h), ("cat", :recall, 24h + 1m)])
    == [0, 0, 0]
}

test "midnight doesn't make a correction wear off" {
  expect stars_after([("kat", :recall, 478m), ("cat", :retype, 479m), ("cat", :recall, 481m)])
    == [0, 0, 0]
}

test "a clock that was years ahead neither gives a star nor blocks one" {
  expect stars_after([
    ("kat", :recall, 90000h),
    ("cat", :retype, 90000h),
    ("cat", :recall, 0s),
    ("cat", :recall, 15m),
  ]) == [0, 0, 0, 1]
}

test "a correction on another line wears off a quarter of an hour after its retype" {
  var notebook = Notebook(), stars = List<Int>()
  _ = notebook.answer(Entry { word: "gray", variants: ["grey"] }, "grei", :recall, later(0s))
  entry = each(Entry { word: "grey" }, Entry { word: "grey", variants: ["gray"] })
  for passed in [24h, 24h + 899s, 24h + 15m] {
    _ = notebook.answer(entry, "grey", :recall, later(passed))
    stars.push(notebook.standing("grey").stars())
  }

  expect stars == [0, 0, 1]
}

test "neither another spelling nor another order gets round a line's wait" {
  var notebook = Notebook(), stars = List<Int>()
  line = Entry { word: "gray", variants: ["grey"] }
  _ = notebook.answer(line, each("grai", "grei"), :recall, later(0s))
  entry = each(line, Entry { word: "grey", variants: ["gray"] })
  for passed in [24h, 24h + 899s, 24h + 15m] {
    _ = notebook.answer(entry, each("gray", "grey"), :recall, later(passed))
    stars.push(notebook.line_standing(entry).stars())
  }

  expect stars == [0, 0, 1]
}

test "a variant that she never wrote or was shown can still count as a new word" {
  var notebook = Notebook()
  _ = notebook.answer(Entry { word: "slug", variants: ["snail"] }, "slag", :recall, later(0s))
  spell(edit notebook, "snail", "snail", :new_word(:ai_ay))
  expect notebook.attempts[1].task == :new_word(:ai_ay)
}

test "a miss is corrected toward the spelling that she was nearest to" {
  var notebook = Notebook()
  entry = Entry { word: "color", variants: ["colour"] }
  expect notebook.answer(entry, "collour", :recall, later(0s)).correction == "colour"
  expect notebook.answer(entry, "collor", :recall, later(0s)).correction == "color"
  expect notebook.answer(entry, " colour ", :recall, later(0s)).is_right()
}

test "a word from the bank is new only the first time" {
  var notebook = Notebook()
  spell(edit notebook, "snail", each("snale", "snail"), :new_word(:ai_ay))
  spell(edit notebook, "snail", "snail", :new_word(:ai_ay))
  expect notebook.attempts.map(attempt => attempt.task) == [:new_word(:ai_ay), :retype]
}

test "nor is it new if another tab has had it as a variant, or with a capital" {
  var notebook = Notebook()
  entry = each(Entry { word: "slug", variants: ["snail"] }, Entry { word: "Snail" })
  _ = notebook.answer(entry, "snail", :recall, later(0s))
  spell(edit notebook, "snail", "snail", :new_word(:ai_ay), each(0s, 24h * 28))
  expect notebook.attempts[1].task == :retype
}

test "a word that comes back counts only once in 28 days" {
  var notebook = Notebook()
  spell(edit notebook, "match", "match", :new_word(:tch))
  for day in [28, 28, 55, 83] {
    spell_returning(edit notebook, "match", "match", later(24h * day))
  }

  expect notebook.attempts.map(it => it.task != :retype) == [true, true, false, false, true]
  expect json.try_decode<Notebook>(json.encode(notebook)) == notebook
}

test "weeks are chosen, rewritten and removed, and her answers outlast them" {
  var notebook = notebook_with("cat")
  spell(edit notebook, "cat", "cat")
  notebook.add_week([Entry { word: "Gray", variants: ["grey"] }], later(168h).day)
  notebook.choose_week(1)
  expect notebook.weeks.map(week => week.id) == [2, 1]

  opened = notebook.weeks[1]
  notebook.rewrite_week(opened, [Entry { word: "hen" }], "")
  expect notebook.familiar_words() == ["cat", "gray", "grey", "hen"]
  notebook.remove_week(1)
  expect notebook.familiar_words() == ["cat", "gray", "grey"]
  notebook.rewrite_week(opened, [Entry { word: "hen" }], "")
  expect notebook.weeks.map(week => week.id) == [2, 3]
  expect json.try_decode<Notebook>(json.encode(notebook)) == notebook
}
