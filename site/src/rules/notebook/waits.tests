import ../helpers { later, stars_after }

test "a correction takes a quarter of an hour to wear off" {
  expect stars_after([
    ("kat", :recall, 0s),
    ("cat", :repeat, 1m),
    ("cat", :recall, 959s),
    ("cat", :recall, 16m),
  ]) == [0, 0, 0, 1]
}

test "a correction that's left on the screen overnight still earns nothing" {
  task = each(Task.repeat, Task.recall)
  expect stars_after([("kat", :recall, 0s), ("cat", task, 24h), ("cat", :recall, 24h + 1m)])
    == [0, 0, 0]
}

test "midnight doesn't make a correction wear off" {
  expect stars_after([("kat", :recall, 478m), ("cat", :repeat, 479m), ("cat", :recall, 481m)])
    == [0, 0, 0]
}

test "a clock that was years ahead neither gives a star nor blocks one" {
  expect stars_after([
    ("kat", :recall, 90000h),
    ("cat", :repeat, 90000h),
    ("cat", :recall, 0s),
    ("cat", :recall, 15m),
  ]) == [0, 0, 0, 1]
}

test "a correction on another line wears off a quarter of an hour after its retype" {
  var notebook = Notebook(), stars = List<Int>()
  _ = notebook.answer(Entry { word: "gray", variants: ["grey"] }, "grei", :recall, later(0s))
  entry = each(Entry { word: "grey" }, Entry { word: "grey", variants: ["gray"] })
  for passed in [24h, 24h + 899s, 24h + 15m] {
    _ = notebook.answer(entry, "grey", :recall, later(passed))
    stars.push(notebook.standing("grey").stars())
  }

  expect stars == [0, 0, 1]
}

test "neither another spelling nor another order gets round a line's wait" {
  var notebook = Notebook(), stars = List<Int>()
  line = Entry { word: "gray", variants: ["grey"] }
  _ = notebook.answer(line, each("grai", "grei"), :recall, later(0s))
  entry = each(line, Entry { word: "grey", variants: ["gray"] })
  for passed in [24h, 24h + 899s, 24h + 15m] {
    _ = notebook.answer(entry, each("gray", "grey"), :recall, later(passed))
    stars.push(notebook.line_standing(entry).stars())
  }

  expect stars == [0, 0, 1]
}
