import ./helpers { add_list, later, notebook_with, spell }

fn earlier_words(notebook: Notebook) -> Text {
  week = notebook.weeks[notebook.weeks.size - 1]
  earlier_lines(week, notebook).map(line => line.spellings().join("/")).join(" ")
}

fn miss(edit notebook: Notebook, words: Str, passed: Duration = 0s) {
  for word in words.words() { spell(edit notebook, word, "x", passed: passed) }
}

test "three lines come in every order" {
  entries = notebook_with("a, b, c").weeks[0].entries
  orders = List.filled_by(60, seed => shuffled(entries, seed).map(line => line.word).join(""))
  expect Set.of(orders).keys().sorted() == ["abc", "acb", "bac", "bca", "cab", "cba"]
}

test "the five that she answered longest ago come back, and a retype is an answer" {
  var notebook = notebook_with("a, b, c, d, e, f, g")
  for index, word in ["g", "f", "e", "d", "c", "b", "a"] { miss(edit notebook, word, 1m * index) }
  spell(edit notebook, "f", "f", task: :repeat, passed: 1h)
  expect earlier_words(notebook) == ""
  add_list(edit notebook, "d")
  expect earlier_words(notebook) == "g e c b a"
}

test "a line comes back only if it has a miss in the report, and isn't learned" {
  var notebook = notebook_with("untried, right, retyped, starred, learned")
  spell(edit notebook, "right", "right")
  spell(edit notebook, "retyped", "x", task: :repeat)
  miss(edit notebook, "starred learned")
  for day in 0..3 {
    spell(edit notebook, "learned", "learned", passed: 24h * day)
  }

  for day in 0..2 {
    spell(edit notebook, "starred", "starred", passed: 24h * day)
  }

  add_list(edit notebook, "zebra")
  expect earlier_words(notebook) == "starred"
  notebook.remove_week(1)
  expect earlier_words(notebook) == ""
}

test "a tie goes to the newer list, whichever was practiced last" {
  var notebook = notebook_with("a, b")
  for list in ["c, d", "zebra"] { add_list(edit notebook, list) }
  miss(edit notebook, "b a d c")
  if each(false, true) {
    for id in [1, 3] { notebook.choose_week(id) }
  }

  expect earlier_words(notebook) == "c d a b"
}

test "a line that shares a spelling with one in the test is skipped, and takes no place" {
  var notebook = notebook_with("gray / grey, color, a, b, c, d, e")
  for list in ["colour / color", "grey"] { add_list(edit notebook, list) }
  miss(edit notebook, "gray color")
  miss(edit notebook, "a b c d e", 1h)
  expect earlier_words(notebook) == "colour/color a b c d"
}
