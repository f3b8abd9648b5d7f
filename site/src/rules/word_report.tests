import ./helpers { later, notebook_with, spell }

test "a blank is a miss, but blames no pattern and marks no letter" {
  // In the last two, a pattern's letters are the whole word.
  word = each("hopping", "tion", "ay")
  var notebook = notebook_with(word)
  spell(edit notebook, word, each("", "  "))
  expect notebook.attempts.map(it => (it.is_right(), it.missed_patterns.size)) == [(false, 0)]
  report = report_on(Entry { word }, notebook.attempts)
  expect report.right == 0 and report.misspellings == ["(blank)"]
  expect report.spots.map(spot => spot.misses) == List.filled(word.size, 0)
}

test "a blank is corrected to its line's first spelling, and leaves the marks on a variant" {
  var notebook = notebook_with("colour / color")
  line = notebook.weeks[0].entries[0]
  _ = notebook.answer(line, "collor", :recall, later(0s))
  expect notebook.answer(line, "", :recall, later(1h)).correction == "colour"
  report = report_on(line, notebook.attempts)
  expect report.spelling == "color" and report.spots.sum(spot => spot.misses) == 1
}
