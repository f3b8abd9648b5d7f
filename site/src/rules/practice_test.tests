import ./helpers { later, notebook_with }

fn test_of(list: Str) -> PracticeTest {
  notebook = notebook_with(list)
  PracticeTest(notebook.weeks[0], notebook, later(0s), 7)
}

test "the device says the word, its sentence and the word" {
  (list, speech) = each(
    ("their: They lost their ball.", "their. They lost their ball. their."),
    ("gray / grey", "gray. gray."),
  )
  var taken = test_of(list)
  expect taken.sheet() == :choice_of_reader and taken.speech() is none
  taken.choose(:device)
  expect taken.speech() == speech
}

test "a grown-up's script has the lines as they're asked, and can't be opened again" {
  var taken = test_of("a, b, c, d")
  taken.choose(:grown_up)
  expect taken.sheet() == :script(taken.lines)
  taken.close_script()
  taken.choose(:grown_up)
  expect taken.sheet() is :question(_) and taken.speech() is none
}

test "she can leave a blank, and go back to change an answer" {
  var taken = test_of("a, b, c")
  taken.choose(:device)
  for (position, typed) in [(0, "x"), (1, " "), (2, "z"), (0, "y")] {
    taken.turn_to(position)
    taken.write(typed)
  }

  taken.turn_to(each(-1, 3))
  expect taken.sheet() == :question(Question {
    reader: :device,
    position: 0,
    typed: "y",
    blanks: [false, true, false],
  })
}

test "the page is reworded for all of the test's words, but only at its questions" {
  var taken = test_of("zebra, back, next")
  expect taken.wording(:back) == "Back"
  taken.choose(:device)
  taken.turn_to(each(0..3))
  expect [taken.wording(:back), taken.wording(:next), taken.wording(:stop)]
    == ["Previous", "Forward", "Stop"]
}
