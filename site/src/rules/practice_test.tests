import ./helpers { add_list, later, notebook_with, results_of, spell, write_test }

fn test_of(list: Str) -> PracticeTest {
  notebook = notebook_with(list)
  PracticeTest(notebook.weeks[0], notebook, later(0s), 7)
}

test "the device says the word, its sentence and the word" {
  (list, speech) = each(
    ("their: They lost their ball.", "their. They lost their ball. their."),
    ("gray / grey", "gray. gray."),
  )
  var taken = test_of(list)
  expect taken.sheet() == :choice_of_reader and taken.speech() is none
  taken.choose(:device)
  expect taken.speech() == speech
}

test "a grown-up's script has the lines as they're asked, and can't be opened again" {
  var taken = test_of("a, b, c, d")
  taken.choose(:grown_up)
  expect taken.sheet() == :script(taken.lines)
  taken.close_script()
  taken.choose(:grown_up)
  expect taken.sheet() is :question(_) and taken.speech() is none
}

test "she can leave a blank, and go back to change an answer" {
  var taken = test_of("a, b, c")
  taken.choose(:device)
  for (position, typed) in [(0, "x"), (1, " "), (2, "z"), (0, "y")] {
    taken.turn_to(position)
    taken.write(typed)
  }

  taken.turn_to(each(-1, 3))
  expect taken.sheet() == :question(Question {
    reader: :device,
    position: 0,
    typed: "y",
    blanks: [false, true, false],
  })
}

test "the page is reworded for all of the test's words, but only at its questions" {
  var taken = test_of("zebra, back, next")
  expect taken.wording(:back) == "Back"
  taken.choose(:device)
  taken.turn_to(each(0..3))
  expect [taken.wording(:back), taken.wording(:next), taken.wording(:stop_test)]
    == ["Previous", "Forward", "Stop"]
}

test "handing in records every answer, as spelled from memory, and only once" {
  var notebook = notebook_with("zebra, lion, hen")
  var taken =
    write_test(notebook, later(0s), line => line.word.replace("i", "y").replace("hen", ""))
  for _ in 0..2 { taken.hand_in(edit notebook, later(5m)) }
  expect notebook.attempts.map(it => "{it.word}={it.written}").sorted()
    == ["hen=", "lion=lyon", "zebra=zebra"]
  expect notebook.attempts.all(it => it.task == :recall and it.when == later(5m))
  expect ["zebra", "lion", "hen"].map(word => notebook.standing(word))
    == [:one_star(later(0s).day), :corrected, :corrected]
  expect notebook.tests.size == 1
  expect notebook.tests[0].answers.map(answer => answer.attempt) == notebook.attempts
}

test "a line is just corrected if it was still waiting when the test began" {
  var notebook = notebook_with("zebra")
  spell(edit notebook, "zebra", "x")
  spell(edit notebook, "zebra", "zebra", task: :repeat)
  (began, is_just_corrected) = each((15m - 1ms, true), (15m, false))
  taken = write_test(notebook, later(began), line => line.word)
  results = results_of(taken, edit notebook, later(1h))
  expect results.answers[0].is_just_corrected == is_just_corrected
  expect notebook.standing("zebra").stars() == if is_just_corrected { 0 } else { 1 }
}

test "or if another tab started a wait during the test, even one that's over" {
  var notebook = notebook_with("zebra")
  taken = write_test(notebook, later(0s), line => line.word)
  if each(false, true) { spell(edit notebook, "zebra", "x", passed: 1m) }
  spell(edit notebook, "zebra", "zebra", task: :repeat, passed: 2m)
  if each(false, true) { spell(edit notebook, "zebra", "zebra", passed: 30m) }
  stars = notebook.standing("zebra").stars()
  expect results_of(taken, edit notebook, later(1h)).answers[0].is_just_corrected
  expect notebook.standing("zebra").stars() == stars
}

test "a test that's handed in on a later day wins no star, though a miss still costs them" {
  var notebook = notebook_with("because, zebra, lion")
  for word in ["because", "lion"] { spell(edit notebook, word, word) }
  taken = write_test(notebook, later(7h + 55m), line => line.word.replace("i", "y"))
  expect results_of(taken, edit notebook, later(8h + 5m)).is_late
  expect ["because", "zebra", "lion"].map(word => notebook.standing(word))
    == [:one_star(later(0s).day), :untried, :corrected]
}

test "a test keeps its lines, and its answers count though its list has gone" {
  var notebook = notebook_with("gray / grey")
  taken = write_test(notebook, later(0s), _ => "grey")
  notebook.rewrite_week(copy notebook.weeks[0], [Entry { word: "gray" }], "")
  is_deleted = each(false, true)
  if is_deleted { notebook.remove_week(1) }
  _ = results_of(taken, edit notebook, later(0s))
  expect notebook.standing("grey").stars() == 1 and notebook.tests.is_empty() == is_deleted
}

test "deleting a list takes away its own tests, and no star" {
  var notebook = notebook_with("zebra")
  _ = results_of(write_test(notebook, later(0s), line => line.word), edit notebook, later(0s))
  add_list(edit notebook, "lion")
  _ = results_of(write_test(notebook, later(0s), line => line.word), edit notebook, later(0s))
  notebook.remove_week(1)
  expect notebook.tests.map(it => it.week_id) == [2] and notebook.standing("zebra").stars() == 1
}
