import ./helpers { after_missing_tch, later, notebook_with, results_of, write_test }

test "each answer is recorded as what its card was asking" {
  var notebook = notebook_with("hopping: Keep hopping!")
  now = later(0s)
  var session = Session(notebook.weeks[0], notebook, now)
  session.cover()
  expect session.face() == :covered("Keep _____!")
  session.check(edit notebook, "hoping", now)
  session.cover()
  expect session.face() == :covered_correction("Keep _____!")
  session.check(edit notebook, "hopping", now)
  session.next(notebook)
  expect session.face() == :cue(:sum("clap", "ing"))
  session.check(edit notebook, "clapping", now)
  expect notebook.attempts.map(attempt => attempt.task) == [:recall, :repeat, :bank_word(:doubling)]
}

// She takes a test, and gets each card right in putting it right. Gives the words on the cards.
fn put_right(edit notebook: Notebook, now: When, typed: fn(Entry) -> Text) -> List<Text> {
  results = results_of(write_test(notebook, now, typed), edit notebook, now)
  var session = Session.putting_right(results.misses(), "", notebook), words = List<Text>()
  while session.card() is some(card) {
    words.push(card.entry().word)
    session.cover()
    session.check(edit notebook, card.entry().word, now)
    session.next(notebook)
  }

  words
}

test "putting a test right is a retype of each miss, however many, and leaves its score" {
  var notebook = notebook_with("a, b, c, d, e, f, g, h, i, j, k, l, m")
  words = put_right(edit notebook, later(0s), line => if line.word == "m" { "m" } else { "x" })
  expect words.sorted().join("") == "abcdefghijkl"
  expect notebook.attempts[13..].map(it => it.task) == List.filled(12, Task.repeat)
  expect notebook.tests[0].answers.map(it => it.attempt) == notebook.attempts[..13]
}

test "it brings two bank words for a pattern, the first after one other card" {
  var notebook = notebook_with("hopping, shopping")
  words = put_right(edit notebook, later(0s), line => line.word.replace("pp", "p"))
  expect words[..2].sorted() == ["hopping", "shopping"] and words[2..] == ["clapping", "grabbed"]
}

test "those are words from a while ago if the pattern has no fresh one, but not too soon" {
  var notebook = after_missing_tch()
  (days, expected) = each((27, 0), (28, 2))
  words = put_right(edit notebook, later(24h * days), line => line.word.replace("tch", "ch"))
  expect words.size == 2 + expected
  expect notebook.attempts.count(it => it.is_returning) == expected
}
