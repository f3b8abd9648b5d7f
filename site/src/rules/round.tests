import ./bank { shown_examples }
import ./helpers { later, notebook_with, spell }

// Plays a whole round, and gives the words that it asked for. She spells each word right, unless
// `mistakes` has another spelling for it.
fn play(edit notebook: Notebook, mistakes: [(Str, Str)] = [], passed: Duration = 0s) -> List<Text> {
  var round = Round(notebook.weeks[0].entries, notebook, later(passed))
  while round.cards.get(round.results.size) is some(card) {
    entry = card.entry()
    typed = mistakes.first_where(mistake => mistake.0 == entry.word).map(mistake => Text(mistake.1))
      else entry.word
    attempt =
      notebook.answer(entry, typed, card.task(), later(passed), is_returning: card.is_returning())
    round.follow_up(attempt, notebook)
  }

  round.results.map(attempt => attempt.word)
}

test "a miss brings in two related words, and then comes back itself" {
  var notebook = notebook_with("hopping, cat, dog")
  expect play(edit notebook, [("hopping", "hoping")])
    == ["hopping", "cat", "clapping", "dog", "grabbed", "hopping"]
}

test "a word that's right is checked with one new word, and a second if she misses that" {
  var notebook = notebook_with("train")
  expect play(edit notebook) == ["train", "snail"]
  expect play(edit notebook, [("tail", "tayl")]) == ["train", "tail", "clay"]
}

test "an exception brings in no words, whether it's right or wrong" {
  var notebook = notebook_with("weird, fixing")
  expect play(edit notebook, [("weird", "wierd")]) == ["weird", "fixing", "weird"]
}

test "a pattern that she knows isn't checked again" {
  var notebook = notebook_with("train")
  for _ in 0..3 { expect play(edit notebook).size == 2 }
  expect play(edit notebook) == ["train"]
}

test "spot checks stop at three, but a pattern that troubled her is checked anyway" {
  var notebook = notebook_with("train, beat, moat, joint, lodge")
  spell(edit notebook, "lodge", "loge")
  expect play(edit notebook)[5..] == ["snail", "leaf", "cloak", "fridge"]
}

test "a long list is taken ten at a time, and learned words wait for the rest" {
  var notebook = notebook_with("a, b, c, d, e, f, g, h, i, j, k, l")
  expect play(edit notebook).join("") == "abcdefghij"
  expect play(edit notebook).join("") == "kl"
  expect play(edit notebook, passed: 24h).join("") == "abcdefghij"
  expect play(edit notebook, passed: 48h).join("") == "kl"
  expect play(edit notebook, passed: 48h).join("") == "abcdefghij"
}

test "a variant that she has answered isn't new, even once its list has gone" {
  var notebook = notebook_with("slug / Snail")
  expect play(edit notebook, [("slug", each("Snail", "Snale"))])[0] == "slug"
  notebook.remove_week(1)
  notebook.add_week([Entry { word: "train" }], later(0s).day)
  expect not play(edit notebook).has("snail")
}

test "a word that's part of one on her list isn't new" {
  var notebook = notebook_with("o'clock")
  expect play(edit notebook) == ["o'clock", "stick"]
}

test "over a month of mistakes, no new word is one that she has met or been shown" {
  var notebook = notebook_with("badges, wedge, snail, clapped")
  mistakes = [("wedge", "wege"), ("snail", "snale"), ("clapped", "claped")]
  for day in 0..30 { _ = play(edit notebook, mistakes, 24h * day) }

  var met = Set.of(notebook.listed_spellings())
  for attempt in notebook.attempts {
    :bank_word(pattern) = attempt.task else continue
    expect met.has(attempt.word) == attempt.is_returning
    expect not shown_examples(pattern).any(example => example.word == attempt.word)
    _ = met.add(attempt.word)
  }

  // Those are her four, and all that the bank has left of dge, ai or ay, and doubling.
  expect met.size == 4 + 11 + 17 + 27
}
