import ./helpers { later, notebook_with, spell, spell_returning }

fn verdict(notebook: Notebook) -> Verdict { evidence_for(notebook, :doubling).verdict }

fn try_new(edit notebook: Notebook, word: Str, typed: Str) -> Verdict {
  spell(edit notebook, word, typed, :bank_word(:doubling))
  verdict(notebook)
}

test "three new words in a row show that she knows a pattern, until she misses it again" {
  var notebook = notebook_with("hopping")
  spell(edit notebook, "hopping", "hoping")
  expect verdict(notebook) == :tricky
  expect try_new(edit notebook, "clapping", "clapping") == :growing
  expect try_new(edit notebook, "digging", "diging") == :tricky
  expect try_new(edit notebook, "grabbed", "grabbed") == :growing
  expect try_new(edit notebook, "hottest", "hottest") == :growing
  expect try_new(edit notebook, "muddy", "muddy") == :known
  expect evidence_for(notebook, :drop_e).verdict == :untested
  spell(edit notebook, "hopping", "hoping")
  expect verdict(notebook) == :tricky
}

test "a list word that's right and a new word that's wrong show that she knows only the word" {
  var notebook = notebook_with("hopping")
  spell(edit notebook, "hopping", "hopping")
  expect verdict(notebook) == :untested
  expect try_new(edit notebook, "clapping", "claping") == :only_words
}

test "a slip elsewhere in a new word counts neither for her nor against her" {
  var notebook = notebook_with("hopping")
  expect try_new(edit notebook, "clapping", "klapping") == :untested
  expect try_new(edit notebook, "digging", "digging") == :growing
  expect try_new(edit notebook, "cutting", "kutting") == :growing
  expect evidence_for(notebook, :doubling).streak == 1
}

test "exceptions, retypes and words that left the list aren't held against a pattern" {
  var notebook = notebook_with("fixing, hopping")
  spell(edit notebook, "fixing", "fixxing")
  spell(edit notebook, "hopping", "hoping", :repeat)
  spell(edit notebook, "writting", "writing")
  expect evidence_for(notebook, :doubling) == Evidence { pattern: :doubling }
}

test "missing a pattern starts its count again, even in a word that was testing another" {
  var notebook = notebook_with("back, knee")
  for word in ["clock", "stick"] { spell(edit notebook, word, word, :bank_word(:ck)) }
  spell(edit notebook, "knock", "knok", :bank_word(:silent))
  expect evidence_for(notebook, :ck).verdict == :tricky
  spell(edit notebook, "neck", "neck", :bank_word(:ck))
  evidence = evidence_for(notebook, :ck)
  expect evidence.streak == 1 and evidence.verdict == :growing
  expect evidence.bank_answers.map(attempt => attempt.written) == ["clock", "stick", "knok", "neck"]
}

test "deleting a list doesn't join up the new words on either side of a miss" {
  var notebook = notebook_with("hopping")
  for word in ["clapping", "digging"] { _ = try_new(edit notebook, word, word) }
  spell(edit notebook, "hopping", "hoping")
  expect try_new(edit notebook, "muddy", "muddy") == :growing
  notebook.remove_week(1)
  expect verdict(notebook) == :growing and evidence_for(notebook, :doubling).streak == 1
}

test "nor does it bring back a sticker that a miss took away" {
  var notebook = notebook_with("hopping")
  for word in ["clapping", "digging", "muddy"] { _ = try_new(edit notebook, word, word) }
  spell(edit notebook, "hopping", "hoping")
  notebook.remove_week(1)
  expect verdict(notebook) == :tricky
}

test "a slip in a list word doesn't mean that she knows only list words" {
  var notebook = notebook_with("hopping, stopped")
  spell(edit notebook, "stopped", "stopped")
  expect try_new(edit notebook, "clapping", "claping") == :only_words
  for word in ["grabbed", "digging", "muddy"] { _ = try_new(edit notebook, word, word) }
  spell(edit notebook, "hopping", "hoping")
  expect verdict(notebook) == :tricky
}

test "a word that comes back counts as a new one does, but only once in a row" {
  var notebook = notebook_with("itch"), streaks = List<Int>()
  for month, (word, typed) in [
    ("match", "match"),
    ("fetch", "fetch"),
    ("match", "match"),
    ("fetch", "fatch"),
    ("hatch", "hatch"),
    ("match", "mach"),
    ("fetch", "fetch"),
  ] {
    spell_returning(edit notebook, word, typed, later(24h * 28 * month))
    streaks.push(evidence_for(notebook, :tch).streak)
  }

  expect streaks == [1, 2, 2, 2, 3, 0, 1]
}
