import ../helpers { later, spell, spell_returning }

test "a variant that she never wrote or was shown can still count as a new word" {
  var notebook = Notebook()
  _ = notebook.answer(Entry { word: "slug", variants: ["snail"] }, "slag", :recall, later(0s))
  spell(edit notebook, "snail", "snail", :bank_word(:ai_ay))
  expect notebook.attempts[1].task == :bank_word(:ai_ay)
}

test "a word from the bank is new only the first time" {
  var notebook = Notebook()
  spell(edit notebook, "snail", each("snale", "snail"), :bank_word(:ai_ay))
  spell(edit notebook, "snail", "snail", :bank_word(:ai_ay))
  expect notebook.attempts.map(attempt => attempt.task) == [:bank_word(:ai_ay), :repeat]
}

test "nor is it new if another tab has had it as a variant, or with a capital" {
  var notebook = Notebook()
  entry = each(Entry { word: "slug", variants: ["snail"] }, Entry { word: "Snail" })
  _ = notebook.answer(entry, "snail", :recall, later(0s))
  spell(edit notebook, "snail", "snail", :bank_word(:ai_ay), each(0s, 24h * 28))
  expect notebook.attempts[1].task == :repeat
}

test "a word that comes back counts only once in 28 days" {
  var notebook = Notebook()
  spell(edit notebook, "match", "match", :bank_word(:tch))
  for day in [28, 28, 55, 83] {
    spell_returning(edit notebook, "match", "match", later(24h * day))
  }

  expect notebook.attempts.map(it => it.task != :repeat) == [true, true, false, false, true]
  expect json.try_decode<Notebook>(json.encode(notebook)) == notebook
}
