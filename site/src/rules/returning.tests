import ./attempt { Task, When }
import ./bank { shown_examples }
import ./entry { Entry }
import ./evidence { evidence_for }
import ./helpers { after_missing_tch, later, notebook_with, play_round, rightly, spell, without_t }

fn january(day: Int) -> When { later(24h * (day - 4)) }

fn february(day: Int) -> When { january(31 + day) }

test "a child who has used up a pattern's words wins its sticker when they come back" {
  var notebook = after_missing_tch()
  expect play_round(edit notebook, january(31), rightly) == []
  expect first_return(:tch, notebook) == february(1).day
  expect play_round(edit notebook, february(1), rightly) == ["match", "fetch"]
  expect evidence_for(notebook, :tch).streak == 2
  expect play_round(edit notebook, february(2), rightly) == ["scratch", "kitchen"]
  expect evidence_for(notebook, :tch).verdict == :known
  expect notebook.standing("match").stars() == 0
}

test "a word doesn't come back while a form of it is on any list" {
  var notebook = after_missing_tch()
  entry = each(Entry { word: "matches" }, Entry { word: "game", variants: ["Match"] })
  notebook.add_week([entry], january(10).day)
  notebook.choose_week(1)
  expect play_round(edit notebook, february(1), rightly) == ["fetch"]
  notebook.remove_week(2)
  expect play_round(edit notebook, february(1), rightly) == ["match"]
}

test "missing a word that has come back starts the count again, and its 28 days" {
  var notebook = after_missing_tch()
  added = play_round(edit notebook, february(1), card => rightly(card).replace("match", "mach"))
  expect added == ["match", "fetch"] and evidence_for(notebook, :tch).streak == 1
  match_example = asked_examples(:tch)[0]
  expect not can_return(match_example, notebook, february(28).day)
  expect can_return(match_example, notebook, time.Date { year: 2027, month: 3, day: 1 })
}

test "an answer to a form of it, or a late retype, starts its 28 days again" {
  var notebook = after_missing_tch()
  (word, task) = each(("Matches", Task.recall), ("match", Task.repeat))
  spell(edit notebook, word, word, task, 24h * 6)
  expect not can_return(asked_examples(:tch)[0], notebook, february(6).day)
  expect can_return(asked_examples(:tch)[0], notebook, february(7).day)
}

test "a word that she has answered as a list word never comes back, though its list has gone" {
  var notebook = after_missing_tch()
  line = Entry { word: "game", variants: ["match"] }
  (entry, task) =
    each((Entry { word: "Match" }, Task.recall), (line, Task.recall), (line, Task.repeat))
  _ = notebook.answer(entry, "match", task, january(4))
  expect not can_return(asked_examples(:tch)[0], notebook, january(400).day)
}

test "a word that she has never answered can't come back" {
  var notebook = Notebook()
  spell(edit notebook, "matches", "matches")
  expect first_return(:tch, notebook) is none
}

test "a fresh word comes before any that could come back" {
  var notebook = notebook_with("hatch")
  notebook.add_week([Entry { word: "itch" }, Entry { word: "pitch" }], january(4).day)
  for day in 4..=9 { _ = play_round(edit notebook, january(day), without_t) }
  notebook.remove_week(1)
  expect play_round(edit notebook, february(20), rightly) == ["hatch", "match"]
}

test "the word that she answered longest ago comes first, and a round has no more than two" {
  var notebook = after_missing_tch()
  spell(edit notebook, "match", "match", :repeat, 24h * 6)
  expect play_round(edit notebook, february(20), without_t) == ["fetch", "scratch"]
}

test "whichever pattern she has struggled with, a month of right answers wins its sticker" {
  set_time_limit(120s)
  pattern = each(Pattern.all)
  var notebook = notebook_with(shown_examples(pattern).map(it => it.word).join(", ")), day = 4
  loop {
    added = play_round(edit notebook, january(day), card => {
      if card.task() == :recall { rightly(card) } else { "x" }
    })

    if added.is_empty() { break }
    day += 1
  }

  for passed in 0..30 {
    _ = play_round(edit notebook, january(day + passed), rightly)
  }

  expect evidence_for(notebook, pattern).verdict == :known
}
