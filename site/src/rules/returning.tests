import ./attempt { When }
import ./bank { shown_examples }
import ./evidence { evidence_for }
import ./helpers { after_missing_tch, later, notebook_with, play_round, rightly }
import ./pattern { Pattern }

fn january(day: Int) -> When { later(24h * (day - 4)) }

fn february(day: Int) -> When { january(31 + day) }

test "a child who has used up a pattern's words wins its sticker when they come back" {
  var notebook = after_missing_tch()
  expect play_round(edit notebook, january(31), rightly) == []
  expect play_round(edit notebook, february(1), rightly) == ["match", "fetch"]
  expect evidence_for(notebook, :tch).streak == 2
  expect play_round(edit notebook, february(2), rightly) == ["scratch", "kitchen"]
  expect evidence_for(notebook, :tch).verdict == :known
  expect notebook.standing("match").stars() == 0
}

test "whichever pattern she has struggled with, a month of right answers wins its sticker" {
  set_time_limit(120s)
  pattern = each(Pattern.all)
  var notebook = notebook_with(shown_examples(pattern).map(it => it.word).join(", ")), day = 4
  loop {
    added = play_round(edit notebook, january(day), card => {
      if card.task() == :recall { rightly(card) } else { "x" }
    })

    if added.is_empty() { break }
    day += 1
  }

  for passed in 0..30 {
    _ = play_round(edit notebook, january(day + passed), rightly)
  }

  expect evidence_for(notebook, pattern).verdict == :known
}
