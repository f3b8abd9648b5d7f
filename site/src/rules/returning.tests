import ./attempt { When }
import ./evidence { evidence_for }
import ./helpers { after_missing_tch, later, play_round, rightly }

fn january(day: Int) -> When { later(24h * (day - 4)) }

fn february(day: Int) -> When { january(31 + day) }

test "a child who has used up a pattern's words wins its sticker when they come back" {
  var notebook = after_missing_tch()
  expect play_round(edit notebook, january(31), rightly) == []
  expect play_round(edit notebook, february(1), rightly) == ["match", "fetch"]
  expect evidence_for(notebook, :tch).streak == 2
  expect play_round(edit notebook, february(2), rightly) == ["scratch", "kitchen"]
  expect evidence_for(notebook, :tch).verdict == :known
  expect notebook.standing("match").stars() == 0
}
