import ./helpers { later }
import ./notebook { Notebook }

test "a miss is corrected toward the spelling that she was nearest to" {
  var notebook = Notebook()
  entry = Entry { word: "color", variants: ["colour"] }
  expect notebook.answer(entry, "collour", :recall, later(0s)).correction == "colour"
  expect notebook.answer(entry, "collor", :recall, later(0s)).correction == "color"
  expect notebook.answer(entry, " colour ", :recall, later(0s)).is_right()
}
