import ./helpers { later }
import ./notebook { Notebook }

test "a miss is corrected toward the spelling that she was nearest to" {
  var notebook = Notebook()
  entry = Entry { word: "color", variants: ["colour"] }
  expect notebook.answer(entry, "collour", :recall, later(0s)).correction == "colour"
  expect notebook.answer(entry, "collor", :recall, later(0s)).correction == "color"
  expect notebook.answer(entry, " colour ", :recall, later(0s)).is_right()
}

test "each kind of answer is saved by the name that it has always had" {
  tasks: List<Task> = [:recall, :repeat, :bank_word(:tch)]
  text = `["recall","retype",{"new_word":"tch"}]`
  expect json.encode(tasks) == text and json.try_decode<List<Task>>(text) == tasks
}
