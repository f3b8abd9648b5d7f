import ../helpers { later, notebook_with, spell }

test "weeks are chosen, rewritten and removed, and her answers outlast them" {
  var notebook = notebook_with("cat")
  spell(edit notebook, "cat", "cat")
  notebook.add_week([Entry { word: "Gray", variants: ["grey"] }], later(168h).day)
  notebook.choose_week(1)
  expect notebook.weeks.map(week => week.id) == [2, 1]

  opened = notebook.weeks[1]
  notebook.rewrite_week(opened, [Entry { word: "hen" }], "")
  expect notebook.familiar_words() == ["cat", "gray", "grey", "hen"]
  notebook.remove_week(1)
  expect notebook.familiar_words() == ["cat", "gray", "grey"]
  notebook.rewrite_week(opened, [Entry { word: "hen" }], "")
  expect notebook.weeks.map(week => week.id) == [2, 3]
  expect json.try_decode<Notebook>(json.encode(notebook)) == notebook
}
