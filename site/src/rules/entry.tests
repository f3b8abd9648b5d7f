const gray = Entry { word: "gray", variants: ["grey"] }

test "the word and the parent's variants are correct" {
  expect gray.accepts("gray") and gray.accepts("grey")
}

test "nothing else is, however near" {
  expect not gray.accepts(each("", "gra", "grays", "Gray", "gr ay", "gráy", "gray/grey"))
  expect not Entry { word: "color" }.accepts("colour")
  expect not Entry { word: "Monday" }.accepts("monday")
}

test "tidying undoes a keyboard's habits" {
  expect tidy(" don’t\u{a0}") == "don't"
  expect tidy("cafe\u{301}") == "café"
  expect tidy("ice   cream") == "ice cream"
}

test "tidying mends no spelling" {
  answer = each("Gray", "dont", "cafe", "ice-cream", "gray.")
  expect tidy(answer) == answer
}
