fn words_of(text: Str) -> List<Text> { read_list(text).entries.map(entry => entry.word) }

fn problems_of(text: Str) -> List<Text> {
  read_list(text).problems.map(problem => "{problem.line_number}: {problem.message}")
}

test "words come one to a line, or between commas, with or without bullets" {
  expect words_of("1. hopping\r\n\n• don’t, Monday;ice cream,\n 12)\tcafé")
    == ["hopping", "don't", "Monday", "ice cream", "café"]
  expect read_list(" \n\n") == Reading {}
}

test "a bullet can follow a comma, but a digit in a word isn't one" {
  expect words_of("1. cat, 2. hen,-dog") == ["cat", "hen", "dog"]
  expect problems_of("3rd") == ["1: “3rd” isn't a word. Use letters, hyphens and apostrophes."]
}

test "a word can have variants and a sentence" {
  expect read_list("gray/ grey : The sky is gray, and dull: rain!").entries
    == [Entry { word: "gray", variants: ["grey"], sentence: "The sky is gray, and dull: rain!" }]
}

test "letters that a PDF has joined are read as she'll type them" {
  expect words_of("oﬀ, ﬁsh, ﬂy, diﬃcult, waﬄe, laﬅ, ﬆop")
    == ["off", "fish", "fly", "difficult", "waffle", "last", "stop"]
  expect read_list("field: A ﬁeld of 2½ acres…").entries[0].sentence == "A field of 2½ acres…"
}

test "each line that can't be read is named, and the others are kept" {
  text = "cat\nc4t\ncat\ndog/\na, b: Two words.\n: No word.\n{"a".repeat(31)}\nkat/cat\n'\nhen"
  expect words_of(text) == ["cat", "hen"]
  expect problems_of(text) == [
    "2: “c4t” isn't a word. Use letters, hyphens and apostrophes.",
    "3: “cat” is on the list already.",
    "4: A slash needs a spelling on each side.",
    "5: A sentence needs just one word before its colon.",
    "6: A sentence needs just one word before its colon.",
    "7: That's over 30 letters. Put each word on its own line.",
    "8: “cat” is on the list already.",
    "9: “'” isn't a word. Use letters, hyphens and apostrophes.",
  ]
}

table Piece  | text: Str {
  cat        | "cat"
  dog        | "Dog"
  slash      | "/"
  comma      | ","
  colon      | ":"
  space      | " "
  hyphen     | "-"
  apostrophe | "’"
  line       | "\n"
}

test "a list that's opened for editing reads back the same" (pieces: List<Piece>) {
  set_time_limit(120s)
  entries = read_list(pieces.map(piece => piece.text).join("")).entries
  expect read_list(write_list(entries)) == Reading { entries }
}

table Spelling        | typed: Str    | meant: Str {
  plain               | "polish"      | "polish"
  capital             | "Polish"      | "Polish"
  accent              | "cafe\u{301}" | "café"
  hyphen              | "T-shirt"     | "T-shirt"
  leading_apostrophe  | "’tis"        | "'tis"
  trailing_apostrophe | "dogs’"       | "dogs'"
  two_words           | "ice  cream"  | "ice cream"
}

table Bullet | text: Str {
  bare       | ""
  number     | "12. "
  dash       | "- "
  dot        | " •\t"
}

test "a line accepts just the spellings on it" (
  bullet: Bullet,
  first: Spelling,
  others: List<Spelling>,
) {
  entered = [first] + others
  reading = read_list(bullet.text + entered.map(spelling => spelling.typed).join(" /"))
  expect reading.problems.is_empty()
  expect reading.entries.map(entry => entry.spellings())
    == [entered.map(spelling => Text(spelling.meant))]
}
