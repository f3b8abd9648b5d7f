const gray = Entry { word: "gray", variants: ["grey"] }

test "the word and the parent's variants are correct" {
  expect gray.accepts("gray") and gray.accepts("grey")
}

test "nothing else is, however near" {
  expect not gray.accepts(each("", "gra", "grays", "Gray", "gr ay", "gráy", "gray/grey"))
  expect not Entry { word: "color" }.accepts("colour")
  expect not Entry { word: "Monday" }.accepts("monday")
}

test "tidying undoes a keyboard's habits" {
  expect tidy(" don’t\u{a0}") == "don't"
  expect tidy("cafe\u{301}") == "café"
  expect tidy("ice   cream") == "ice cream"
}

test "tidying mends no spelling" {
  answer = each("Gray", "dont", "cafe", "ice-cream", "gray.")
  expect tidy(answer) == answer
}

table Key         | text: Str {
  small           | "e"
  capital         | "E"
  accent          | "\u{301}"
  hyphen          | "-"
  opening_quote   | "‘"
  closing_quote   | "’"
  space           | " "
  tab             | "\t"
  no_break_space  | "\u{a0}"
  byte_order_mark | "\u{feff}"
}

// Saved lists were tidied this way, and her answers have to go on matching them.
fn tidied_by_library(typed: Str) -> Text {
  unicode.nfc(unicode.words(typed).join(" ")).replace("’", "'").replace("‘", "'")
}

test "tidying agrees with the library, and once is enough" (keys: List<Key>, other: Text) {
  for typed in [keys.map(key => key.text).join(""), other] {
    expect tidy(typed) == tidied_by_library(typed)
    expect tidy(tidy(typed)) == tidy(typed)
  }
}
