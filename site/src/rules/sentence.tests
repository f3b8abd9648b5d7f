import ./list_text { read_list }

fn covered(line: Str) -> Text { covered_sentence(read_list(line).entries[0]) }

test "every form of the word is blanked, and nothing else is" {
  expect covered("train: Trains! I love a “train”.") == "_____! I love a “_____”."
  expect covered("gray/grey: Grey skies.") == "_____ skies."
  expect covered("a: A cat has a hat.") == "_____ cat has _____ hat."
  expect covered("don't: Don't run.") == "_____ run."
  expect covered("ice cream: Eat ice cream.") == "Eat _____ _____."
  expect covered("cat") == ""
}
