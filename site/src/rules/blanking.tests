import ./list_text { read_list }

fn covered(line: Str) -> Text { covered_sentence(read_list(line).entries[0]) }

test "every form of the word is blanked, and nothing else is" {
  expect covered("train: Trains! I love a “train”.") == "_____! I love a “_____”."
  expect covered("gray/grey: Grey skies.") == "_____ skies."
  expect covered("a: A cat has a hat.") == "_____ cat has _____ hat."
  expect covered("don't: Don't run.") == "_____ run."
  expect covered("ice cream: Eat ice cream.") == "Eat _____ _____."
  expect covered("cat") == ""
}

test "a short word is blanked beside an apostrophe, a hyphen or a dash" {
  expect covered("it: It's cold, so shut it.") == "_____'s cold, so shut _____."
  expect covered("I: I’m sure that I'll win.") == "_____'m sure that _____'ll win."
  expect covered("up: A grown-up went up—up/down.") == "A grown-_____ went _____—_____/down."
}

test "a short word is blanked with its ending, but not inside another word" {
  expect covered("go: She goes, so I'm going to go for gold.")
    == "She _____, so I'm _____ to _____ for gold."
  expect covered("do: Don't do that to the door.") == "_____ _____ that to the door."
  expect covered("it: It bit its kitten.") == "_____ bit _____ kitten."
  expect covered("a: As big as a bus.") == "As big as _____ bus."
}

test "a capital doesn't hide a word that has an accent" {
  expect covered("éclair: Éclairs! CAFÉ ÉCLAIR.") == "_____! CAFÉ _____."
}

table Word        | text: Str | is_a_form_of_it: Bool {
  small           | "it"      | true
  capitals        | "IT"      | true
  with_ending     | "Its"     | true
  at_the_start    | "item"    | false
  in_the_middle   | "kite"    | false
  at_the_end      | "fait"    | false
  after_an_accent | "éit"     | false
}

table Divider | text: Str {
  space       | " "
  apostrophe  | "'"
  hyphen      | "-"
  dash        | "—"
  quote       | ", “"
  digit       | "2"
}

test "whatever is between the words, just the covered one is blanked" (
  words: List<(Word, Divider)>,
) {
  var sentence = "", expected = ""
  for (word, divider) in words {
    sentence.add(word.text + divider.text)
    expected.add((if word.is_a_form_of_it { "_____" } else { word.text }) + divider.text)
  }

  expect covered_sentence(Entry { word: "it", sentence }) == expected
  expect covered_sentence(Entry { word: "ytt", variants: ["It"], sentence }) == expected
}

table Heading | name: Str          | list: Str           | shown: Str {
  no_word     | "Unit 12"          | "hopping, because"  | "Unit 12"
  whole_word  | "Unit 12"          | "unit"              | "_____ 12"
  short_word  | "Unit 12: it, its" | "it"                | "Unit 12: _____, _____"
  longer_word | "Trains and rain"  | "train"             | "_____ and rain"
  variant     | "GREY days"        | "gray / grey"       | "_____ days"
  ligature    | "Big ﬁsh"          | "fish"              | "Big _____"
  several     | "Night and day"    | "day, light, night" | "_____ and _____"
  no_name     | ""                 | "a"                 | ""
}

test "a name loses the hidden words, and keeps the rest" {
  heading = each(Heading.all)
  expect covered_name(heading.name, read_list(heading.list).entries) == heading.shown
}
