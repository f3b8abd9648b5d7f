import ./entry { Entry }
import ./helpers { notebook_with, spell }
import ./lineup { line_up }
import ./word_report { report_on }

test "each slip is put into words" {
  expect advice("neccesary", "necessary") == "Just one c here. Double the s."
  expect advice("hoppping", "hopping") == "That's one p too many."
  expect advice("rane", "rain") == "The i is missing. Leave out the e."
  expect advice("recieve", "receive") == "Swap them: ei, not ie."
  expect advice("littels", "little") == "Swap them: le, not el. Leave out the s."
  expect advice("ifsrt", "first") == "Swap them: fi, not if. Swap them: rs, not sr."
  expect advice("ic ecream", "ice cream") == "Move the space."
  expect advice("cryed", "cried") == "Write i, not y."
  expect advice("dont", "don't") == "The apostrophe is missing."
  expect advice("monday", "Monday") == "It needs a capital M."
  expect advice("Cat", "cat") == "It needs a small c."
  expect advice("CAT", "cat") == "Check the capital letters."
  expect advice("cat", "cat") == "Every letter is right."
}

test "she's told to write just one only where the word has just one" {
  (before, repeated, after) =
    each(("ho", "p", "ing"), ("", "e", "l"), ("be", "l", ""), ("ba", "na", "s"))
  (needed, written) = (each(0..=2), each(0..=3))
  told =
    advice("{before}{repeated.repeat(written)}{after}", "{before}{repeated.repeat(needed)}{after}")
  expect told.contains("Just one") == (needed == 1 and written == 2)
}

test "a letter that's out of place is told of once, and the other mistakes are kept" {
  for (written, word, expected) in [
    ("gosht", "ghost", "Move the h."),
    ("whit", "with", "Move the h."),
    ("ilegall", "illegal", "Move the l."),
    ("omnday", "Monday", "Move the M."),
    ("dont'", "don't", "Swap them: 't, not t'."),
    ("hav'ent", "haven't", "Move the apostrophe."),
    ("goshte", "ghost", "Move the h. Leave out the e."),
    ("scoolhe", "school", "Move the h. Leave out the e."),
    ("strhait", "straight", "The g is missing. Move the h."),
    ("ghstrait", "straight", "Move the gh."),
    ("aminal", "animal", "Swap the n and the m."),
    ("Teh", "the", "It needs a small t. Swap them: he, not eh."),
    ("zzz", "ghost", "Write ghost, not zzz."),
    ("nicissiri", "necessary", "Take a good look at the whole word."),
  ] {
    expect (written, advice(written, word)) == (written, expected)
  }
}

// With so few letters, most words have one twice. There are vowels, consonants and a capital.
table Letter | text: Str {
  a          | "a"
  e          | "e"
  h          | "h"
  t          | "t"
  capital_t  | "T"
}

type Letters = List<Letter> where it.size <= 4

fn spelled(letters: [Letter]) -> Text { letters.map(letter => letter.text).join("") }

test "any two neighbors that have changed places are a swap, and just they are marked" (
  before: Letters,
  after: Letters,
) {
  (first, second) = (each(Letter.all), each(Letter.all))

  // For "tT", she's told to check the capitals.
  if first.text.lower_ascii() == second.text.lower_ascii() { return }
  (right, swapped) = (spelled([first, second]), spelled([second, first]))
  (word, written) =
    (spelled(before) + right + spelled(after), spelled(before) + swapped + spelled(after))
  expect advice(written, word) == "Swap them: {right}, not {swapped}."

  marks = List.filled(before.size, 0) + [1, 1] + List.filled(after.size, 0)
  columns = line_up(written.char_list(), word.char_list())
  expect columns.map(column => if column is :same(_) { 0 } else { 1 }) == marks
  var notebook = notebook_with(word)
  spell(edit notebook, word, written)
  expect report_on(Entry { word }, notebook.attempts).spots.map(spot => spot.misses) == marks
}

// Reads a sentence as she would, for the letters that she's to put in and to take out.
fn asked_for(sentence: Str) -> (Text, Text) {
  match sentence.replace(",", "").words().list() {
    ["The", letters, "is", "missing"] | ["Double", "the", letters] => (letters, "")
    ["Leave", "out", "the", letters] | ["Just", "one", letters, "here"] => ("", letters)
    ["That's", "one", letters, "too", "many"] => ("", letters)
    ["Write", needed, "not", written] | ["Swap", "them:", needed, "not", written] =>
      (needed, written)
    ["It", "needs", "a", "capital", letter] => (letter, letter.lower_ascii())
    ["It", "needs", "a", "small", letter] => (letter, letter.upper_ascii())
    else => ("", "")
  }
}

fn contradicts_itself(text: Str) -> Bool {
  asked = text.trim_suffix(".").split_text(". ").map(sentence => asked_for(sentence))
  missing = asked.filter(it => it.1.is_empty()).map(it => it.0.lower_ascii()).join("")
  extra = asked.filter(it => it.0.is_empty()).map(it => it.1.lower_ascii()).join("")
  missing.char_list().any(letter => extra.char_list().has(letter))
    or asked.any(((put_in, taken_out)) => put_in != taken_out and asked.has((taken_out, put_in)))
}

test "advice that takes back what it has said is noticed" {
  expect contradicts_itself("The gh is missing. Leave out the h.")
  expect contradicts_itself("Double the l. Just one l here.")
  expect contradicts_itself("Write n, not m. Write m, not n.")
  expect not contradicts_itself("The w is missing. Leave out the e.")
}

// Most misspellings are near their word, so these share their middle.
test "the advice never contradicts itself" (
  hers: (Letters, Letters),
  right: (Letters, Letters),
  middle: Letters,
) {
  written = spelled(hers.0) + spelled(middle) + spelled(hers.1)
  text = advice(written, spelled(right.0) + spelled(middle) + spelled(right.1))
  expect (text, contradicts_itself(text)) == (text, false)
}

test "nor does it wherever a school word's letters stray to, or whichever two change places" {
  word = each("ghost", "animal", "parallel", "calendar", "thought", "Saturday", "therefore")
  letters = word.char_list()
  var misspellings = List<List<Char>>()
  for from in 0..letters.size {
    for to in 0..letters.size {
      var traded = letters, strayed = letters
      traded.swap(from, to)
      strayed.insert(to, strayed.remove(from))
      misspellings.extend([traded, strayed, strayed[..strayed.size - 1], strayed + ['e']])
    }
  }

  texts = misspellings.map(written => advice(Text.from_chars(written), word))
  expect texts.filter(text => contradicts_itself(text)) == []
}
