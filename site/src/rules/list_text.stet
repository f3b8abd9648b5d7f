// Reads and writes a spelling list as a parent types it:
//
//     1. hopping, making
//     gray / grey
//     their: They lost their ball.
import unicode
import ./entry { Entry, max_letters, tidy }

pub data Problem { line_number: Int, message: Text }
pub data Reading { entries: List<Entry> = [], problems: List<Problem> = [] }

type Refusal { message: Text }

pub fn read_list(text: Str) -> Reading {
  var reading = Reading {}
  for index, line in without_ligatures(text).lines() {
    reading.add_line(line) catch refusal {
      reading.problems.push(Problem { line_number: index + 1, message: refusal.message })
    }
  }

  reading
}

pub fn write_list(entries: [Entry]) -> Text { entries.map(write_entry).join("\n") }

fn write_entry(entry: Entry) -> Text {
  spellings = entry.spellings().join(" / ")
  if entry.sentence.is_empty() { spellings } else { "{spellings}: {entry.sentence}" }
}

fn Reading.add_line(edit self, line: Str) {
  (words, after_colon) = line.cut(':')
  sentence = tidy(after_colon else "")
  parts =
    words.split_in(ascii_set(",;\t")).filter(part => not without_bullet(tidy(part)).is_empty())
  if parts.size != 1 and not sentence.is_empty() {
    fail Refusal { message: "A sentence needs just one word before its colon." }
  }

  for part in parts { @add_entry(read_entry(part, sentence)) }
}

fn Reading.add_entry(edit self, entry: Entry) {
  for spelling in entry.spellings() {
    if @entries.any(other => other.accepts(spelling)) {
      fail Refusal { message: "“{spelling}” is on the list already." }
    }
  }

  @entries.push(entry)
}

// Text from a PDF may have "fi" as one character, which she couldn't type.
pub fn without_ligatures(text: Str) -> Text {
  text.char_list()
    .map(c => if c is '\u{fb00}'..='\u{fb06}' { unicode.nfkc("{c}") } else { "{c}" })
    .join("")
}

// A list that's pasted from a school's letter often has numbers or bullets.
fn without_bullet(text: Str) -> Str {
  (_, after_number) = unicode.split_prefix_where(text, c => c.is_digit())
  (marks, rest) =
    unicode.split_prefix_where(after_number, c => c is '.' | ')' | '-' | '*' | '•' | ' ')
  if marks.is_empty() { text } else { rest }
}

fn read_entry(text: Str, sentence: Str) -> Entry {
  spellings = text.split_text("/").map(part => read_spelling(part))
  Entry { word: spellings[0], variants: spellings[1..], sentence }
}

fn read_spelling(text: Str) -> Text {
  spelling: Text = without_bullet(tidy(text))
  letters = spelling.char_list()
  if letters.is_empty() {
    fail Refusal { message: "A slash needs a spelling on each side." }
  }

  if letters.size > max_letters {
    fail Refusal { message: "That's over {max_letters} letters. Put each word on its own line." }
  }

  if not letters.any(unicode.is_letter) or not letters.all(can_be_in_word) {
    fail Refusal { message: "“{spelling}” isn't a word. Use letters, hyphens and apostrophes." }
  }

  spelling
}

fn can_be_in_word(c: Char) -> Bool { unicode.is_letter(c) or c is '\'' | '-' | ' ' }
