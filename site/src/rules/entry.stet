// A word on the school list, and what counts as spelling it correctly.
import json { Json }
import unicode

// No word or answer is longer than this, which keeps a lineup small enough to draw.
pub const max_letters = 30

pub data Entry {
  key word: Text,
  variants: List<Text> = [],  // These are other spellings that the parent accepts.
  sentence: Text = "",
}

pub Entry is Json

pub fn Entry.spellings(self) -> List<Text> { [@word] + @variants }

// Undoes what a keyboard does without the writer's knowing: it adds a space after a word, curls an
// apostrophe, or sends an accent apart from its letter. Capitals are part of a spelling, and stay.
pub fn tidy(typed: Str) -> Text {
  claim result.char_list() == tidied(unicode.nfc(typed).char_list())

  // No letter, capital, accent, hyphen or apostrophe is lost, added, changed or moved.
  claim marks_in(result.char_list()) == marks_in(unicode.nfc(typed).char_list())

  Text.from_chars(tidy_chars(unicode.nfc(typed).char_list()))
}

fn tidy_chars(typed: [Char]) -> List<Char> {
  claim result == tidied(typed)

  var kept = List<Char>()
  for at, c in typed {
    if is_invisible(c) { continue }
    if not kept.is_empty() and is_invisible(typed[at - 1]) { kept.push(' ') }
    kept.push(if c is '’' | '‘' { '\'' } else { c })
  }

  kept
}

// Pasted text may have a byte order mark.
fn is_invisible(c: Char) -> Bool { c.is_space() or c == '\u{feff}' }

spec fn is_mark(c: Char) -> Bool { not c.is_space() and c != '\u{feff}' }

spec fn straightened(c: Char) -> Char {
  if c == '’' or c == '‘' { '\'' } else { c }
}

// All that she can see of a text, with one kind of apostrophe.
spec fn marks_in(text: [Char]) -> [Char] { text.filter(is_mark).map(straightened) }

// Each mark stays, and a gap between two of them becomes one space.
spec fn tidied(typed: [Char]) -> [Char] {
  claim marks_in(result) == marks_in(typed)
  claim result.is_empty() == not typed.any(is_mark)

  last = typed.last() else return []
  earlier = typed[..typed.size - 1]
  if not is_mark(last) { return tidied(earlier) }
  follows_gap = earlier.any(is_mark) and not is_mark(earlier[earlier.size - 1])
  (if follows_gap { tidied(earlier) + [' '] } else { tidied(earlier) }) + [straightened(last)]
}

pub fn Entry.accepts(self, answer: Str) -> Bool {
  claim result == (answer == @word or any variant in @variants { answer == variant })

  answer == @word or @variants.any(variant => variant == answer)
}
