// A sentence or a list's name stays in view while a word is hidden, so the word is blanked in it.
import unicode
import ./entry { Entry }
import ./list_text { without_ligatures }

// "Going" gives "go" away, though "gold" doesn't.
const short_word_endings = ["s", "es", "ing", "n't"]

// Whether she could copy a spelling from a text, in capitals or not. "Trains" gives "train" away,
// but one or two letters have to stand apart from any others, since "cat" doesn't give away "a".
pub spec fn spells_out(text: [Char], spelling: [Char]) -> Bool {
  any at in 0..text.size {
    is_written_at(text, spelling, at)
      and (spelling.size > 2 or stands_apart(text, at, at + spelling.size))
  }
}

// A blank spells nothing.
spec fn is_written_at(text: [Char], spelling: [Char], at: Int) -> Bool {
  0 <= at < at + spelling.size <= text.size
    and text[at] != '_'
    and every offset, letter in spelling {
      unicode.lower_char(text[at + offset]) == unicode.lower_char(letter)
    }
}

spec fn stands_apart(text: [Char], from: Int, to: Int) -> Bool {
  not (0 < from <= text.size and unicode.is_letter(text[from - 1]))
    and not (0 <= to < text.size and unicode.is_letter(text[to]))
}

pub spec fn hides(text: Str, entry: Entry) -> Bool {
  not spells_out(text.char_list(), entry.word.char_list())
    and every variant in entry.variants { not spells_out(text.char_list(), variant.char_list()) }
}

data Secret { letters: List<Char>, must_stand_apart: Bool }

spec fn Secret.is_in(self, text: [Char]) -> Bool {
  any at in 0..text.size {
    is_written_at(text, @letters, at)
      and (not @must_stand_apart or stands_apart(text, at, at + @letters.size))
  }
}

pub fn covered_sentence(entry: Entry) -> Text { covered_text(entry.sentence, [entry]) }

// A name is saved with any ligatures that it has, so "ﬁsh" in one would show the word "fish". A
// sentence is read along with its word, so the two are always written alike.
pub fn covered_name(name: Str, hidden: [Entry]) -> Text {
  claim every entry in hidden { hides(result, entry) }

  covered_text(without_ligatures(name), hidden)
}

pub fn covered_text(text: Str, hidden: [Entry]) -> Text {
  claim every entry in hidden { hides(result, entry) }

  secrets = hidden.flat_map(entry => secrets_of(entry))
  prove every entry in hidden {
    secrets.has(secret_for(entry.word))
      and every variant in entry.variants { secrets.has(secret_for(variant)) }
  }

  Text.from_chars(blanked(text.char_list(), secrets))
}

// Each word of a spelling such as "ice cream" gets its own blank, wherever it is.
fn secrets_of(entry: Entry) -> List<Secret> {
  claim result.has(secret_for(entry.word))
  claim every variant in entry.variants { result.has(secret_for(variant)) }

  spellings = entry.spellings()
  var secrets = List<Secret>()
  for word in spellings.join(" ").words() {
    secrets.push(secret_for(word))
    if word.char_count() != 2 { continue }
    for ending in short_word_endings {
      secrets.push(Secret { letters: "{word}{ending}".char_list(), must_stand_apart: true })
    }
  }

  secrets + spellings.map(spelling => secret_for(spelling))
}

fn secret_for(word: Str) -> Secret {
  letters = word.char_list()
  Secret { letters, must_stand_apart: letters.size <= 2 }
}

// The whole word around each secret goes. A blank is always as long, so it doesn't tell the length.
fn blanked(sentence: [Char], secrets: [Secret]) -> List<Char> {
  claim every secret in secrets { not secret.is_in(result) }
  claim terminates

  var text: List<Char> = sentence
  while find_secret(text, secrets) is some((from, to)) {
    decreases text.count(c => c != '_')

    start = (text[..from].find_last_where(c => not unicode.is_letter(c)) else -1) + 1
    end = to + (text[to..].find_where(c => not unicode.is_letter(c)) else (text.size - to))
    text = text[..start] + ['_'; 5] + text[end..]
  }

  text
}

fn find_secret(text: [Char], secrets: [Secret]) -> (Int, Int)? {
  claim if result is some((from, to)) { 0 <= from < to <= text.size and text[from] != '_' }
  claim if result is none {
    every secret in secrets { not secret.is_in(text) }
  }

  for secret in secrets {
    for at in 0..text.size {
      if secret.is_at(text, at) { return (at, at + secret.letters.size) }
    }
  }

  none
}

fn Secret.is_at(self, text: [Char], at: Size) -> Bool {
  claim result
    == (is_written_at(text, @letters, at)
      and (not @must_stand_apart or stands_apart(text, at, at + @letters.size)))

  end = at + @letters.size
  if @letters.is_empty() or end > text.size or text[at] == '_' { return false }
  for offset, letter in @letters {
    if unicode.lower_char(text[at + offset]) != unicode.lower_char(letter) { return false }
  }

  not @must_stand_apart or not (has_letter_at(text, at - 1) or has_letter_at(text, end))
}

fn has_letter_at(text: [Char], at: Int) -> Bool { text.get(at) is some(c) and unicode.is_letter(c) }
