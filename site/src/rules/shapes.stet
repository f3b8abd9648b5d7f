// A shape describes some letters in their surroundings, as "c[ei]" does the ei in "ceiling".
//
// V stands for any vowel, and C for any consonant. A ^ is the start of the word. A $ is its end,
// though a simple ending may follow, so "[ay]$" finds both "play" and "played".

pub data Span { from: Int, to: Int }

pub type Shape { letters: Text, focus: Span, starts_word: Bool, ends_word: Bool }

const simple_endings = ["", "s", "ed", "ing", "ly", "ful"]

pub fn Shape.new(text: Str) -> Shape {
  bare = text.trim_prefix("^").trim_suffix("$")
  open = bare.find('[') else panic("a shape needs a [")
  close = bare.find(']') else panic("a shape needs a ]")
  Shape {
    letters: bare.replace("[", "").replace("]", ""),
    focus: Span { from: open, to: close - 1 },
    starts_word: text.starts_with("^"),
    ends_word: text.ends_with("$"),
  }
}

// The places in a lower-case ASCII word where the bracketed letters are.
pub fn Shape.spans_in(self, word: Str) -> List<Span> {
  var spans = List<Span>()
  for start in 0..word.size - @letters.size + 1 {
    if @fits_at(word, start) {
      spans.push(Span { from: start + @focus.from, to: start + @focus.to })
    }
  }

  spans
}

fn Shape.fits_at(self, word: Str, start: Int) -> Bool {
  if @starts_word and start > 0 { return false }
  for offset, wanted in @letters.bytes {
    if not fits(wanted, word[start + offset]) { return false }
  }

  not @ends_word or simple_endings.has(word[start + @letters.size..])
}

const vowels = ascii_set("aeiou")
const consonants = ascii_set("bcdfghjklmnpqrstvxz")

fn fits(wanted: u8, letter: u8) -> Bool {
  match wanted {
    'V' => vowels.has(letter)
    'C' => consonants.has(letter)
    else => letter == wanted
  }
}
