// A word on the school list, and what counts as spelling it correctly.
import json { Json }
import unicode

// No word or answer is longer than this, which keeps a lineup small enough to draw.
pub const max_letters = 30

pub data Entry {
  key word: Text,
  variants: List<Text> = [],  // These are other spellings that the parent accepts.
  sentence: Text = "",
}

pub Entry is Json

pub fn Entry.spellings(self) -> List<Text> { [@word] + @variants }

// Undoes what a keyboard does without the writer's knowing: it adds a space after a word, curls an
// apostrophe, or sends an accent apart from its letter. Capitals are part of a spelling, and stay.
pub fn tidy(typed: Str) -> Text {
  unicode.nfc(unicode.words(typed).join(" ")).replace("’", "'").replace("‘", "'")
}

pub fn Entry.accepts(self, answer: Str) -> Bool {
  claim result == (answer == @word or any variant in @variants { answer == variant })

  answer == @word or @variants.any(variant => variant == answer)
}
