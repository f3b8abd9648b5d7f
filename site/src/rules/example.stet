// A word that the page offers as an example of a pattern, whether to show or to test.
import ./pattern { Pattern }
import ./sites { breaks, follows }

// A cue asks for a word without showing how its pattern is spelled.
pub type Cue = sum(root: Text, ending: Text) | gap(Gap)

// The sentence is opening + head + hidden + tail + closing, and the middle three are the word.
pub data Gap { opening: Text, head: Text, hidden: Text, tail: Text, closing: Text }

// Other files can't build or change one, so none of them can offer an exception.
pub type Example { pub readonly word: Text, pub readonly pattern: Pattern, pub readonly cue: Cue }
  claim follows(@word, @pattern)
  claim not breaks(@word, @pattern)

pub fn Example.checked(word: Text, pattern: Pattern, cue: Cue) -> Example? {
  claim (result is not none) == follows(word, pattern)

  if not follows(word, pattern) { return none }
  Example { word, pattern, cue }
}

// A child may fill in just the gap, which is a misunderstanding and not a misspelling.
pub fn Cue.is_only_filling(self, answer: Str) -> Bool {
  :gap(gap) = self else return false
  letters = answer.lower_ascii()
  has_head = not gap.head.is_empty() and letters.starts_with(gap.head.first_chars(1))
  has_tail = not gap.tail.is_empty() and letters.ends_with(gap.tail)
  letters == gap.hidden or (letters.size <= gap.hidden.size and not has_head and not has_tail)
}
