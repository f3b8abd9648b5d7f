// The page's own text, reworded if it would spell a word that a round or a test is hiding.
import ./dictation
import ./drill
import ./rules/wording { Phrase }

pub fn worded(phrase: Phrase) -> Text {
  drill.session?.wording(phrase) else dictation.taken?.wording(phrase) else phrase.usual
}
