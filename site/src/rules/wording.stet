// What the page itself says around a hidden word. School lists have "again", "right" and "it", so
// each phrase has a second wording, for when the usual one would spell the word for her.
import ./entry { Entry }
import ./sentence { covered_text, hides }

pub table Phrase | usual: Str                         | other: Str {
  page_name      | "Look, Cover, Spell"               | "Word practice"
  first_try      | "Spell it from memory"             | "Your turn"
  retype         | "Now put it right"                 | "Try once more"
  new_word       | "A new word! Can you work it out?" | "Here's something different"
  returning_word | "A word from a while ago! Can you work it out?" | "Remember this one?"
  how_to_join    | "Join them to make one word."      | "Add both parts."
  how_to_fill    | "Some letters are hidden. Write the whole word." | "Spell it in full."
  only_filled    | "Write the whole word, not just the hidden letters." | "Please spell it in full."
  nothing_typed  | "Type the word first."             | "Your answer is blank."
  no_voice       | "This device has no English voice to say it with." | "Speech won't work here."
  check          | "Check"                            | "Done"
  look_again     | "Look again"                       | "Peek"
  hear           | "Hear it"                          | "Listen"
  stop           | "Stop for now"                     | "Take a break"
  cover          | "The word is covered"              | "A sticky note"
  answer_field   | "Your spelling"                    | "Answer"
  position       | "Word"                             | "Step"
  out_of         | "of"                               | "/"
}

pub fn Phrase.hiding(self, entry: Entry) -> Text {
  claim hides(result, entry)

  usual = covered_text(@usual, entry)
  if usual == @usual { usual } else { covered_text(@other, entry) }
}
