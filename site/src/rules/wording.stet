// What the page itself says around a hidden word. School lists have "again", "right" and "it", so
// each phrase has another wording, for when the usual one would spell the word for her.
import ./blanking { covered_text, hides }
import ./entry { Entry }

// All of a practice test's words are hidden at once, and between them they may rule out both
// wordings. So each phrase that a test draws also has a sign, with no letters.
pub table Phrase | usual: Str                         | other: Str                                | sign: Str? = none {
  // A round and a test both draw these.
  page_name      | "Look, Cover, Spell"               | "Word practice"                           | "✎"
  position       | "Word"                             | "Step"                                    | "#"
  out_of         | "of"                               | "/"                                       | "/"
  hear           | "Hear it"                          | "Listen"                                  | "♪"
  answer_field   | "Your spelling"                    | "Answer"                                  | "✎"
  dismiss        | "Dismiss"                          | "Close"                                   | "✕"
  no_voice       | "This device has no English voice to say it with." | "Speech won't work here." | "♪ ✕"
  not_saved      | "Your changes couldn't be saved on this device." | "Storage has failed."       | "⚠"

  // Only a round draws these.
  first_try      | "Spell it from memory"             | "Your turn"
  retype         | "Now put it right"                 | "Try once more"
  new_word       | "A new word! Can you work it out?" | "Here's something different"
  returning_word | "A word from a while ago! Can you work it out?" | "Remember this one?"
  how_to_join    | "Join them to make one word."      | "Add both parts."
  how_to_fill    | "Some letters are hidden. Write the whole word." | "Spell it in full."
  only_filled    | "Write the whole word, not just the hidden letters." | "Please spell it in full."
  nothing_typed  | "Type the word first."             | "Your answer is blank."
  check          | "Check"                            | "Done"
  look_again     | "Look again"                       | "Peek"
  stop_round     | "Stop for now"                     | "Take a break"
  cover          | "The word is covered"              | "A sticky note"

  // Only a test draws these.
  blank          | "blank"                            | "empty"                                   | "∅"
  listen         | "Listen to your grown-up."         | "Ears open!"                              | "♪"
  back           | "Back"                             | "Previous"                                | "−1"
  next           | "Next"                             | "Forward"                                 | "+1"
  hand_in        | "Hand it in"                       | "Submit"                                  | "✓"
  ask_hand_in    | "Hand it in with blanks?"          | "Submit unfinished?"                      | "∅ ✓ ?"
  hand_in_detail | "A blank counts as a miss."        | "Empty answers score zero."               | "∅ = 0"
  do_hand_in     | "Yes, hand it in"                  | "Submit anyway"                           | "✓"
  stop_test      | "Stop"                             | "Quit"                                    | "✕"
  ask_stop       | "Stop this test?"                  | "Really quit?"                            | "✕ ?"
  stop_detail    | "Nothing will be saved."           | "Answers get erased."                     | "⚠"
  do_stop        | "Yes, stop"                        | "Quit anyway"                             | "✕"
  keep_going     | "Keep going"                       | "Cancel"                                  | "↩"
}

fn Phrase.other_in_test(self) -> Str {
  match self {
    :page_name => "Dictation"
    :position => "Number"
    :hear => "Repeat"
    else => @other
  }
}

pub fn Phrase.in_round(self, entry: Entry) -> Text {
  claim hides(result, entry)

  usual = covered_text(@usual, [entry])
  if usual == @usual { usual } else { covered_text(@other, [entry]) }
}

pub fn Phrase.in_test(self, lines: [Entry]) -> Text {
  claim every line in lines { hides(result, line) }

  sign = @sign else return ""  // No test draws it, so it isn't worth wording.
  for text in [@usual, @other_in_test(), sign] {
    if covered_text(text, lines) == text { return text }
  }

  ""
}
