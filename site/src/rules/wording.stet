// What the page itself says around a hidden word. School lists have "again", "right" and "it", so
// each phrase has a second wording, for when the usual one would spell the word for her.
import ./entry { Entry }
import ./blanking { covered_text, hides }

pub table Phrase | usual: Str                         | other: Str {
  page_name      | "Look, Cover, Spell"               | "Word practice"
  first_try      | "Spell it from memory"             | "Your turn"
  retype         | "Now put it right"                 | "Try once more"
  new_word       | "A new word! Can you work it out?" | "Here's something different"
  returning_word | "A word from a while ago! Can you work it out?" | "Remember this one?"
  how_to_join    | "Join them to make one word."      | "Add both parts."
  how_to_fill    | "Some letters are hidden. Write the whole word." | "Spell it in full."
  only_filled    | "Write the whole word, not just the hidden letters." | "Please spell it in full."
  nothing_typed  | "Type the word first."             | "Your answer is blank."
  no_voice       | "This device has no English voice to say it with." | "Speech won't work here."
  not_saved      | "Your changes couldn't be saved on this device." | "Storage has failed."
  dismiss        | "Dismiss"                          | "Close"
  check          | "Check"                            | "Done"
  look_again     | "Look again"                       | "Peek"
  hear           | "Hear it"                          | "Listen"
  stop           | "Stop for now"                     | "Take a break"
  cover          | "The word is covered"              | "A sticky note"
  answer_field   | "Your spelling"                    | "Answer"
  position       | "Word"                             | "Step"
  out_of         | "of"                               | "/"
}

pub fn Phrase.hiding(self, entry: Entry) -> Text {
  claim hides(result, entry)

  usual = covered_text(@usual, [entry])
  if usual == @usual { usual } else { covered_text(@other, [entry]) }
}

// All of a practice test's words are hidden at once, and between them they may rule out both
// wordings. So each of its phrases also has a sign, with no letters.
pub table TestPhrase | usual: Str                  | other: Str                                 | sign: Str {
  page_name          | "Look, Cover, Spell"        | "Dictation"                                | "✎"
  position           | "Word"                      | "Number"                                   | "#"
  out_of             | "of"                        | "/"                                        | "/"
  blank              | "blank"                     | "empty"                                    | "∅"
  listen             | "Listen to your grown-up."  | "Ears open!"                               | "♪"
  hear               | "Hear it"                   | "Repeat"                                   | "♪"
  no_voice           | "This device has no English voice to say it with." | "Speech won't work here." | "♪ ✕"
  answer_field       | "Your spelling"             | "Answer"                                   | "✎"
  back               | "Back"                      | "Previous"                                 | "−1"
  next               | "Next"                      | "Forward"                                  | "+1"
  hand_in            | "Hand it in"                | "Submit"                                   | "✓"
  ask_hand_in        | "Hand it in with blanks?"   | "Submit unfinished?"                       | "∅ ✓ ?"
  hand_in_detail     | "A blank counts as a miss." | "Empty answers score zero."                | "∅ = 0"
  do_hand_in         | "Yes, hand it in"           | "Submit anyway"                            | "✓"
  stop               | "Stop"                      | "Quit"                                     | "✕"
  ask_stop           | "Stop this test?"           | "Really quit?"                             | "✕ ?"
  stop_detail        | "Nothing will be saved."    | "Answers get erased."                      | "⚠"
  do_stop            | "Yes, stop"                 | "Quit anyway"                              | "✕"
  not_saved          | "Your changes couldn't be saved on this device." | "Storage has failed." | "⚠"
  dismiss            | "Dismiss"                   | "Close"                                    | "✕"
  keep_going         | "Keep going"                | "Cancel"                                   | "↩"
}

pub fn TestPhrase.hiding(self, entries: [Entry]) -> Text {
  claim every entry in entries { hides(result, entry) }

  for text in [@usual, @other, @sign] {
    if covered_text(text, entries) == text { return text }
  }

  ""
}
