// What she's told to mend in a misspelling.
import ./diagnosis { is_far_off }
import ./lineup { line_up }
import ./slips { slips_in }

// More than this is too much to take in at once.
const max_slips_told = 3

pub fn advice(written: Str, word: Str) -> Text {
  columns = line_up(written.char_list(), word.char_list())
  slips = slips_in(columns)
  if slips.is_empty() { return "Every letter is right." }
  if slips.size > max_slips_told or (slips.size > 1 and is_far_off(columns)) {
    return "Take a good look at the whole word."
  }

  slips.map(slip => slip.advice(word)).join(" ")
}
