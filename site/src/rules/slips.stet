// Turns a lineup into slips, each of which is a swap or a run of other letters that went wrong.
import ./lineup { Column, is_vowel }
import ./shapes { Span }

// `at` counts the letters of the right spelling that come before the slip.
pub data Slip { at: Int, written: Text = "", needed: Text = "", is_swap: Bool = false }

pub fn slips_in(columns: [Column]) -> List<Slip> {
  var slips = List<Slip>(), at = 0
  for index, column in columns {
    if column is not :same(_) {
      is_swap = column is :swapped(_, _)
      is_in_a_run = index > 0 and columns[index - 1] is not :same(_)
      if not (is_in_a_run and slips[slips.size - 1].has_room(is_swap)) {
        slips.push(Slip { at, is_swap })
      }

      edit slip = slips[slips.size - 1]
      if column.written() is some(letter) { slip.written.push_char(letter) }
      if column.needed() is some(letter) { slip.needed.push_char(letter) }
    }

    if column is not :extra(_) { at += 1 }
  }

  slips
}

// A swap is a slip by itself, whatever went wrong beside it.
fn Slip.has_room(self, is_swap: Bool) -> Bool {
  if @is_swap { @needed.char_count() < 2 } else { not is_swap }
}

// An extra letter at the edge of a span belongs to it only if it could be part of the same sound,
// as the e is in "daye" but the second r isn't in "trrain".
pub fn Slip.touches(self, span: Span, word: [Char], is_exception: Bool) -> Bool {
  if not @needed.is_empty() {
    return @at < span.to and span.from < @at + @needed.char_count()
  }

  if not (span.from <= @at <= span.to) { return false }
  if span.from < @at < span.to { return true }
  extras = @written.char_list()
  if is_vowel(word[span.from]) { return extras.any(is_vowel) }

  // That's so of "duckk", and of following a pattern into "ritch", but not of "ducks" or "tabble".
  edge = word[if @at == span.from { span.from } else { span.to - 1 }]
  extras.any(letter => not is_vowel(letter) and (is_exception or letter == edge))
}
