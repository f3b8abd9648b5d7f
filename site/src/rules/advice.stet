// What she's told to mend in a misspelling.
import unicode
import ./diagnosis { is_far_off }
import ./lineup { line_up }
import ./slips { Slip, named, slips_in }

// More than this is too much to take in at once.
const max_steps_told = 3

// A step is one sentence of advice. The last two kinds are each told in place of two slips.
type Step = mend(Slip) | move(letters: Text) | trade(first: Text, second: Text)

pub fn advice(written: Str, word: Str) -> Text {
  columns = line_up(written.char_list(), word.char_list())
  steps = steps_for(slips_in(columns))
  if steps.is_empty() { return "Every letter is right." }
  if steps.size > max_steps_told or (steps.size > 1 and is_far_off(columns)) {
    return "Take a good look at the whole word."
  }

  steps.map(step => step.sentence(word)).join(" ")
}

fn Step.sentence(self, word: Str) -> Text {
  match self {
    :mend(slip) => slip.advice(word)
    :move(letters) => "Move the {named(letters)}."
    :trade(first, second) => "Swap the {named(first)} and the {named(second)}."
  }
}

fn steps_for(slips: [Slip]) -> List<Step> {
  // No slip that she's told of takes back another.
  claim every step in result {
    every later in result {
      if step is :mend(one) and later is :mend(other) { not contradicts(one, other) }
    }
  }

  var steps = slips.map(slip => Step.mend(slip))
  while find_clash(steps) is some(clash) {
    (for_one, for_other) = settle(clash.one, clash.other)
    var groups = steps.map(step => List.filled(1, step))
    groups[clash.one_at] = for_one
    groups[clash.other_at] = for_other
    steps = groups.flat_map(group => group)
  }

  steps
}

data Clash { one_at: Int, one: Slip, other_at: Int, other: Slip }

fn find_clash(steps: [Step]) -> Clash? {
  for one_at, step in steps {
    :mend(one) = step else continue
    for other_at, later in steps {
      if later is :mend(other) and contradicts(one, other) {
        return Clash { one_at, one, other_at, other }
      }
    }
  }

  none
}

fn contradicts(one: Slip, other: Slip) -> Bool {
  are_opposite(one, other) or stray_letter(one, other) is not none
}

fn are_opposite(one: Slip, other: Slip) -> Bool {
  one.needed == other.written and one.written == other.needed
}

// Finds a letter that's missing in one slip and extra in the other, and gives its place in each.
fn stray_letter(missing: Slip, extra: Slip) -> (Int, Int)? {
  if not missing.written.is_empty() or not extra.needed.is_empty() { return none }
  extras = extra.written.char_list().map(unicode.lower_char)
  for at, letter in missing.needed.char_list() {
    if extras.find(unicode.lower_char(letter)) is some(found) { return (at, found) }
  }

  none
}

// Gives the steps that take the place of each of two slips that contradict each other.
fn settle(one: Slip, other: Slip) -> (List<Step>, List<Step>) {
  if are_opposite(one, other) {
    is_stray = one.needed.is_empty() or other.needed.is_empty()
    return (
      [if is_stray { :move(one.needed + other.needed) } else { :trade(one.needed, other.needed) }],
      [],
    )
  }

  // Only one of their letters has strayed. Those on each side of it are still missing, or extra.
  (at, found) = stray_letter(one, other) else panic("the slips contradict each other")
  (missing, extra) = (one.needed.char_list(), other.written.char_list())
  (
    still_missing(one.at, missing[..at])
      + [Step.move("{missing[at]}")]
      + still_missing(one.at + at + 1, missing[at + 1..]),
    still_extra(other.at, extra[..found]) + still_extra(other.at, extra[found + 1..]),
  )
}

fn still_missing(at: Int, letters: [Char]) -> List<Step> {
  if letters.is_empty() { [] } else { [:mend(Slip { at, needed: Text.from_chars(letters) })] }
}

fn still_extra(at: Int, letters: [Char]) -> List<Step> {
  if letters.is_empty() { [] } else { [:mend(Slip { at, written: Text.from_chars(letters) })] }
}
