// What she's told to mend in a misspelling. Every sentence of the advice is worded here.
import unicode
import ./diagnosis { is_far_off }
import ./lineup { line_up }
import ./slips { Slip, slips_in }

// More than this is too much to take in at once.
const max_steps_told = 3

// A step is one sentence of advice. The last two kinds are each told in place of two slips.
type Step = mend(Slip) | move(letters: Text) | trade(first: Text, second: Text)

pub fn advice(written: Str, word: Str) -> Text {
  columns = line_up(written.char_list(), word.char_list())
  steps = steps_for(slips_in(columns))
  if steps.is_empty() { return "Every letter is right." }
  if steps.size > max_steps_told or (steps.size > 1 and is_far_off(columns)) {
    return "Take a good look at the whole word."
  }

  steps.map(step => step.sentence(word)).join(" ")
}

fn Step.sentence(self, word: Str) -> Text {
  match self {
    :mend(slip) => how_to_mend(slip, word)
    :move(letters) => "Move the {letters_or_name(letters)}."
    :trade(first, second) => "Swap the {letters_or_name(first)} and the {letters_or_name(second)}."
  }
}

fn how_to_mend(slip: Slip, word: Str) -> Text {
  Slip { at, written, needed, is_swap } = slip
  previous = word.first_chars(at)
  if needed.is_empty() {
    if previous.ends_with(written.repeat(2)) { return "That's one {written} too many." }
    if previous.ends_with(written) { return "Just one {written} here." }
    return "Leave out the {letters_or_name(written)}."
  }

  if written.is_empty() {
    if previous.ends_with(needed) and needed.size == 1 { return "Double the {needed}." }
    return "The {letters_or_name(needed)} is missing."
  }

  if unicode.lower(written) == unicode.lower(needed) {
    size = if needed == unicode.lower(needed) { "small" } else { "capital" }
    if needed.char_count() == 1 { return "It needs a {size} {needed}." }
    return "Check the capital letters."
  }

  if is_swap {
    if needed.has(' ') { return "Move the space." }
    return "Swap them: {needed}, not {written}."
  }

  "Write {letters_or_name(needed)}, not {letters_or_name(written)}."
}

// A sentence calls a mark or a space by its name, since she could overlook it there.
fn letters_or_name(letters: Str) -> Text {
  match letters {
    "'" => "apostrophe"
    "-" => "hyphen"
    " " => "space"
    else => letters
  }
}

fn steps_for(slips: [Slip]) -> List<Step> {
  // No slip that she's told of takes back another.
  claim every step in result {
    every later in result {
      if step is :mend(one) and later is :mend(other) { not contradicts(one, other) }
    }
  }

  var steps = slips.map(slip => Step.mend(slip))
  while find_clash(steps) is some(clash) { steps = without_clash(steps, clash) }
  steps
}

data Clash { one_at: Int, one: Slip, other_at: Int, other: Slip }

fn find_clash(steps: [Step]) -> Clash? {
  for one_at, step in steps {
    :mend(one) = step else continue
    for other_at, later in steps {
      if later is :mend(other) and contradicts(one, other) {
        return Clash { one_at, one, other_at, other }
      }
    }
  }

  none
}

fn without_clash(steps: [Step], clash: Clash) -> List<Step> {
  (for_one, for_other) = settle(clash.one, clash.other)
  var settled = List<Step>()
  for at, step in steps {
    if at == clash.one_at {
      settled.extend(for_one)
    } else if at == clash.other_at {
      settled.extend(for_other)
    } else {
      settled.push(step)
    }
  }

  settled
}

fn contradicts(one: Slip, other: Slip) -> Bool {
  are_opposite(one, other) or stray_letter(one, other) is not none
}

fn are_opposite(one: Slip, other: Slip) -> Bool {
  one.needed == other.written and one.written == other.needed
}

// Finds a letter that's missing in one slip and extra in the other, and gives its place in each.
fn stray_letter(missing: Slip, extra: Slip) -> (Int, Int)? {
  if not missing.written.is_empty() or not extra.needed.is_empty() { return none }
  extras = extra.written.char_list().map(unicode.lower_char)
  for at, letter in missing.needed.char_list() {
    if extras.find(unicode.lower_char(letter)) is some(found) { return (at, found) }
  }

  none
}

// Gives the steps that take the place of each of two slips that contradict each other.
fn settle(one: Slip, other: Slip) -> (List<Step>, List<Step>) {
  if are_opposite(one, other) {
    is_stray = one.needed.is_empty() or other.needed.is_empty()
    return (
      [if is_stray { :move(one.needed + other.needed) } else { :trade(one.needed, other.needed) }],
      [],
    )
  }

  // Only one of their letters has strayed. Those on each side of it are still missing, or extra.
  (at, found) = stray_letter(one, other) else panic("the slips contradict each other")
  (missing, extra) = (one.needed.char_list(), other.written.char_list())
  (
    still_missing(one.at, missing[..at])
      + [Step.move("{missing[at]}")]
      + still_missing(one.at + at + 1, missing[at + 1..]),
    still_extra(other.at, extra[..found]) + still_extra(other.at, extra[found + 1..]),
  )
}

fn still_missing(at: Int, letters: [Char]) -> List<Step> {
  if letters.is_empty() { [] } else { [:mend(Slip { at, needed: Text.from_chars(letters) })] }
}

fn still_extra(at: Int, letters: [Char]) -> List<Step> {
  if letters.is_empty() { [] } else { [:mend(Slip { at, written: Text.from_chars(letters) })] }
}
