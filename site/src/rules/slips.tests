import ./lineup { line_up }

fn advice_for(written: Str, word: Str) -> Text {
  slips = slips_in(line_up(written.char_list(), word.char_list()))
  slips.map(slip => slip.advice(word)).join(" ")
}

test "each slip is put into words" {
  expect advice_for("neccesary", "necessary") == "Just one c here. Double the s."
  expect advice_for("hoppping", "hopping") == "That's one p too many."
  expect advice_for("rane", "rain") == "The i is missing. Leave out the e."
  expect advice_for("recieve", "receive") == "Swap them: ei, not ie."
  expect advice_for("littels", "little") == "Swap them: le, not el. Leave out the s."
  expect advice_for("ifsrt", "first") == "Swap them: fi, not if. Swap them: rs, not sr."
  expect advice_for("ic ecream", "ice cream") == "Move the space."
  expect advice_for("cryed", "cried") == "Write i, not y."
  expect advice_for("dont", "don't") == "The apostrophe is missing."
  expect advice_for("monday", "Monday") == "It needs a capital M."
  expect advice_for("Cat", "cat") == "It needs a small c."
  expect advice_for("CAT", "cat") == "Check the capital letters."
  expect advice_for("cat", "cat") == ""
}

test "she's told to write just one only where the word has just one" {
  (before, repeated, after) =
    each(("ho", "p", "ing"), ("", "e", "l"), ("be", "l", ""), ("ba", "na", "s"))
  (needed, written) = (each(0..=2), each(0..=3))
  advice = advice_for(
    "{before}{repeated.repeat(written)}{after}",
    "{before}{repeated.repeat(needed)}{after}",
  )
  expect advice.contains("Just one") == (needed == 1 and written == 2)
}
