fn pick(pattern: Pattern, model: Str, familiar: List<Text> = []) -> Text? {
  related_word(pattern, model, familiar)?.word
}

test "the new word has the same letters or ending as hers" {
  expect pick(:ai_ay, "train") == "snail" and pick(:ai_ay, "Monday") == "clay"
  expect pick(:doubling, "hopping") == "clapping" and pick(:doubling, "stopped") == "grabbed"
}

test "another form of a familiar word isn't new" {
  expect pick(:ai_ay, "train", familiar: ["snails"]) == "tail"
  expect pick(:doubling, "hopping", familiar: ["clapped"]) == "skipping"
  expect pick(:ie_ei, "ceiling", familiar: ["receiving"]) == "deceive"
}

test "no word is new that she has met as part of a phrase" {
  pattern = each(Pattern.all)
  (before, after) = each(("ice ", ""), ("T-", "s"), ("o'", ""), ("", "'s"), ("a ", "-up"))
  phrases = asked_examples(pattern).map(example => "{before}{example.word}{after}".lower_ascii())
  expect pick(pattern, "", familiar: phrases) is none
}

test "when the bank runs out, nothing is repeated" {
  familiar = asked_examples(:dge).map(example => example.word)
  expect pick(:dge, "lodge", familiar: familiar) is none
  expect pick(:dge, "lodge", familiar: familiar[1..]) == "fridge"
}

test "every pattern gives a dozen words, one after another" {
  pattern = each(Pattern.all)
  var familiar = List<Text>()
  while pick(pattern, "", familiar: familiar) is some(word) { familiar.push(word) }
  expect familiar.size >= 12
}
