fn described(word: Str) -> Text {
  sum = sum_of(word) else return "no sum"
  "{sum.root}+{sum.ending} {if sum.is_exception() { "breaks" } else { "follows" }} {sum.pattern().name}"
}

test "a word is split into its root and its ending" {
  for (word, expected) in [
    ("hopping", "hop+ing follows doubling"),
    ("quitting", "quit+ing follows doubling"),
    ("swimming", "swim+ing follows doubling"),
    ("beginning", "begin+ing follows doubling"),
    ("biggest", "big+est follows doubling"),
    ("sunny", "sun+y follows doubling"),
    ("hoping", "hope+ing follows drop_e"),
    ("staring", "stare+ing follows drop_e"),
    ("smiled", "smile+ed follows drop_e"),
    ("squabbling", "squabble+ing follows drop_e"),
    ("decorating", "decorate+ing follows drop_e"),
    ("freezing", "freeze+ing follows drop_e"),
    ("arguing", "argue+ing follows drop_e"),
    ("hopeful", "hope+ful follows keep_e"),
    ("babies", "baby+es follows y_to_i"),
    ("nastiest", "nasty+est follows y_to_i"),
    ("happiness", "happy+ness follows y_to_i"),
    ("crying", "cry+ing follows just_add"),
    ("played", "play+ed follows just_add"),
    ("adding", "add+ing follows just_add"),
    ("snowing", "snow+ing follows just_add"),
    ("sadly", "sad+ly follows just_add"),
  ] {
    expect described(word) == expected
  }
}

test "a sum that the tips would get wrong is an exception" {
  for (word, expected) in [
    ("fixing", "fix+ing breaks doubling"),
    ("opened", "open+ed breaks doubling"),
    ("noticeable", "notice+able breaks drop_e"),
    ("dyeing", "dye+ing breaks drop_e"),
    ("truly", "true+ly breaks keep_e"),
    ("argument", "argue+ment breaks keep_e"),
    ("ninth", "nine+th breaks keep_e"),
    ("shyness", "shy+ness breaks y_to_i"),
    ("daily", "day+ly breaks just_add"),
  ] {
    expect described(word) == expected
  }
}

test "a word that only looks like a sum isn't split" {
  lookalikes = """
    dinner water pudding during morning thing string bed sled seed hundred movies pies tied dying
    priest ceiling baby ing
    """
  for word in lookalikes.words() { expect (word, described(word)) == (word, "no sum") }
}

test "no e is invented for a root that never had one" {
  word = each("repeating", "avoided", "colored", "blossomed", "murmured", "taxing", "explained")
  expect sum_of(word)?.join != :e_dropped
}

test "any text can be tried" (text: Text) {
  if sum_of(text) is some(sum) { expect joined(sum.root, sum.ending, sum.join) == text }
}
