import ./diagnosis { troubles }
import ./sites { follows }
import ./splitting { sum_of }

test "every pattern has words to show, and a dozen others to test with" {
  pattern = each(Pattern.all)
  expect shown_examples(pattern).size == 2
  expect asked_examples(pattern).size >= 12
}

test "no word is in the bank twice" {
  expect Set.of(candidates.map(candidate => candidate.word)).size == candidates.size
}

test "every word in the bank follows its pattern" {
  expect candidates.filter(candidate => not follows(candidate.word, candidate.pattern)) == []
}

test "an exception can't be made into an example" {
  expect Example.checked("fixing", :doubling, :sum("fix", "ing")) is none
  expect Example.checked("sitting", :drop_e, :sum("sit", "ing")) is none
  expect Example.checked("sitting", :doubling, :sum("sit", "ing")) is not none
}

test "the hidden letters alone aren't taken for an answer, but the word is" {
  for example in candidates {
    expect not example.cue.is_only_filling(example.word)
    :gap(gap) = example.cue else continue
    expect example.cue.is_only_filling(gap.hidden)
  }
}

test "a sum is the one that the page would find in its word" {
  for example in candidates {
    :sum(root, ending) = example.cue else continue
    expect sum_of(example.word).map(sum => "{sum.root}+{sum.ending}") == "{root}+{ending}"
  }
}

test "a sentence hides its pattern's letters, and doesn't give its word away" {
  for example in candidates {
    :gap(gap) = example.cue else continue
    expect not "{gap.opening} {gap.closing}".lower_ascii().contains(example.word)
    found = troubles("{gap.head}{gap.tail}", example.word)
    expect (example.word, found.any(site => site.pattern == example.pattern))
      == (example.word, true)
  }
}

// Her familiar words are in lower case, so a word that began its sentence would never be among
// them.
test "every word in the bank is in lower case" {
  expect candidates.filter(candidate => candidate.word != candidate.word.lower_ascii()) == []
}
