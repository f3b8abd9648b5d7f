// Picks a word from the bank to test a pattern with.
import ./bank { asked_examples }
import ./example { Example }
import ./pattern { Pattern }
import ./sites { plain_letters, sites_of }

// This is none once she has met all of the pattern's words. It prefers one with the same letters or
// ending as `model`, and otherwise takes them in the bank's order.
pub fn related_word(pattern: Pattern, model: Str, familiar: [Text]) -> Example? {
  claim if result is some(example) {
    example.pattern == pattern and not familiar.has(example.word)
  }

  // It finds a word whenever the bank has a fresh one, and takes no other.
  claim if result is some(example) {
    asked_examples(pattern).has(example) and is_fresh(example, familiar)
  } else {
    every example in asked_examples(pattern) { not is_fresh(example, familiar) }
  }

  fresh =
    asked_examples(pattern).filter(example => not familiar.any(word => has_stem_of(word, example)))
  wanted = key_letters(model, pattern)
  index = fresh.find_where(example => key_letters(example.word, pattern) == wanted) else 0
  fresh.get(index)
}

// The word, or a part of it, begins as the example does, up to its ending or its last e.
pub spec fn is_form_of(word: Str, example: Example) -> Bool {
  opaque
  ending = if example.cue is :sum(_, added) { added } else { "e" }
  stem = example.word.trim_suffix(ending)
  word.starts_with(stem) or any at in 0..word.size {
    word[at] is ' ' | '-' | '\'' and word.bytes[at + 1..].starts_with(stem)
  }
}

pub spec fn is_fresh(example: Example, familiar: [Text]) -> Bool {
  every word in familiar { not is_form_of(word, example) }
}

// "Hopped" isn't new after "hopping", nor "snail" after "snails", nor "clock" after "o'clock".
pub fn has_stem_of(familiar: Str, example: Example) -> Bool {
  claim result == is_form_of(familiar, example)

  stem = stem_of(example)
  for at, byte in familiar.bytes {
    if byte is ' ' | '-' | '\'' and familiar.bytes[at + 1..].starts_with(stem) { return true }
  }

  familiar.starts_with(stem)
}

fn stem_of(example: Example) -> Str {
  match example.cue {
    :sum(_, ending) => example.word.trim_suffix(ending)
    :gap(_) => example.word.trim_suffix("e")
  }
}

fn key_letters(word: Str, pattern: Pattern) -> Text? {
  site = try sites_of(word).first_where(site => site.pattern == pattern)
  match site.place {
    :join(sum) => sum.ending
    :letters(span) => Text(plain_letters(word)[span.from..span.to])
  }
}
