import unicode
import ./bank { asked_examples }
import ./pattern { Pattern }

test "a phrase is reworded only if it would give the word away" {
  expect Phrase.look_again.in_round(Entry { word: "zebra" }) == "Look again"
  expect Phrase.look_again.in_round(Entry { word: each("again", "look", "gain") }) == "Peek"
  expect Phrase.look_again.in_round(Entry { word: "look", variants: ["peek"] }) == "_____"
}

test "no one word rules out both wordings, which would leave a blank on a button" {
  for phrase in Phrase.all {
    for word in unicode.split_where(phrase.other, c => not unicode.is_letter(c)) {
      for from in 0..word.size {
        for to in from + 1..=word.size {
          part = word[from..to]
          expect (phrase, part, phrase.in_round(Entry { word: part }).has('_'))
            == (phrase, part, false)
        }
      }
    }
  }
}

test "every bank word's card can say that it's from a while ago" {
  for example in asked_examples(each(Pattern.all)) {
    expect Phrase.returning_word.in_round(Entry { word: example.word }).contains("from a while ago")
  }
}

fn lines_of(words: Str) -> List<Entry> { words.words().map(word => Entry { word }) }

test "a test's phrase gives none of its words away, and is never left empty" {
  expect Phrase.hear.in_test(lines_of("zebra lion")) == "Hear it"
  expect Phrase.hear.in_test(lines_of("zebra ear")) == "Repeat"
  expect Phrase.hear.in_test(lines_of("eat it")) == "♪"
  for sign in Phrase.all.filter_map(phrase => phrase.sign) {
    expect not sign.char_list().any(unicode.is_letter)
  }
}

test "no one word brings a test's phrase down to its sign" {
  for phrase in Phrase.all.filter(it => it.sign is not none) {
    other = phrase.other_in_test()
    for from in 0..other.size {
      for to in from + 1..=other.size {
        part = other[from..to]
        if not part.char_list().all(unicode.is_letter) { break }
        expect [phrase.usual, other].has(phrase.in_test(lines_of(part)))
      }
    }
  }
}
