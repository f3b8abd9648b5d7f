import ./bank { asked_examples }
import ./example { Example }
import ./pattern { Pattern }

fn named_troubles(written: Str, word: Str) -> Text {
  found = troubles(written, word)
  found.map(site => "{if site.is_exception { "!" } else { "" }}{site.pattern.name}").join(" ")
}

test "a child's mistake is traced to its pattern" {
  for (written, word, expected) in [
    ("hoping", "hopping", "doubling"),
    ("hopeing", "hopping", "doubling"),
    ("stopt", "stopped", "doubling"),
    ("makeing", "making", "drop_e"),
    ("backing", "baking", "drop_e"),
    ("writting", "writing", "drop_e"),
    ("riteing", "writing", "drop_e silent"),
    ("lovly", "lovely", "keep_e"),
    ("safily", "safely", "keep_e"),
    ("babys", "babies", "y_to_i"),
    ("luckly", "luckily", "y_to_i"),
    ("storeys", "stories", "y_to_i"),
    ("carring", "carrying", "just_add"),
    ("jumpping", "jumping", "just_add"),
    ("trane", "train", "ai_ay"),
    ("beech", "beach", "ee_ea"),
    ("recieve", "receive", "ie_ei"),
    ("bote", "boat", "oa_ow"),
    ("poynt", "point", "oi_oy"),
    ("clowd", "cloud", "ou_ow"),
    ("nite", "night", "igh"),
    ("hy", "high", "igh"),
    ("duk", "duck", "ck"),
    ("duckk", "duck", "ck"),
    ("cach", "catch", "tch"),
    ("brige", "bridge", "dge"),
    ("littel", "little", "le"),
    ("stashun", "station", "tion"),
  ] {
    expect (written, named_troubles(written, word)) == (written, expected)
  }
}

test "following a pattern into an exception is told apart from not knowing it" {
  expect named_troubles("wierd", "weird") == "!ie_ei"
  expect named_troubles("fixxing", "fixing") == "!doubling"
  expect named_troubles("truely", "truly") == "!keep_e"
  expect named_troubles("ritch", "rich") == "!tch"
}

test "a slip elsewhere in the word isn't blamed on its pattern" {
  for (written, word) in [
    ("hoppin", "hopping"),
    ("hobbing", "hopping"),
    ("HOPPING", "hopping"),
    ("macing", "making"),
    ("trrain", "train"),
    ("reseive", "receive"),
    ("litle", "little"),
    ("tabble", "table"),
    ("hellping", "helping"),
    ("danscing", "dancing"),
    ("acktion", "action"),
    ("ducks", "duck"),
    ("tired", "tried"),
    ("craeful", "careful"),
    ("zzzzz", "train"),
    ("", "train"),
    ("train", "train"),
  ] {
    expect (written, named_troubles(written, word)) == (written, "")
  }
}

fn is_blamed(written: Str, example: Example) -> Bool {
  troubles(written, example.word).any(site => site.pattern == example.pattern)
}

test "losing or changing the e or y where a sum joins is a miss of its pattern" {
  for example in asked_examples(each(Pattern.keep_e, Pattern.y_to_i, Pattern.just_add)) {
    :sum(root, ending) = example.cue else panic("these patterns have only sums")

    // After a vowel, a y is half of a vowel pair.
    if root.last_bytes(1) is not "e" | "y" or root.last_bytes(2) is "ay" | "oy" { continue }
    for instead in ["", "a", "e", "i", "y", "ey"] {
      written = "{root[..root.size - 1]}{instead}{ending}"
      expect (written, is_blamed(written, example)) == (written, written != example.word)
    }
  }
}

// The letters on each side of those that the bank says the pattern is about.
fn surroundings(example: Example) -> (Text, Text) {
  match example.cue {
    :gap(gap) => (gap.head, gap.tail)
    :sum(root, ending) => (root[..root.trim_suffix("e").size - 1], ending)
  }
}

test "doubling a consonant elsewhere, or adding an s, is never a miss of the pattern" {
  for example in asked_examples(each(Pattern.all)) {
    word = example.word
    (head, tail) = surroundings(example)
    var mistakes: List<Text> = ["{word}s"]
    for at, letter in word.bytes {
      is_elsewhere = at < head.size or at >= word.size - tail.size
      if is_elsewhere and not "aeiouy".has(letter) { mistakes.push("{word[..at + 1]}{word[at..]}") }
    }

    expect mistakes.filter(written => is_blamed(written, example)) == []
  }
}

test "swapping two letters elsewhere is never a miss of the pattern" {
  for example in asked_examples(each(Pattern.all)) {
    word = example.word
    (head, tail) = surroundings(example)
    for at in 0..word.size - 1 {
      if at + 2 > head.size and at < word.size - tail.size + 1 { continue }
      var letters = word.char_list()
      letters.swap(at, at + 1)
      written = Text.from_chars(letters)
      expect (written, is_blamed(written, example)) == (written, false)
    }
  }
}

test "a word that's spelled right has no troubles" (word: Text, written: Text) {
  set_time_limit(120s)
  expect troubles(word, word).is_empty()
  expect troubles(written, word).all(site => sites_of(word).has(site))
}
