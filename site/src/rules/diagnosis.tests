fn named_troubles(written: Str, word: Str) -> Text {
  found = troubles(written, word)
  found.map(site => "{if site.is_exception { "!" } else { "" }}{site.pattern.name}").join(" ")
}

test "a child's mistake is traced to its pattern" {
  for (written, word, expected) in [
    ("hoping", "hopping", "doubling"),
    ("hopeing", "hopping", "doubling"),
    ("stopt", "stopped", "doubling"),
    ("makeing", "making", "drop_e"),
    ("writting", "writing", "drop_e"),
    ("riteing", "writing", "drop_e silent"),
    ("lovly", "lovely", "keep_e"),
    ("safily", "safely", "keep_e"),
    ("babys", "babies", "y_to_i"),
    ("luckly", "luckily", "y_to_i"),
    ("storeys", "stories", "y_to_i"),
    ("carring", "carrying", "just_add"),
    ("jumpping", "jumping", "just_add"),
    ("trane", "train", "ai_ay"),
    ("beech", "beach", "ee_ea"),
    ("recieve", "receive", "ie_ei"),
    ("bote", "boat", "oa_ow"),
    ("poynt", "point", "oi_oy"),
    ("clowd", "cloud", "ou_ow"),
    ("nite", "night", "igh"),
    ("hy", "high", "igh"),
    ("duk", "duck", "ck"),
    ("cach", "catch", "tch"),
    ("brige", "bridge", "dge"),
    ("littel", "little", "le"),
    ("stashun", "station", "tion"),
  ] {
    expect (written, named_troubles(written, word)) == (written, expected)
  }
}

test "following a pattern into an exception is told apart from not knowing it" {
  expect named_troubles("wierd", "weird") == "!ie_ei"
  expect named_troubles("fixxing", "fixing") == "!doubling"
  expect named_troubles("truely", "truly") == "!keep_e"
  expect named_troubles("ritch", "rich") == "!tch"
}

test "a slip elsewhere in the word isn't blamed on its pattern" {
  for (written, word) in [
    ("hoppin", "hopping"),
    ("hobbing", "hopping"),
    ("HOPPING", "hopping"),
    ("macing", "making"),
    ("trrain", "train"),
    ("reseive", "receive"),
    ("litle", "little"),
    ("tabble", "table"),
    ("hellping", "helping"),
    ("danscing", "dancing"),
    ("acktion", "action"),
    ("ducks", "duck"),
    ("zzzzz", "train"),
    ("", "train"),
    ("train", "train"),
  ] {
    expect (written, named_troubles(written, word)) == (written, "")
  }
}

test "a word that's spelled right has no troubles" (word: Text, written: Text) {
  set_time_limit(120s)
  expect troubles(word, word).is_empty()
  expect troubles(written, word).all(site => sites_of(word).has(site))
}
