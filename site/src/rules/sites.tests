// Lists a word's sites, with a ! before each exception.
fn described(word: Str) -> Text {
  sites_of(word)
    .map(site => {
      name = "{if site.is_exception { "!" } else { "" }}{site.pattern.name}"
      if site.place is :letters(span) { "{name} {span.from}-{span.to}" } else { name }
    })
    .join(", ")
}

test "each pattern is found at its own letters" {
  for (word, expected) in [
    ("rainbow", "ai_ay 1-3, oa_ow 5-7"),
    ("played", "just_add, ai_ay 2-4"),
    ("Monday", "ai_ay 4-6"),
    ("receiving", "drop_e, ie_ei 3-5"),
    ("knuckle", "ck 3-5, silent 0-1, le 5-7"),
    ("beekeeper", "ee_ea 1-3, ee_ea 4-6"),
    ("breathe", "ee_ea 2-4"),
    ("allow", "ou_ow 3-5"),
    ("café table", "le 8-10"),
    ("weight", "!ie_ei 1-3"),
    ("bowl", "!oa_ow 1-3"),
    ("flower", "!ou_ow 2-4"),
    ("gingerbread", "!ee_ea 8-10"),
  ] {
    expect (word, described(word)) == (word, expected)
  }
}

test "letters that are doing another job belong to no pattern" {
  for word in "chair captain going idea create board number soup could pie quiet question".words() {
    expect (word, described(word)) == (word, "")
  }
}

// These come from the usual classroom lists, and not from families.stet.
table well_known_exceptions(pattern: Pattern) -> Str {
  :doubling => "fixing boxed mixing visiting opened offering happened gardener"
  :drop_e   => "noticeable changeable courageous dyeing seeing being canoeing"
  :keep_e   => "truly duly argument ninth awful wholly judgment gently"
  :y_to_i   => "shyly slyness dryness crying"
  :just_add => "daily paid said laid"
  :ai_ay    => "said says again against plaid crayon crayons mayor they aisle"
  :ee_ea    => "bread instead already breakfast great steak heavy measured been"
  :ie_ei    => "weird Weirdly seize seized protein caffeine either neither species their science"
  :oa_ow    => "own owner bowl bowling cocoa broad abroad toe"
  :oi_oy    => "oyster loyal royalty voyage"
  :ou_ow    => "crowd crowded foul noun pronoun towel powder you touch young"
  :igh      => "eight weigh straight"
  :ck       => "trek yak music"
  :tch      => "much such rich which sandwich attach"
  :dge      => "veg"
  :silent   => "number acknowledge"
  :le       => "camel tunnel animal pencil"
  :tion     => "mission magician ocean cushion"
}

test "no well-known exception follows its pattern" {
  pattern = each(Pattern.all)
  for word in well_known_exceptions(pattern).words() {
    expect (word, follows(word, pattern)) == (word, false)
  }
}

test "a site lies inside its word" (word: Text) {
  set_time_limit(120s)
  for site in sites_of(word) {
    if site.place is :letters(span) { expect 0 <= span.from < span.to <= word.char_count() }
  }
}
