// Works out which sum a word is, if it's one at all.
import ./roots
import ./sums { Join, Sum, ends_in_lone_consonant, joined, outline }

const endings = [
  "ing", "ed", "es", "er", "est", "en", "ly", "ness", "ful", "less", "ment", "able", "ous", "th",
  "ty", "y",
]

// The word has to be in lower case.
pub fn sum_of(word: Str) -> Sum? {
  if roots.lookalikes.has(word) { return none }

  // Regular sums come first, so that "staring" is from "stare" and not from "star".
  candidates = possible_sums(word).sorted_by(sum => sum.is_exception())
  if candidates.first_where(is_listed) is some(sum) { return sum }
  candidates.first_where(is_plain_to_see)
}

// Every sum that would spell this word, whether or not its root is real.
fn possible_sums(word: Str) -> List<Sum> {
  var found = List<Sum>()
  for ending in endings {
    stem = word.strip_suffix(ending) else continue
    if stem.size < 2 { continue }
    for join in Join.all {
      root = root_of(stem, join)
      if joined(root, ending, join) == word { found.push(Sum { root, ending, join }) }
    }
  }

  found
}

fn root_of(stem: Str, join: Join) -> Text {
  match join {
    :plain => stem
    :doubled => stem.first_bytes(stem.size - 1)
    :e_dropped => "{stem}e"
    :y_changed => "{stem.first_bytes(stem.size - 1)}y"
  }
}

fn is_listed(sum: Sum) -> Bool {
  roots.other_sums.has("{sum.root}+{sum.ending}") or match sum.ending {
    "ing" | "ed" => roots.verbs.has(sum.root)
    "er" | "est" | "ly" | "ness" => roots.adjectives.has(sum.root)
    else => false
  }
}

// Before the commonest endings, a change in spelling gives the root away.
fn is_plain_to_see(sum: Sum) -> Bool {
  match (sum.join, sum.ending[..]) {
    (:doubled, "ing" | "ed") =>
      ends_in_lone_consonant(sum.root) and ends_in_any(sum.root, "b d g m n p t")
    (:e_dropped, "ing" | "ed") => needs_its_e(sum.root)
    (:y_changed, "ed" | "es" | "est" | "ness") =>
      sum.root.size > 2 and outline(sum.root).ends_with("Cy")
    else => false
  }
}

// Without its e, such a root would be an unlikely English verb, or would have been doubled.
fn needs_its_e(root: Str) -> Bool {
  stem = root.trim_suffix("e")
  vowel_count = outline(stem).count("V")
  if vowel_count == 0 or stem.ends_with("x") { return false }
  if ends_in_any(root, "ce ve dge rge eeze ase ause ble ckle dle fle gle ple tle zle") {
    return true
  }

  if not ends_in_lone_consonant(stem) { return false }
  vowel_count == 1
    or ends_in_any(root, "ake ate aze ide ike ine ire ise ize ose ude ute come sure ture")
}

fn ends_in_any(root: Str, choices: Str) -> Bool {
  choices.words().list().any(choice => root.ends_with(choice))
}
