// Finds the patterns in a word, and whether it follows or breaks each.
import ./families { Family, families }
import ./pattern { Pattern }
import ./shapes { Shape, Span }
import ./splitting { sum_of }
import ./sums { Sum }

pub type Place = letters(Span) | join(Sum)

// A site is the part of a word that a pattern is about. A span counts characters, not bytes.
pub data Site { pattern: Pattern, place: Place, is_exception: Bool }

pub fn sites_of(word: Str) -> List<Site> {
  // A word that breaks a pattern is never also tagged or explained as following it.
  claim every site in result {
    every other in result {
      site.pattern != other.pattern or site.is_exception == other.is_exception
    }
  }

  letters = plain_letters(word)
  var sites = List<Site>()
  if sum_of(letters) is some(sum) {
    sites.push(Site { pattern: sum.pattern(), is_exception: sum.is_exception(), place: :join(sum) })
  }

  for index, family in families {
    // No two families have the same pattern, and none has a sum's.
    invariant every site in sites {
      every later in index..families.size { families[later].pattern != site.pattern }
    }

    sites.append(family_sites(family, letters))
  }

  sites
}

pub fn follows(word: Str, pattern: Pattern) -> Bool {
  claim if result { not breaks(word, pattern) }

  sites_of(word).any(site => site.pattern == pattern) and not breaks(word, pattern)
}

pub fn breaks(word: Str, pattern: Pattern) -> Bool {
  sites_of(word).any(site => site.pattern == pattern and site.is_exception)
}

pub fn patterns_followed(words: [Text]) -> List<Pattern> {
  claim every pattern in result {
    any word in words { follows(word, pattern) }
  }

  sites = words.flat_map(word => sites_of(word))
  Pattern.all.filter(
    pattern => sites.any(site => site.pattern == pattern and not site.is_exception)
  )
}

// Gives the word in lower case, with one byte for each character.
pub fn plain_letters(word: Str) -> Text {
  var letters = ""
  for letter in word.lower_ascii().chars {
    letters.push_char(if letter is 'a'..='z' { letter } else { '?' })
  }

  letters
}

fn family_sites(family: Family, letters: Str) -> List<Site> {
  claim every site in result {
    site.pattern == family.pattern and site.is_exception == result[0].is_exception
  }

  exceptions = spans_in(letters, family.exceptions, family.lookalikes)
  is_exception = not exceptions.is_empty()
  spans = if is_exception {
    exceptions
  } else {
    spans_in(letters, family.members, family.lookalikes)
  }

  spans.map(span => Site { pattern: family.pattern, place: :letters(span), is_exception })
}

fn spans_in(letters: Str, wanted: [Shape], unwanted: [Shape]) -> List<Span> {
  var spans = List<Span>()
  for span in wanted.flat_map(shape => shape.spans_in(letters)) {
    is_lookalike = unwanted.any(shape => shape.spans_in(letters).has(span))
    if not is_lookalike and not spans.has(span) { spans.push(span) }
  }

  spans
}
