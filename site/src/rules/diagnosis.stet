// Works out which patterns a misspelling is about.
import ./lineup { Column, distance, line_up }
import ./sites { Site, breaks, plain_letters, sites_of }
import ./slips { slips_in }
import ./sums { Join, Sum, joined }

// The sites of the word that she got wrong. Capitals are no part of any pattern.
pub fn troubles(written: Str, word: Str) -> List<Site> {
  // A correction calls a word a rule breaker just when it is one, and otherwise teaches the
  // pattern.
  claim every site in result { site.is_exception == breaks(word, site.pattern) }

  (hers, right) = (plain_letters(written), plain_letters(word))
  letters = right.char_list()
  columns = line_up(hers.char_list(), letters)
  slips = slips_in(columns)
  suspects =
    sites_of(word).filter(site => not is_far_off(columns) or keeps_the_rest(hers, right, site))
  suspects.filter(site => match site.place {
    :letters(span) => slips.any(slip => slip.touches(span, letters))
    :join(sum) => wrong_joins(sum).any(rival => distance(hers, rival) < distance(hers, right))
  })
}

// A different word, or a fistful of keys, says nothing about any pattern.
pub fn is_far_off(columns: [Column]) -> Bool {
  columns.count(column => column is :same(_)) * 3 < columns.size
}

// In a short word, one site can be most of the letters, as when "high" is written "hy".
fn keeps_the_rest(hers: Str, right: Str, site: Site) -> Bool {
  :letters(span) = site.place else return false
  hers.starts_with(right[..span.from]) and hers.ends_with(right[span.to..])
}

fn wrong_joins(sum: Sum) -> List<Text> {
  var rivals =
    Join.all.filter(join => join != sum.join).filter_map(join => joined(sum.root, sum.ending, join))

  // She may both drop the e and double, as in "writting".
  if sum.root.strip_suffix("e") is some(stem) and joined(stem, sum.ending, :doubled) is some(both) {
    rivals.push(both)
  }

  rivals
}
