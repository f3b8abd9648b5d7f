// Works out which patterns a misspelling is about.
import ./lineup { Column, distance, line_up }
import ./shapes { Span }
import ./sites { Place, Site, breaks, plain_letters, sites_of }
import ./slips { slips_in }
import ./sums { Join, Sum, joined, outline }

// The sites of the word that she got wrong. Capitals are no part of any pattern.
pub fn troubles(written: Str, word: Str) -> List<Site> {
  // A correction calls a word a rule breaker just when it is one, and otherwise teaches the
  // pattern.
  claim every site in result { site.is_exception == breaks(word, site.pattern) }

  (hers, right) = (plain_letters(written), plain_letters(word))
  letters = right.char_list()
  columns = line_up(hers.char_list(), letters)
  slips = slips_in(columns)
  suspects =
    sites_of(word).filter(site => not is_far_off(columns) or keeps_the_rest(hers, right, site))
  suspects.filter(site => {
    if site.place is :join(sum) and is_joined_wrongly(hers, right, sum) { return true }
    span = span_of(site.place) else return false
    slips.any(slip => {
      // In "tired" for "tried", she did change the y, and only put its i too soon.
      is_only_early = site.place is :join(_) and slip.is_swap and slip.at < span.from
      slip.touches(span, letters, site.is_exception) and not is_only_early
    })
  })
}

// A join has a letter of its own where it keeps an e, or keeps or changes a y.
fn span_of(place: Place) -> Span? {
  match place {
    :letters(span) => span
    :join(sum) => {
      keeps_e = sum.root.ends_with("e") and sum.join == :plain
      if not keeps_e and not outline(sum.root).ends_with("Cy") { return none }
      Span { from: sum.root.size - 1, to: sum.root.size }
    }
  }
}

// A different word, or a fistful of keys, says nothing about any pattern.
pub fn is_far_off(columns: [Column]) -> Bool {
  columns.count(column => column is :same(_) | :swapped(_, _)) * 3 < columns.size
}

// In a short word, one site can be most of the letters, as when "high" is written "hy".
fn keeps_the_rest(hers: Str, right: Str, site: Site) -> Bool {
  :letters(span) = site.place else return false
  hers.starts_with(right[..span.from]) and hers.ends_with(right[span.to..])
}

// Whether what she wrote is nearer to another way of joining the sum.
fn is_joined_wrongly(hers: Str, right: Str, sum: Sum) -> Bool {
  var rivals = Join.all.filter(join => join != sum.join).map(join => (sum.root, join))

  // She may both drop the e and double, as in "writting".
  if sum.root.strip_suffix("e") is some(stem) { rivals.push((stem, :doubled)) }

  for (root, join) in rivals {
    // "Hellping" is nearer to "helpping", but it isn't the p that she doubled. A k doubles as ck.
    is_doubled = hers.replace("ck", "kk").contains(root.last_bytes(1).repeat(2))
    if join == :doubled and not is_doubled { continue }
    rival = joined(root, sum.ending, join) else continue
    if distance(hers, rival) < distance(hers, right) { return true }
  }

  false
}
