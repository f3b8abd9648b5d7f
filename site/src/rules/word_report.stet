// What a parent is told about one word: how often it was right, and which letters went wrong.
import ./attempt { Attempt }
import ./entry { Entry }
import ./lineup { line_up }
import ./slips { slips_in }

// A letter of the word, or if that's none, a place where she has put letters that don't belong.
pub data Spot { letter: Char?, misses: Int }

pub data WordReport { right: Int, misspellings: List<Text>, spelling: Text, spots: List<Spot> }

// Repeats are left out, since she had the answer in front of her a moment before.
pub fn report_on(entry: Entry, attempts: [Attempt]) -> WordReport {
  tries = attempts.filter(attempt => attempt.is_answer_to(entry) and attempt.task != :repeat)
  misses = tries.filter(attempt => not attempt.is_right())

  // The marks go on whichever of the line's spellings she was last aiming at. A blank aims at none.
  written = misses.filter(attempt => not attempt.is_blank())
  corrections = written.filter_map(attempt => attempt.correction)
  spelling = corrections.last_where(shown => entry.accepts(shown)) else entry.word
  WordReport {
    right: tries.size - misses.size,
    misspellings: misses.map(attempt => attempt.misspelling()),
    spelling,
    spots: spots_in(spelling, written),
  }
}

fn spots_in(spelling: Str, misses: [Attempt]) -> List<Spot> {
  letters = spelling.char_list()
  aimed_here = misses.filter(attempt => attempt.correction == spelling)
  slips = aimed_here.flat_map(attempt => slips_in(line_up(attempt.written.char_list(), letters)))
  var spots = List<Spot>()
  for at in 0..=letters.size {
    extras = slips.count(slip => slip.at == at and slip.needed.is_empty())
    if extras > 0 { spots.push(Spot { letter: none, misses: extras }) }
    letter = letters.get(at) else break
    spots.push(Spot {
      letter,
      misses: slips.count(slip => slip.at <= at < slip.at + slip.needed.char_count()),
    })
  }

  spots
}
