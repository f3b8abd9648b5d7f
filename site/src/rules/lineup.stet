// Lines up the letters that a child wrote with the right ones.

pub type Column =
  | same(Char)
  | wrong(written: Char, needed: Char)
  | swapped(written: Char, needed: Char)  // These come in twos.
  | missing(Char)
  | extra(Char)

pub fn Column.written(self) -> Char? {
  match self {
    :same(letter) | :wrong(letter, _) | :swapped(letter, _) | :extra(letter) => letter
    :missing(_) => none
  }
}

pub fn Column.needed(self) -> Char? {
  match self {
    :same(letter) | :wrong(_, letter) | :swapped(_, letter) | :missing(letter) => letter
    :extra(_) => none
  }
}

pub fn is_vowel(letter: Char) -> Bool { letter is 'a' | 'e' | 'i' | 'o' | 'u' | 'y' }

pub fn line_up(written: [Char], needed: [Char]) -> List<Column> {
  // One row is exactly what she wrote, and the other is exactly the word.
  claim result.filter_map(column => column.written()) == written
  claim result.filter_map(column => column.needed()) == needed

  // A letter is never marked wrong against itself.
  claim every column in result { column is :same(_) or column.written() != column.needed() }

  costs = Costs(written, needed)
  var columns = List<Column>(), w = 0, n = 0
  while w < written.size or n < needed.size {
    invariant 0 <= w <= written.size and 0 <= n <= needed.size
    invariant columns.filter_map(column => column.written()) == written[..w]
    invariant columns.filter_map(column => column.needed()) == needed[..n]

    move = costs.best_move(w, n)
    if move == :swap and starts_swapped(written[w..], needed[n..]) {
      columns.push(:swapped(written[w], needed[n]))
      columns.push(:swapped(written[w + 1], needed[n + 1]))
      w += 2
      n += 2
    } else if n == needed.size or (w < written.size and move == :skip_written) {
      columns.push(:extra(written[w]))
      w += 1
    } else if w == written.size or move == :skip_needed {
      columns.push(:missing(needed[n]))
      n += 1
    } else {
      columns.push(
        if written[w] == needed[n] { :same(needed[n]) } else { :wrong(written[w], needed[n]) }
      )
      w += 1
      n += 1
    }
  }

  columns
}

// How far apart two spellings are, which is the cost of their best lineup.
pub fn distance(written: Str, needed: Str) -> Int {
  Costs(written.char_list(), needed.char_list()).cells[0][0].cost
}

// A child is likelier to mistake one vowel for another than for a consonant. With these costs,
// "rane" is "rain" with an i missing and an e extra, and nothing explains a swap more cheaply.
const gap_cost = 3
const likely_mix_up_cost = 2
const unlikely_mix_up_cost = 5
const swap_cost = 4

fn pair_cost(written: Char, needed: Char) -> Int {
  if written == needed { return 0 }
  if is_vowel(written) == is_vowel(needed) { likely_mix_up_cost } else { unlikely_mix_up_cost }
}

// Whether the first two letters have changed places.
fn starts_swapped(written: [Char], needed: [Char]) -> Bool {
  [first, second, ..] = needed else return false
  first != second and written.get(0) == second and written.get(1) == first
}

type Move = swap | pair | skip_needed | skip_written
data Cell { cost: Int, move: Move }

// cells[w][n] has the cheapest way to line up written[w..] with needed[n..].
type Costs { cells: List<List<Cell>> }

fn Costs.new(written: [Char], needed: [Char]) -> Costs {
  done = Cell { cost: 0, move: :pair }
  var cells = List.filled(written.size + 1, List.filled(needed.size + 1, done))
  for w in reverse 0..=written.size {
    for n in reverse 0..=needed.size {
      var choices = List<Cell>()  // A tie goes to the earlier.
      if starts_swapped(written[w..], needed[n..]) {
        choices.push(Cell { cost: cells[w + 2][n + 2].cost + swap_cost, move: :swap })
      }

      if w < written.size and n < needed.size {
        cost = cells[w + 1][n + 1].cost + pair_cost(written[w], needed[n])
        choices.push(Cell { cost, move: :pair })
      }

      if n < needed.size {
        choices.push(Cell { cost: cells[w][n + 1].cost + gap_cost, move: :skip_needed })
      }

      if w < written.size {
        choices.push(Cell { cost: cells[w + 1][n].cost + gap_cost, move: :skip_written })
      }

      cells[w][n] = choices.min_by(choice => choice.cost) else done
    }
  }

  Costs { cells }
}

fn Costs.best_move(self, w: Int, n: Int) -> Move { @cells[w][n].move }
