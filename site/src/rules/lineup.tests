// Draws a lineup as in "cr[y>i]ed", "hop[+p]ing" for a missing letter, "mak[-e]ing" for an extra
// one, or "t[e~h][h~e]" for a swap.
fn drawn(written: Str, needed: Str) -> Text {
  line_up(written.char_list(), needed.char_list()).map(draw_column).join("")
}

fn draw_column(column: Column) -> Text {
  match column {
    :same(letter) => "{letter}"
    :wrong(written, needed) => "[{written}>{needed}]"
    :swapped(written, needed) => "[{written}~{needed}]"
    :missing(letter) => "[+{letter}]"
    :extra(letter) => "[-{letter}]"
  }
}

test "common mistakes are lined up as a teacher would" {
  expect drawn("hoping", "hopping") == "hop[+p]ing"
  expect drawn("makeing", "making") == "mak[-e]ing"
  expect drawn("recieve", "receive") == "rec[i~e][e~i]ve"
  expect drawn("frist", "first") == "f[r~i][i~r]st"
  expect drawn("apel", "apple") == "ap[+p][e~l][l~e]"
  expect drawn("cryed", "cried") == "cr[y>i]ed"
  expect drawn("rane", "rain") == "ra[+i]n[-e]"
  expect drawn("nee", "knee") == "[+k]nee"
  expect drawn("monday", "Monday") == "[m>M]onday"
  expect drawn("cafe", "café") == "caf[e>é]"
  expect drawn("neccesary", "necessary") == "nec[-c]es[+s]ary"
}

test "either side can be empty" {
  expect drawn("", "at") == "[+a][+t]"
  expect drawn("at", "") == "[-a][-t]"
  expect drawn("", "") == ""
}

type Letter = a | e | p | t
type ShortWord = List<Letter> where it.size <= 5

fn spelled(word: ShortWord) -> Text { word.map(letter => letter.name).join("") }

fn column_cost(column: Column) -> Int {
  match column {
    :same(_) => 0
    :wrong('a', 'e') | :wrong('e', 'a') | :wrong('p', 't') | :wrong('t', 'p') => 2
    :wrong(_, _) => 5
    :swapped(_, _) => 2
    else => 3
  }
}

// Tries every lineup that there is.
fn least_cost(written: [Char], needed: [Char]) -> Int {
  if written.is_empty() or needed.is_empty() { return 3 * (written.size + needed.size) }
  first = if written[0] == needed[0] { 0 } else { column_cost(:wrong(written[0], needed[0])) }
  with_gap = 3 + min(least_cost(written[1..], needed), least_cost(written, needed[1..]))
  least = min(with_gap, first + least_cost(written[1..], needed[1..]))
  is_swap = written.size > 1 and needed.size > 1 and written[..2].reversed() == needed[..2]
  if is_swap { min(least, 4 + least_cost(written[2..], needed[2..])) } else { least }
}

test "no lineup is closer" (first: ShortWord, second: ShortWord) {
  (written, needed) = (spelled(first).char_list(), spelled(second).char_list())
  least = least_cost(written, needed)
  expect line_up(written, needed).sum(column_cost) == least
  expect distance(spelled(first), spelled(second)) == least
}
