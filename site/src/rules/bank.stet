// The page's own words, from bank.txt. Under each pattern's heading, a line has either some word
// sums, or one sentence with brackets around the letters to hide.
import unicode
import ./example { Cue, Example, Gap }
import ./pattern { Pattern }
import ./sites { breaks }

data Candidate { word: Text, pattern: Pattern, cue: Cue }

const bank_text: Str = embed "bank.txt"
const candidates = read_bank(bank_text)

// A pattern's first examples are shown beside its tip, so she can't be asked them.
const shown_count = 2

pub fn shown_examples(pattern: Pattern) -> List<Example> {
  claim every example in result { not breaks(example.word, pattern) }

  checked(candidates_for(pattern)[..shown_count], pattern)
}

pub fn asked_examples(pattern: Pattern) -> List<Example> {
  checked(candidates_for(pattern)[shown_count..], pattern)
}

fn candidates_for(pattern: Pattern) -> List<Candidate> {
  candidates.filter(candidate => candidate.pattern == pattern)
}

// If an exception is ever added to bank.txt, it gets no further than this.
fn checked(unchecked: [Candidate], pattern: Pattern) -> List<Example> {
  claim every example in result { example.pattern == pattern }

  unchecked.filter_map(candidate => Example.checked(candidate.word, pattern, candidate.cue))
}

fn read_bank(text: Str) -> List<Candidate> {
  var found = List<Candidate>()
  for section in text.split_text("# ")[1..] {
    lines = section.trim().lines()
    pattern = Pattern.from_name(lines[0]) else panic("{lines[0]} isn't a pattern")
    for (word, cue) in lines[1..].flat_map(line => read_line(line)) {
      found.push(Candidate { word, pattern, cue })
    }
  }

  found
}

fn read_line(line: Str) -> List<(Text, Cue)> {
  if line.has('[') { return [read_gap(line)] }
  line.words().list().map(sum => read_sum(sum))
}

fn read_sum(text: Str) -> (Text, Cue) {
  [root, ending, word] = text.split_in(ascii_set("+=")) else panic("{text} isn't a sum")
  (word, :sum(root, ending))
}

fn read_gap(line: Str) -> (Text, Cue) {
  [left, hidden, right] = line.split_in(ascii_set("[]")) else panic("{line} needs one gap")
  (opening, head) = unicode.split_suffix_where(left, unicode.is_letter)
  (tail, closing) = unicode.split_prefix_where(right, unicode.is_letter)
  ("{head}{hidden}{tail}", :gap(Gap { opening, head, hidden, tail, closing }))
}
