// How the bank's sentences read to a child, who sees one ? for any number of hidden letters.
import ./bank { shown_examples, asked_examples }
import ./example { Gap }
import ./pattern { Pattern }

// The examples beside a tip are here too, since reordering the bank would have them asked.
fn gaps() -> List<Gap> {
  examples = Pattern.all.flat_map(pattern => shown_examples(pattern) + asked_examples(pattern))
  examples.filter_map(example => if example.cue is :gap(gap) { gap } else { none })
}

fn Gap.has_room_for(self, word: Str) -> Bool {
  word.size > @head.size + @tail.size and word.starts_with(@head) and word.ends_with(@tail)
}

// A reader thinks of one of these on seeing half of it.
const best_known_rude_words = """
  arse ass asshole bastard bitch bollocks bugger cock crap cunt damn dick fag faggot fart fuck hell
  nigger piss prick pussy shit shite slag slut tit tits twat wank wanker whore
  """

// These take both of their ends, or all but one of their letters.
const other_rude_words = """
  chink clit coon cum dago dildo dyke feck git gook gyp homo jap jizz kike nigga paki penis porn
  queer rape retard spastic spaz spic spick spik spook tosser tranny turd wetback wog wop
  """

fn Gap.looks_rude(self) -> Bool {
  shown = @head.size + @tail.size
  has_both_ends = not @head.is_empty() and not @tail.is_empty()
  best_known = best_known_rude_words.words().list()
  (best_known + other_rude_words.words().list()).any(word => {
    @has_room_for(word)
      and shown * 2 >= word.size
      and (best_known.has(word) or has_both_ends or shown == word.size - 1)
  })
}

test "no cue looks like a swear word or a slur with letters hidden" {
  rude = gaps().filter(gap => gap.looks_rude())
  expect rude.map(gap => "{gap.head}[{gap.hidden}]{gap.tail}").join(" ") == ""
}

test "nor does one show the plainest of them inside a longer word" {
  censored = each("c?nt", "sh?t", "fu?", "t?t")
  expect gaps().filter(gap => "{gap.head}?{gap.tail}".contains(censored)) == []
}

test "the usual ways of censoring a word are all noticed" {
  (head, tail) = each(("f", "k"), ("sh", "t"), ("fu", ""), ("t", "t"), ("", "ock"), ("c", "n"))
  expect Gap { opening: "", head, hidden: "ou", tail, closing: "" }.looks_rude()
}

// Each sentence has an everyday word that a child might write in a gap, and that isn't the bank's.
// Only a reader can tell what makes sense, so add any that you find.
const other_readings: Str = embed "other_readings.txt"

fn Gap.can_be_read_as(self, sentence: Str) -> Bool {
  word = sentence.strip_prefix(@opening)?.strip_suffix(@closing) else return false
  @has_room_for(word)
}

test "no cue has room for a second word that's known to make sense there" {
  unfair = gaps().filter(gap => other_readings.lines().any(line => gap.can_be_read_as(line)))
  expect unfair.map(gap => "{gap.head}[{gap.hidden}]{gap.tail}").join(" ") == ""
}
