// A parent's sentence stays in view while its word is covered, so the word has to come out of it.
import unicode
import ./entry { Entry }

pub fn covered_sentence(entry: Entry) -> Text {
  spellings = unicode.lower(entry.spellings().join(" "))
  secrets = spellings.words().list()
  entry.sentence.words().list().map(token => covered_token(token, secrets)).join(" ")
}

// "Trains" would give "train" away, but "cat" doesn't give away "a".
fn covered_token(token: Str, secrets: [Str]) -> Text {
  word = unicode.trim_where(token, c => not unicode.is_letter(c))
  (bare, whole) = (unicode.lower(word), unicode.lower(token))
  is_secret = secrets.any(secret => bare == secret or (secret.size > 2 and whole.contains(secret)))
  if is_secret and not word.is_empty() { token.replace(word, "_____") } else { token }
}
