import icons { Icon }
import widgets/toasts
import ../drill
import ../rules/round { Card }
import ../voice { Voice }

pub view HearButton(card: Card) {
  <button class="ghost" on.click={read_aloud(card)}>
    <Icon name={icons.volume_2}/>{drill.wording(:hear)}
  </button>
}

action read_aloud(card: Card) {
  restart if running

  Window.focus("next-step")
  if Voice.say(dictation(card)) { return }

  // Some browsers load their voices only after they're first asked for one.
  await sleep(700ms)
  if not Voice.say(dictation(card)) { toasts.show(drill.wording(:no_voice)) }
}

// As in a spelling test, that's the word, a sentence, and the word again.
fn dictation(card: Card) -> Text {
  entry = card.entry()
  sentence = if card is :new_word(example, _) and example.cue is :gap(gap) {
    "{gap.opening}{example.word}{gap.closing}"
  } else {
    entry.sentence
  }

  if sentence.is_empty() { entry.word } else { "{entry.word}. {sentence} {entry.word}." }
}
