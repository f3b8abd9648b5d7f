import icons { Icon }
import ../phrases { worded }
import ../rules/round { Card }
import ../voice { Voice }

pub view HearButton(card: Card, edit has_no_voice: Bool) {
  action read_aloud() {
    restart if running

    Window.focus("next-step")
    if Voice.say(speech_for(card)) {
      @has_no_voice = false
      return
    }

    // Some browsers load their voices only after they're first asked for one.
    await sleep(700ms)
    @has_no_voice = not Voice.say(speech_for(card))
  }

  <button class="ghost" on.click={read_aloud()}>
    <Icon name={icons.volume_2}/>{worded(:hear)}
  </button>
}

// As in a spelling test, that's the word, a sentence, and the word again.
fn speech_for(card: Card) -> Text {
  entry = card.entry()
  sentence = if card is :bank_word(asked) and asked.example.cue is :gap(gap) {
    "{gap.opening}{entry.word}{gap.closing}"
  } else {
    entry.sentence
  }

  if sentence.is_empty() { entry.word } else { "{entry.word}. {sentence} {entry.word}." }
}
