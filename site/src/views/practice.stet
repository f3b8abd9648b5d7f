// One card of a round, from the first look to the right spelling.
import icons { Icon }
import ../drill
import ../phrases { worded }
import ../rules/entry { Entry }
import ../rules/round { Card, Round }
import ../rules/session { Face, Session }
import ./correction { Correction }
import ./hear { HearButton }
import ./praise { Praise }
import ./question { CoveredWord, CuedWord }

pub view Practice(session: Session, card: Card, face: Face) {
  var has_no_voice = false

  // An Enter key that's held down would rush past a word or its correction.
  <div class="practice" on.keydown.enter={if event.repeat { event.prevent_default() }}>
    <div class="row">
      <Trail round={session.round} position={session.position()}/>
      <HearButton card={card} has_no_voice={edit @has_no_voice}/>
      <button class="ghost" on.click={drill.stop()}>
        <Icon name={icons.x}/>{worded(:stop_round)}
      </button>
    </div>
    // A toast would keep its wording after she had covered one of its words.
    if @has_no_voice {
      <p class="alert" role="alert">{worded(:no_voice)}</p>
    }
    <section class="paper dealt" key={session.position()}>
      match face {
        :word(entry) => <Look entry={entry} is_second_try={card is :second_try(_)}/>
        :covered(sentence) => <CoveredWord sentence={sentence} heading={:first_try}/>
        :cue(cue) => <CuedWord cue={cue} is_returning={card.is_returning()}/>
        :correction(attempt) => {
          if attempt.is_blank() {
            <Blank word={attempt.word}/>
          } else {
            <h1>"Let's line them up"</h1>
            <Correction written={attempt.written} word={attempt.aimed_at()}/>
          }
          <button
            id="next-step"
            class="primary big"
            autofocus
            aria-describedby="advice"
            on.click={drill.cover()}
          >
            "Cover it and try again"
          </button>
        }
        :covered_correction(sentence) => <CoveredWord sentence={sentence} heading={:retype}/>
        :praise(attempt, earlier, standing) => {
          <Praise attempt={attempt} earlier={earlier} standing={standing} card={card}/>
          <button
            id="next-step"
            class="primary big"
            autofocus
            aria-describedby="praise"
            on.click={drill.next()}
          >
            "Next"<Icon name={icons.arrow_right}/>
          </button>
        }
      }
    </section>
  </div>
}

view Look(entry: Entry, is_second_try: Bool) {
  <h1>
    if is_second_try { "This one's back. Look closely" } else { "Look, and say it aloud" }
  </h1>
  <div class="stage">
    <p class="word huge" style.--count="{entry.word.char_count()}">{entry.word}</p>
  </div>
  if not entry.sentence.is_empty() { <p class="sentence">{entry.sentence}</p> }
  <button id="next-step" class="primary big" autofocus on.click={drill.cover()}>
    <Icon name={icons.eye_off}/>"Cover it"
  </button>
}

// There's nothing to line up with a word that she left blank in a test.
view Blank(word: Str) {
  <h1>"You left this one blank"</h1>
  <div class="stage"><p class="word huge" style.--count="{word.char_count()}">{word}</p></div>
  <p id="advice" class="sentence">"Take a good look at the whole word."</p>
}

// A dot for each card, which shows how its first answer went.
view Trail(round: Round, position: Int) {
  label = "{worded(:position)} {position + 1} {worded(:out_of)} {round.cards.size}"

  <div class="trail" role="img" aria-label={label}>
    for index, card in round.cards key index {
      result = round.results.get(index)?.is_right()
      <span
        class.bank={card is :bank_word(_)}
        class.here={index == position}
        class.right={result == true}
        class.missed={result == false}
      ></span>
    }
  </div>
}
