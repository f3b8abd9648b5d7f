// One question of a practice test. All of its text comes from phrases.worded.
import icons { Icon }
import ../dictation
import ../phrases { worded }
import ../rules/practice_test { Question }
import ./spelling_field { SpellingField }

pub view TestQuestion(question: Question) {
  Question { position, blanks, .. } = question

  if dictation.has_lost_voice { <p class="alert" role="alert">{worded(:no_voice)}</p> }
  <section class="paper dealt" key={position}>
    <h1 id="question">"{worded(:position)} {position + 1} {worded(:out_of)} {blanks.size}"</h1>
    <div class="stage">
      match question.reader {
        :device => <button class="sticky-note reader" on.click={hear_again()}>
          <Icon name={icons.volume_2}/>{worded(:hear)}
        </button>
        :grown_up => <p class="sticky-note reader"><Icon name={icons.ear}/>{worded(:listen)}</p>
      }
    </div>
    <Answer typed={question.typed} position={position} is_last={position == blanks.size - 1}/>
  </section>
  <Numbers blanks={blanks} position={position}/>
}

fn hear_again() {
  Window.focus("next-step")
  dictation.read_aloud()
}

view Answer(typed: Text, position: Int, is_last: Bool) {
  // Enter at the last word only goes to the button, since there's no way back from handing in.
  <form on.submit={if is_last { Window.focus("hand-in") } else { dictation.turn_to(position + 1) }}>
    <SpellingField aria-describedby="question" value={typed} on.input={dictation.write(value)}/>
    <div class="row">
      <button
        type="button"
        class="ghost big"
        data-allow-double-press=""
        disabled={position == 0}
        on.click={dictation.turn_to(position - 1)}
      >
        <Icon name={icons.arrow_left}/>{worded(:back)}
      </button>
      if is_last {
        <button id="hand-in" type="button" class="primary big" on.click={dictation.hand_in()}>
          <Icon name={icons.check}/>{worded(:hand_in)}
        </button>
      } else {
        <button class="primary big">{worded(:next)}<Icon name={icons.arrow_right}/></button>
      }
    </div>
  </form>
}

// A button for each question, which shows whether she has written anything there.
view Numbers(blanks: List<Bool>, position: Int) {
  <div class="numbers">
    for index, is_blank in blanks key index {
      name = "{worded(:position)} {index + 1}"
      <button
        class="plain"
        class.written={not is_blank}
        aria-label={if is_blank { "{name}, {worded(:blank)}" } else { name }}
        aria-current={if index == position { "step" } else { "false" }}
        on.click={dictation.turn_to(index)}
      >
        "{index + 1}"
      </button>
    }
  </div>
}
