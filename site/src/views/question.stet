// The two ways of asking for a word: under its cover, or by a cue.
import icons { Icon }
import ../drill
import ../phrases { worded }
import ../rules/entry { tidy }
import ../rules/example { Cue }
import ../rules/wording { Phrase }
import ./spelling_field { SpellingField }

pub view CoveredWord(sentence: Str, heading: Phrase) {
  <h1>{worded(heading)}</h1>
  <div class="stage"><Cover/></div>
  if not sentence.is_empty() { <p class="sentence">{sentence}</p> }
  <Answer>
    <button type="button" class="ghost" on.click={drill.look_again()}>
      <Icon name={icons.eye}/>{worded(:look_again)}
    </button>
  </Answer>
}

// A sticky note, with its eyes shut.
view Cover() {
  <div class="sticky-note cover">
    <svg viewBox="0 0 120 60" role="img" aria-label={worded(:cover)}>
      <circle cx="14" cy="38" r="8"/>
      <circle cx="106" cy="38" r="8"/>
      <path d="M18 16q13 14 26 0M76 16q13 14 26 0M48 42q12 11 24 0"/>
    </svg>
  </div>
}

pub view CuedWord(cue: Cue, is_returning: Bool) {
  <h1>
    {worded(if is_returning { :returning_word } else { :new_word })}
  </h1>
  match cue {
    :sum(root, ending) => {
      <div class="stage">
        <p class="word cue sum"><b>{root}</b> " + " <b class="ending">{ending}</b></p>
      </div>
      <p class="sentence">{worded(:how_to_join)}</p>
    }
    :gap(gap) => {
      <div class="stage">
        <p class="word cue">
          {gap.opening} <b>{gap.head} <span class="gap">"?"</span> {gap.tail}</b> {gap.closing}
        </p>
      </div>
      <p class="sentence">{worded(:how_to_fill)}</p>
    }
  }
  <Answer cue={cue}></Answer>
}

view Answer(cue: Cue? = none, children: view()) {
  var typed = ""
  var nudge = ""

  fn submit() {
    answer = tidy(@typed)
    if answer.is_empty() {
      @nudge = worded(:nothing_typed)
    } else if cue?.is_only_filling(answer) == true {
      @nudge = worded(:only_filled)
    } else {
      return drill.check(answer)
    }

    Window.focus("next-step")
  }

  <form on.submit={submit()}>
    <SpellingField value={edit @typed} on.input={@nudge = ""}/>
    <p class="warning" role="status">{@nudge}</p>
    <div class="row">
      <button class="primary big"><Icon name={icons.check}/>{worded(:check)}</button>
      children()
    </div>
  </form>
}
