// Before a test's questions: who reads them, and a grown-up's script.
import icons { Icon }
import ../dictation
import ../rules/entry { Entry }
import ../voice { Voice }

pub view ReaderChoice() {
  var has_voice = Voice.is_available()

  // Some browsers load their voices only after they're first asked for one.
  task wait_for_voice {
    while not @has_voice {
      await sleep(500ms)
      @has_voice = Voice.is_available()
    }
  }

  <section class="paper choice">
    <h1>"Practice test"</h1>
    <p class="sentence">
      "You'll hear each word, but you won't see it. Nothing is marked until you hand the test in."
    </p>
    <h2>"Who will read the words?"</h2>
    <div class="readers">
      if @has_voice {
        <button autofocus on.click={dictation.choose(:device)}>
          <Icon name={icons.volume_2}/>"This device"
        </button>
      }
      <button autofocus={not @has_voice} on.click={dictation.choose(:grown_up)}>
        <Icon name={icons.user}/>"A grown-up"
      </button>
    </div>
    <p class="muted">
      "Words which sound alike need a sentence. A grown-up can add one to the list, after a colon."
    </p>
  </section>
}

pub view Script(lines: List<Entry>) {
  <section class="paper script">
    <h1 tabindex="-1" autofocus>"The grown-up's script"</h1>
    <p class="muted">
      "{lines.size.with_noun("word", "words")}. Say the word, its sentence, and the word again."
    </p>
    <p class="alert warning">
      "Keep this from your child. Print it or copy it out now, since it can't be opened again once the questions begin."
    </p>
    <ol>
      for line in lines {
        <li>
          <b class="word">{line.word}</b>
          if not line.sentence.is_empty() { <span class="muted">{line.sentence}</span> }
        </li>
      }
    </ol>
    <div class="row">
      <button class="big" on.click={Window.print()}>
        <Icon name={icons.printer}/>"Print"
      </button>
      <button class="primary big" on.click={dictation.close_script()}>
        "Begin the questions"<Icon name={icons.arrow_right}/>
      </button>
    </div>
  </section>
}
