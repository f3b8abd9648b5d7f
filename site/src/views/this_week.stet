// The child's own screen, with her words and their stars.
import icons { Icon }
import locale
import ../dictation
import ../drill
import ../rules/marked_test { MarkedTest, score_of }
import ../rules/notebook { Week }
import ../rules/readiness { is_ready, latest_test }
import ../rules/sites { patterns_followed }
import ../saved
import ./parts { PatternTags, Stars }
import ./progress { PatternList }

pub view ThisWeek(week: Week, on.change_list, on.new_list) {
  live patterns = patterns_followed(week.entries.map(entry => entry.word))

  <div class="week">
    <section class="stack intro">
      <h1>"This week's words"</h1>
      if not week.name.is_empty() { <p class="list-name">{week.name}</p> }
      <p class="tally">"{saved.notebook.learned_in(week)} of {week.entries.size} learned"</p>
      <p class="muted">
        "Spell a word from memory to win a star. Do it again on another day, and it's learned."
      </p>
      <div class="row">
        <button class="primary big" on.click={drill.start(week)}>
          <Icon name={icons.play}/>"Start spelling"
        </button>
        <button class="big" on.click={dictation.start(week)}>
          <Icon name={icons.ear}/>"Practice test"
        </button>
      </div>
      if latest_test(saved.notebook, week) is some(marked) {
        <LatestTest marked={marked} is_ready={is_ready(saved.notebook, week)}/>
      }
    </section>
    <section class="stack sheet">
      <ol class="paper words">
        for entry in week.entries {
          <li>
            <div>
              <span class="word">{entry.spellings().join(" / ")}</span>
              <PatternTags word={entry.word}/>
            </div>
            <Stars count={saved.notebook.line_standing(entry).stars()}/>
          </li>
        }
      </ol>
      <div class="row">
        <button class="ghost end" on.click={on.change_list()}>
          <Icon name={icons.pencil}/>"Change this list"
        </button>
        <button class="ghost" on.click={on.new_list()}><Icon name={icons.plus}/>"New list"</button>
      </div>
    </section>
    if not @patterns.is_empty() {
      <section class="stack">
        <h2>"Stickers to win"</h2>
        <p class="muted">
          "Use a pattern in three different words in a row, without being shown them."
        </p>
        <PatternList patterns={@patterns}/>
      </section>
    }
  </div>
}

view LatestTest(marked: MarkedTest, is_ready: Bool) {
  earlier = score_of(marked.answers, is_earlier: true)

  <div class="paper latest">
    <p class="muted">"Practice test on {locale.date(marked.day, style: :long)}"</p>
    <p>
      <b class="score">{score_of(marked.answers, is_earlier: false).text()}</b>
      if earlier.asked > 0 { ", and {earlier.text()} earlier words" }
    </p>
    if is_ready {
      <p class="ready"><Icon name={icons.badge_check}/>"Ready for the test"</p>
    } else {
      <small class="muted">
        "To be ready, get every word right in one test, with none just corrected or missed since."
      </small>
    }
  </div>
}
