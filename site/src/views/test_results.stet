// A test that has been handed in. Each misspelling is lined up with its word.
import ../dictation
import ../drill
import ../rules/entry { Entry }
import ../rules/marked_test { TestAnswer, score_of }
import ../rules/practice_test { Results }
import ../saved
import ./correction { Lineup }
import ./parts { Stars }

pub view TestResults(results: Results) {
  live earlier = score_of(results.answers, is_earlier: true)
  live has_misses = not results.misses().is_empty()

  fn put_right() {
    drill.put_right(results.misses(), results.list_name)
    dictation.close_results()
  }

  <section class="paper results">
    // The focus starts here, so that a second Enter can't rush past her corrections.
    <h1 tabindex="-1" autofocus>
      if @has_misses { "Here's how it went" } else { "Every word right!" }
    </h1>
    <dl class="scores">
      <div>
        <dt>"This week's words"</dt>
        <dd>{score_of(results.answers, is_earlier: false).text()}</dd>
      </div>
      if @earlier.asked > 0 {
        <div><dt>"Earlier words"</dt><dd>{@earlier.text()}</dd></div>
      }
    </dl>
    if results.is_late {
      <p class="muted">"This test began on an earlier day, so it wins no stars."</p>
    }
    if results.answers.any(answer => answer.is_just_corrected) {
      <p class="muted">"A word that was just corrected scores, but wins no star."</p>
    }
    <ol>
      for index, answer in results.answers key index {
        <MarkedAnswer line={results.lines[index]} answer={answer}/>
      }
    </ol>
    <div class="row">
      if @has_misses {
        <button class="primary big" on.click={put_right()}>"Put them right"</button>
      }
      <button class="big" class.primary={not @has_misses} on.click={dictation.close_results()}>
        "Back to my words"
      </button>
    </div>
  </section>
}

view MarkedAnswer(line: Entry, answer: TestAnswer) {
  attempt = answer.attempt

  <li class.missed={not attempt.is_right()}>
    <div class="heading">
      <span class="word">{attempt.aimed_at()}</span>
      if attempt.is_blank() {
        <span class="badge warning">"left blank"</span>
      } else if not attempt.is_right() {
        <span class="badge warning">"missed"</span>
      } else if answer.is_just_corrected {
        <span class="badge">"just corrected"</span>
      } else {
        <span class="badge success">"right"</span>
      }
      if answer.is_earlier { <small class="muted">"from an earlier list"</small> }
    </div>
    <Stars count={saved.notebook.line_standing(line).stars()}/>
    if attempt.correction is some(word) and not attempt.is_blank() {
      <div class="letters"><Lineup written={attempt.written} word={word}/></div>
    }
  </li>
}
