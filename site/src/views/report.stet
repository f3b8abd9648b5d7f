// For the parent: which patterns their child knows, and the answers that show it.
import icons { Icon }
import locale
import ../rules/attempt { Attempt }
import ../rules/evidence { Evidence, evidence_for, streak_to_know }
import ../rules/pattern { Pattern }
import ../rules/related { related_word }
import ../rules/returning { first_return }
import ../saved
import ./progress { PatternProgress }
import ./test_table { TestTable }
import ./word_table { WordTable }

const answers_shown = 5

pub view Report() {
  live findings = Pattern.all
    .map(pattern => evidence_for(saved.notebook, pattern))
    .filter(evidence => not evidence.list_misses.is_empty() or not evidence.bank_answers.is_empty())
    .sorted_by(evidence => Int(evidence.verdict))

  <div class="stack">
    <h1>"The pattern, or only the word?"</h1>
    if @findings.is_empty() {
      <p class="muted">"No pattern has been tested yet. What a round finds out will show here."</p>
    }
    <div class="findings">
      for evidence in @findings { <Finding evidence={evidence}/> }
    </div>
    if not saved.notebook.tests.is_empty() {
      <section class="paper stack">
        <h2>"Practice tests"</h2>
        <p class="muted">"Each word that was missed is followed by what your child wrote."</p>
        <TestTable/>
      </section>
    }
    <section class="paper stack">
      <h2>"Letter by letter"</h2>
      <p class="muted">
        "A yellow letter has gone wrong once, and a red one more often. A ^ is where an extra "
        "letter crept in. Retyping a correction isn't counted."
      </p>
      <WordTable/>
    </section>
  </div>
}

view Finding(evidence: Evidence) {
  live has_run_out = related_word(evidence.pattern, "", saved.notebook.familiar_words()) is none

  <article class="paper stack">
    <PatternProgress evidence={evidence}/>
    <p class="meaning">{meaning(evidence)}</p>
    <Answers title="List words missed" attempts={evidence.list_misses} pattern={evidence.pattern}/>
    <Answers
      title={if evidence.has_returning_word() { "Bank words" } else { "New words" }}
      attempts={evidence.bank_answers}
      pattern={evidence.pattern}
    />
    if @has_run_out and evidence.verdict != :known {
      <p class="muted">"The bank has no unseen words left to test this pattern with."</p>
      <FirstReturn pattern={evidence.pattern}/>
    }
  </article>
}

view FirstReturn(pattern: Pattern) {
  var today = saved.now().day
  live first = first_return(pattern, saved.notebook)

  <p class="muted">
    match @first {
      none => "No word will come back."
      some(day) if day <= @today => "A word from a while ago can come back now."
      some(day) => "A word can come back on {locale.date(day, style: :long)}."
    }
  </p>
}

fn meaning(evidence: Evidence) -> Text {
  word = if evidence.has_returning_word() { "bank word" } else { "new word" }
  match evidence.verdict {
    :only_words => "Your child can spell a list word with this pattern, but missed it in a {word}."
    :tricky => "This pattern has gone wrong, and no {word} has been right since."
    :growing => "It's carrying over to {word}s. {streak_to_know - evidence.streak} more in a row will show that it's known."
    :known =>
      "Your child knows this pattern, and has used it in {evidence.streak} {word}s in a row."
    :untested => "The mistakes so far weren't about this pattern, so it's too soon to say."
  }
}

// The latest answers, oldest first.
view Answers(title: Str, attempts: List<Attempt>, pattern: Pattern) {
  if attempts.is_empty() { return }
  <div>
    <h4>
      {title} if attempts.size > answers_shown { " (last {answers_shown} of {attempts.size})" }
    </h4>
    <ul>
      for index, attempt in attempts[max(0, attempts.size - answers_shown)..] key index {
        is_missed = attempt.missed_patterns.has(pattern)
        <li class="word" class.right={attempt.is_right()} class.missed={is_missed}>
          if attempt.correction is some(word) {
            <del>{attempt.written}</del> " {word}"
            if not is_missed { <small>" (another mistake)"</small> }
          } else {
            <Icon name={icons.check}/> {attempt.word}
          }
          if attempt.is_returning { <small>" (from a while ago)"</small> }
        </li>
      }
    </ul>
  </div>
}
