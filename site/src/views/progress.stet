// How far she has got with a pattern, as a sticker that she fills in.
import ../rules/evidence { Evidence, evidence_for, streak_to_know }
import ../rules/pattern { Pattern }
import ../saved
import ./parts { Sticker, tone }

pub view PatternList(patterns: List<Pattern>) {
  <ul class="patterns">
    for pattern in patterns {
      <li><PatternProgress evidence={evidence_for(saved.notebook, pattern)}/></li>
    }
  </ul>
}

pub view PatternProgress(evidence: Evidence) {
  pattern = evidence.pattern

  <div class="pattern tone-{tone(pattern)}">
    if evidence.verdict == :known {
      <Sticker pattern={pattern}/>
    } else {
      <span
        class="outline word"
        aria-hidden="true"
        style.--filled="{evidence.streak * 100 / streak_to_know}%"
      >
        {pattern.badge}
      </span>
    }
    <div>
      <h3>{pattern.title}</h3>
      <p class="verdict verdict-{evidence.verdict.name}">{short_verdict(evidence)}</p>
    </div>
  </div>
}

fn short_verdict(evidence: Evidence) -> Text {
  words = if evidence.has_returning_word() { "words" } else { "new words" }
  match evidence.verdict {
    :untested => "Not tested yet"
    :tricky => "Tricky for now"
    :only_words => "Only in list words so far"
    :growing => "{evidence.streak} of {streak_to_know} {words} in a row"
    :known => "Sticker won!"
  }
}
