// What she's told after a right answer.
import ../rules/attempt { Attempt }
import ../rules/evidence { evidence_for }
import ../rules/round { Card }
import ../rules/standing { Standing }
import ../saved
import ./parts { Stars }
import ./progress { PatternProgress }

pub view Praise(attempt: Attempt, earlier: Standing, standing: Standing, card: Card) {
  <h1>
    if attempt.task == :repeat { "That's it" } else { "Yes, every letter!" }
  </h1>
  <div class="stage">
    <p class="word huge" style.--count="{attempt.written.char_count()}">
      for index, letter in attempt.written.char_list() key index {
        <span style.--index="{index}">"{letter}"</span>
      }
    </p>
  </div>
  if card is :bank_word(asked) {
    <div class="prize">
      <PatternProgress evidence={evidence_for(saved.notebook, asked.example.pattern)}/>
    </div>
    <p id="praise" class="sentence">
      if attempt.task == :repeat {
        "Keep this pattern in mind for next time."
      } else {
        "You spelled that without being shown it."
      }
    </p>
  } else {
    <div class="prize stars"><Stars count={standing.stars()}/></div>
    <p id="praise" class="sentence">
      if standing.is_due(attempt.when.day) {
        "No star so soon after a correction. Try it again in 15 minutes."
      } else {
        {star_news(earlier, standing)}
      }
    </p>
  }
}

table star_news(earlier: Standing, now: Standing) -> Str {
  :learned     | :learned => "You still know it."
  _            | :learned => "That's two stars. You've learned it!"
  :one_star(_) | _        => "You have today's star for this one. The second comes on another day."
  _            | _        => "You won a star! Spell it on another day for the second."
}
