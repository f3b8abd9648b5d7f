// The end of a round.
import ../drill
import ../rules/round { Round }
import ./progress { PatternList }

pub view Summary(round: Round, stars_won: Int) {
  live put_right = round.cards.count(card => card is :test_miss(_, _))
  live new_words = round.score(card => card.is_new())
  live returning_words = round.score(card => card.is_returning())

  <section class="paper summary">
    <div class="confetti" aria-hidden="true">
      for piece in 0..24 {
        <span
          class="tone-{piece % 6 + 1}"
          style.--piece="{piece}"
          style.--drop="{piece * 7 % 5}"
        ></span>
      }
    </div>
    <h1>"That's the round done!"</h1>
    <dl class="scores">
      if @put_right > 0 {
        <div><dt>"Words put right"</dt><dd>"{@put_right}"</dd></div>
      } else {
        <div>
          <dt>"List words right first time"</dt>
          <dd>{round.score(card => card is :list_word(_)).text()}</dd>
        </div>
      }
      if @new_words.asked > 0 {
        <div><dt>"New words worked out"</dt><dd>{@new_words.text()}</dd></div>
      }
      if @returning_words.asked > 0 {
        <div><dt>"Words from a while ago"</dt><dd>{@returning_words.text()}</dd></div>
      }
      if @put_right == 0 { <div><dt>"Stars won"</dt><dd>"{stars_won}"</dd></div> }
    </dl>
    if @new_words.asked + @returning_words.asked > 0 {
      <PatternList patterns={round.patterns_asked()}/>
    }
    <button class="primary big" autofocus on.click={drill.stop()}>"Back to my words"</button>
  </section>
}
