// Every pattern, with its tip and her sticker for it.
import ../rules/evidence { evidence_for }
import ../rules/pattern { Pattern, tip }
import ../saved
import ./parts { Examples, tone }
import ./progress { PatternProgress }

pub view StickerBook() {
  live pages = Pattern.all.map(pattern => evidence_for(saved.notebook, pattern))
  live won = @pages.count(evidence => evidence.verdict == :known)

  <div class="stack">
    <h1>"Sticker book"</h1>
    <p class="muted">
      "You've won {@won} of {@pages.size}. A pattern is tested when it turns up in your list."
    </p>
    <div class="book">
      for evidence in @pages {
        <article
          class="paper stack tone-{tone(evidence.pattern)}"
          class.won={evidence.verdict == :known}
        >
          <PatternProgress evidence={evidence}/>
          <p>{tip(evidence.pattern)}</p>
          <Examples pattern={evidence.pattern}/>
        </article>
      }
    </div>
  </div>
}
