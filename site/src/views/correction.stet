// A misspelling beside the right word: the letters, what to mend, and the pattern behind it.
import icons { Icon }
import ../rules/advice { advice }
import ../rules/diagnosis { troubles }
import ../rules/lineup { line_up }
import ../rules/pattern { Pattern, tip }
import ../rules/sites { Site }
import ./parts { Examples, Sticker, tone }

pub view Correction(written: Str, word: Str) {
  live sites = troubles(written, word)

  <div class="correction">
    <Lineup written={written} word={word}/>
    <p id="advice" class="advice">{advice(written, word)}</p>
    for pattern in Pattern.all {
      site = @sites.first_where(it => it.pattern == pattern) else continue
      if site.is_exception {
        <RuleBreaker word={word} pattern={pattern}/>
      } else {
        <Lesson word={word} site={site}/>
      }
    }
  </div>
}

fn spelled_out(word: Str) -> Text { word.char_list().map(letter => "{letter}").join(" ") }

pub view Lineup(written: Str, word: Str) {
  columns = line_up(written.char_list(), word.char_list())
  label = "You wrote {spelled_out(written)}. The word is {spelled_out(word)}."

  <div class="lineup" role="img" aria-label={label} style.--count="{columns.size}">
    <div class="column captions"><span>"You"</span><span>"Word"</span></div>
    for index, column in columns key index {
      <div class="column word" class.slip={column is not :same(_)} style.--index="{index}">
        <span class="written" class.hole={column.written() is none}>
          "{column.written() else ' '}"
        </span>
        <span class="needed" class.hole={column.needed() is none}>
          "{column.needed() else ' '}"
        </span>
      </div>
    }
  </div>
}

view Lesson(word: Str, site: Site) {
  <aside class="lesson tone-{tone(site.pattern)}">
    <Sticker pattern={site.pattern}/>
    <div>
      <h3>{site.pattern.title}</h3>
      if site.place is :join(sum) { <p class="word sum">"{sum.root} + {sum.ending} = {word}"</p> }
      <p>{tip(site.pattern)}</p>
      <Examples pattern={site.pattern}/>
    </div>
  </aside>
}

view RuleBreaker(word: Str, pattern: Pattern) {
  <aside class="lesson breaker">
    <span class="bolt"><Icon name={icons.zap}/></span>
    <div>
      <h3>"A rule breaker"</h3>
      <p>"“{word}” doesn't follow the pattern “{pattern.title}”. It's one to learn by heart."</p>
    </div>
  </aside>
}
