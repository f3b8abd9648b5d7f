// Small pieces that several screens draw.
import icons { Icon }
import ../rules/bank { shown_examples }
import ../rules/pattern { Pattern }
import ../rules/sites { sites_of }

pub view Stars(count: Int) {
  <span class="stars" role="img" aria-label="{count} of 2 stars">
    for star in 1..=2 {
      <span class.earned={star <= count}><Icon name={icons.star}/></span>
    }
  </span>
}

// The patterns that a word follows or breaks.
pub view PatternTags(word: Str) {
  <span class="tags">
    for (pattern, is_exception) in Set.of(
      sites_of(word).map(site => (site.pattern, site.is_exception))
    )
        key pattern {
      if is_exception {
        <span class="tag exception">"Exception to “{pattern.title}”"</span>
      } else {
        <span class="tag tone-{tone(pattern)}">{pattern.title}</span>
      }
    }
  </span>
}

// Which of the style sheet's six colors a pattern has.
pub fn tone(pattern: Pattern) -> Int { Int(pattern) % 6 + 1 }

pub view Sticker(pattern: Pattern) {
  <span class="sticker word tone-{tone(pattern)}" aria-hidden="true">{pattern.badge}</span>
}

pub view Examples(pattern: Pattern) {
  <p class="examples">
    for index, example in shown_examples(pattern) key index {
      if index == 0 { "As in " } else { " and " }
      <b class="word">{example.word}</b>
    }
    "."
  </p>
}
