// Where she writes her answer, in a round or a test.
import ../phrases { worded }
import ../rules/entry { max_letters }

pub view SpellingField(...input) {
  // A browser mustn't spell it for her.
  <input
    id="next-step"
    class="word"
    aria-label={worded(:answer_field)}
    autofocus
    autocapitalize="off"
    autocomplete="off"
    autocorrect="off"
    spellcheck="false"
    maxlength={max_letters}
    ...
  />
}
