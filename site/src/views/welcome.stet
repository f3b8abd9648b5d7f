// The first screen, until there's a list.
import icons { Icon }
import ../rules/entry { max_letters, tidy }
import ../rules/list_text { read_list }
import ../saved
import ./correction { Correction }

const sample_list = """
  hopping: The rabbit is hopping away.
  writing: I am writing a letter.
  train: We went to the city by train.
  babies: Both babies are asleep.
  weird: I had a weird dream.
  pitch: We can pitch the tent here.
  favorite / favourite: Blue is my favorite.
  Wednesday: Tomorrow is Wednesday.
  """

pub view Welcome(on.new_list) {
  <section class="welcome">
    <div class="stack">
      <h1>"Learn the pattern, not just the word."</h1>
      <p class="lead">
        "Type in this week's spelling list. Your child looks at each word, covers it and spells "
        "it. The page finds the exact letters that went wrong, then tries the same pattern in "
        "words that aren't on the list."
      </p>
      <div class="row">
        <button class="primary big" on.click={on.new_list()}>
          <Icon name={icons.pencil}/>"Type in a list"
        </button>
        <button class="big" on.click={saved.add_week(read_list(sample_list).entries)}>
          "Try a sample list"
        </button>
      </div>
      <p class="muted">"There's no account. Lists and answers are saved in this browser."</p>
    </div>
    <Demonstration/>
  </section>
}

view Demonstration() {
  var typed = "knoted"

  <div class="paper stack">
    <label>
      <span>"See for yourself. Misspell " <b>"knotted"</b> " any way you like."</span>
      <input
        class="word"
        autocapitalize="off"
        autocomplete="off"
        spellcheck="false"
        maxlength={max_letters}
        value={edit @typed}
      />
    </label>
    <Correction written={tidy(@typed)} word="knotted"/>
  </div>
}
