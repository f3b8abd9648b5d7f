// Where a parent types the list, and sees how the page has read it.
import router
import widgets/dialog
import ../rules/entry { Entry, tidy }
import ../rules/list_text { read_list, write_list }
import ../rules/notebook { Week }
import ../saved
import ./parts { PatternTags }

const max_name_length = 40

// The week is none for a new list.
pub view Editor(week: Week?, on.close) {
  live original = write_list(week?.entries else [])
  live original_name: Text = week?.name else ""
  var text = @original
  var typed_name = @original_name
  live is_changed = @text != @original or @typed_name != @original_name
  live reading = read_list(@text)
  live can_save = @reading.problems.is_empty() and not @reading.entries.is_empty()

  task guard_typing {
    run while @is_changed

    await router.ask_before_leaving("Leave without saving the list?")
  }

  // An early release saved ligatures, so a list that's left alone may not read back the same.
  fn has_same_words(edited: Week) -> Bool {
    @text == @original or @reading.entries == edited.entries
  }

  fn save() {
    if not @can_save { return }
    name = tidy(@typed_name)
    match week {
      some(edited) if name != edited.name and has_same_words(edited) =>
        saved.rename_week(edited, name)
      some(edited) => saved.rewrite_week(edited, @reading.entries, name)
      none => saved.add_week(@reading.entries, name: name)
    }

    on.close()
  }

  action cancel() {
    skip if running

    if not @is_changed
        or await dialog.confirm(
          "Throw away what you've typed?",
          accept: "Throw away",
          decline: "Keep typing",
        ) {
      await on.close()
    }
  }

  <form class="editor" on.submit={save()}>
    <h1>
      if week is none { "A new spelling list" } else { "Change the list" }
    </h1>
    <div class="stack">
      <label>
        "Name"
        <input
          placeholder="Optional, such as Unit 12"
          autocomplete="off"
          maxlength={max_name_length}
          value={edit @typed_name}
        />
      </label>
      <label>
        "Words, one to a line"
        <textarea
          class="word"
          autofocus
          autocapitalize="off"
          spellcheck="true"
          value={edit @text}
        ></textarea>
      </label>
      <div class="stack problems" role="status">
        for problem in @reading.problems key problem.line_number {
          <p class="alert danger">"Line {problem.line_number}: {problem.message}"</p>
        }
      </div>
      <ul class="hints muted">
        <li>"To accept two spellings, write " <code>"gray / grey"</code></li>
        <li>"To add a sentence, write " <code>"their: They lost their ball."</code></li>
        <li>"Capitals count, so use one only where the word needs it."</li>
      </ul>
      <div class="row">
        <button class="primary big" disabled={not @can_save}>"Save the list"</button>
        <button type="button" class="ghost" on.click={cancel()}>"Cancel"</button>
      </div>
    </div>
    <Preview entries={@reading.entries}/>
  </form>
}

view Preview(entries: List<Entry>) {
  <section class="paper preview">
    <h2>{entries.size.with_noun("word", "words")}</h2>
    if entries.is_empty() {
      <p class="muted">"As you type, each word will show here with the spelling patterns in it."</p>
    }
    <ul class="list">
      for entry in entries {
        <li>
          <div>
            <span class="word">{entry.spellings().join(" or ")}</span>
            if not entry.sentence.is_empty() { <small>{entry.sentence}</small> }
          </div>
          <PatternTags word={entry.word}/>
        </li>
      }
    </ul>
  </section>
}
