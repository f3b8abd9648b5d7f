// Every week's list, to go back to, change or delete.
import icons { Icon }
import locale
import widgets/dialog
import ../rules/notebook { Week }
import ../saved

pub view Lists(on.change_list: Week, on.new_list, on.chosen) {
  <div class="stack">
    <div class="row">
      <h1>"Spelling lists"</h1>
      <button class="primary end" on.click={on.new_list()}>
        <Icon name={icons.plus}/>"New list"
      </button>
    </div>
    for age, week in saved.notebook.weeks.reversed() {
      date = locale.date(week.begun, style: :long)
      <article class="paper">
        <div class="stack">
          <div class="row">
            if week.name.is_empty() {
              <h2>{date}</h2>
            } else {
              <h2>{week.name}</h2>
              <span>{date}</span>
            }
            if age == 0 { <span class="badge primary">"Being practiced"</span> }
            <span class="muted tally">
              "{saved.notebook.learned_in(week)} of {week.entries.size} learned"
            </span>
          </div>
          <p class="word">{week.entries.map(entry => entry.word).join(", ")}</p>
        </div>
        <div class="row">
          if age > 0 {
            <button
              on.click={
                saved.choose_week(week.id)
                on.chosen()
              }
            >
              "Practice this list"
            </button>
          }
          <button class="ghost" on.click={on.change_list(week)}>"Change"</button>
          <button class="ghost" on.click={delete(week.id)}>"Delete"</button>
        </div>
      </article>
    }
    <p class="muted">
      "Lists and answers are saved in this browser only. "
      <button class="link danger" on.click={erase()}>"Erase everything"</button>
    </p>
  </div>
}

action delete(id: Int) {
  skip if running

  detail = "Its words and its tests will leave the report. Answers to new words are kept."
  if await dialog.confirm(
    "Delete this list?",
    detail: detail,
    accept: "Delete the list",
    is_destructive: true,
  ) {
    saved.remove_week(id)
  }
}

action erase() {
  skip if running

  detail = "Every list, answer, star and sticker will go, for good."
  if await dialog.confirm(
    "Erase everything?",
    detail: detail,
    accept: "Erase",
    is_destructive: true,
  ) {
    saved.erase_everything()
  }
}
