import site
import widgets/dialog
import ./drill
import ./rules/notebook { Week }
import ./saved
import ./views/editor { Editor }
import ./views/practice { Practice }
import ./views/summary { Summary }
import ./views/this_week { ThisWeek }
import ./views/welcome { Welcome }

const config = site.Config { base: "./" }

type Screen = home | editing(Week?)

var screen = Screen.home

view Page() {
  <div class="desk">
    <header>
      <p class="name">
        <span>"Look,"</span> <span class="covered">"Cover,"</span> <span>"Spell"</span>
      </p>
    </header>
    <main tabindex="-1">
      if saved.is_unreadable {
        <p class="alert warning" role="alert">
          "What this browser had saved couldn't be read, so the page has started afresh."
        </p>
      }
      match @screen {
        :home => <Home/>
        :editing(week) => <Editor key={week?.id else 0} week={week} on.close={@screen = :home}/>
      }
    </main>
    <dialog.ConfirmDialog/>
  </div>
}

view Home() {
  if drill.round is some(round) {
    if drill.card is some(card) {
      <Practice round={round} card={card}/>
    } else {
      <Summary round={round}/>
    }
  } else if saved.notebook.weeks.last() is some(week) {
    <ThisWeek
      week={week}
      on.change_list={@screen = :editing(week)}
      on.new_list={@screen = :editing(none)}
    />
  } else {
    <Welcome on.new_list={@screen = :editing(none)}/>
  }
}
