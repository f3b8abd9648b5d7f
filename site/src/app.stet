import site
import widgets/dialog
import widgets/tabs
import ./dictation
import ./drill
import ./phrases { worded }
import ./rules/notebook { Week }
import ./rules/wording { Phrase }
import ./saved
import ./views/editor { Editor }
import ./views/lists { Lists }
import ./views/practice { Practice }
import ./views/report { Report }
import ./views/save_warning { SaveWarning }
import ./views/sticker_book { StickerBook }
import ./views/summary { Summary }
import ./views/test_sheet { TestSheet }
import ./views/this_week { ThisWeek }
import ./views/welcome { Welcome }
import ./voice { BrowserVoice, Voice }

with Voice = BrowserVoice {}

// Nothing is deleted until the parent has said yes.
claim before saved.remove_week(_) { dialog.confirm returned true }
claim before saved.erase_everything() { dialog.confirm returned true }

// Nor does she lose a test's answers without one.
claim before dictation.stop() { dialog.confirm returned true }

// A test is handed in with blanks only after one too.
claim before saved.hand_in(taken) { not taken.blanks().has(true) or dialog.confirm returned true }

// No save goes round the two functions that bring a dismissed warning back.
claim never uses Storage.set except [saved.save, saved.erase_everything]

const config = site.Config { base: "./" }

table Section | label: Str {
  this_week   | "This week"
  stickers    | "Stickers"
  report      | "Report"
  lists       | "Lists"
}

type Editing = closed | open(Week?)

var section = Section.this_week
var editing = Editing.closed

live current_week: Week? = saved.notebook.weeks.last()

live is_spelling = drill.session is not none or dictation.taken is not none

// There are no tabs during a round or a test, since they lead to the words that are hidden.
live has_tabs = @current_week is not none and @editing == :closed and not @is_spelling

fn begin_list() {
  @editing = :open(none)
  @section = :this_week
}

// Once the last list has gone, the next one starts on the child's screen.
task reset_section {
  run while @current_week is none

  @section = :this_week
}

view Page() {
  live name = worded(:page_name)

  <title>{@name}</title>
  <div class="desk" class.in-round={@is_spelling}>
    <header>
      <p class="name">
        if @name == Phrase.page_name.usual {
          <span>"Look, "</span> <span class="covered">"Cover, "</span> <span>"Spell"</span>
        } else {
          {@name}
        }
      </p>
      if @has_tabs {
        <tabs.Tabs
          id="sections"
          aria-label="Sections"
          items={Section.all}
          selected={@section}
          on.select={@section = value}
        >
          view label(choice) { {choice.label} }
        </tabs.Tabs>
      }
    </header>
    <main tabindex="-1">
      if saved.needs_warning { <SaveWarning/> }
      if saved.is_unreadable and not dictation.is_asking {
        <p class="alert warning" role="alert">
          "What this browser had saved couldn't be read, so the page has started afresh."
        </p>
      }
      <Screen/>
    </main>
    <dialog.ConfirmDialog/>
  </div>
}

view Screen() {
  if @editing is :open(week) {
    <Editor key={week?.id else 0} week={week} on.close={@editing = :closed}/>
  } else if drill.session is some(session) {
    <ListName name={session.shown_name()}/>
    if session.card() is some(card) and session.face() is some(face) {
      <Practice session={session} card={card} face={face}/>
    } else {
      <Summary round={session.round} stars_won={session.stars_won}/>
    }
  } else if dictation.taken is some(taken) {
    <ListName name={taken.shown_name()}/>
    <TestSheet sheet={taken.sheet()}/>
  } else if @current_week is some(week) {
    <tabs.Panel id="sections"><OpenSection week={week}/></tabs.Panel>
  } else {
    <Welcome on.new_list={begin_list()}/>
  }
}

// This isn't in the header, which a phone and a printout leave out.
view ListName(name: Str) {
  if not name.is_empty() { <p class="list-name muted">{name}</p> }
}

view OpenSection(week: Week) {
  match @section {
    :this_week => <ThisWeek
      week={week}
      on.change_list={@editing = :open(week)}
      on.new_list={begin_list()}
    />
    :stickers => <StickerBook/>
    :report => <Report/>
    :lists => <Lists
      on.change_list={@editing = :open(value)}
      on.new_list={begin_list()}
      on.chosen={@section = :this_week}
    />
  }
}
