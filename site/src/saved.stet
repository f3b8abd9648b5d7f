// The notebook, which is kept in the browser and shared by all its tabs.
import locale
import storage
import time
import ./rules/attempt { When }
import ./rules/entry { Entry }
import ./rules/notebook { Notebook, Week }
import ./rules/practice_test { PracticeTest }
import ./rules/session { Session }

const notebook_key = "look-cover-spell"

// The page draws its own warning, since Stet's stays dismissed and can't be reworded.
live slot = storage.slot(notebook_key, Notebook(), shows_notice: false)
var is_warning_dismissed = false

pub live notebook = @slot.value
pub live is_unreadable = @slot.is_unreadable
pub live needs_warning = @slot.has_failed and not @is_warning_dismissed

pub fn dismiss_warning() { @is_warning_dismissed = true }

// Dismissing the warning about one save says nothing of the next.
fn save<R: Owned>(make_change: pure fn(edit Notebook) -> R) -> R {
  @is_warning_dismissed = false
  @slot.change(make_change)
}

pub fn now() -> When {
  at = Clock.now()
  When { at, day: locale.local_date(at) else time.date(at) }
}

pub fn add_week(entries: List<Entry>, name: Str = "") {
  today = now().day
  save(it => it.add_week(entries, today, name: name))
}

pub fn rewrite_week(opened: Week, entries: List<Entry>, name: Str) {
  save(it => it.rewrite_week(opened, entries, name))
}

pub fn rename_week(opened: Week, name: Str) { save(it => it.rename_week(opened, name)) }

// Returns the session as it is after the answer.
pub fn answer(session: Session, typed: Str) -> Session {
  when = now()
  save((edit newest) => {
    var answered = session
    answered.check(edit newest, typed, when)
    answered
  })
}

// Returns the test as it's marked. All of it goes into one save.
pub fn hand_in(taken: PracticeTest) -> PracticeTest {
  when = now()
  save((edit newest) => {
    var marked = taken
    marked.hand_in(edit newest, when)
    marked
  })
}

pub fn choose_week(id: Int) { save(it => it.choose_week(id)) }

pub fn remove_week(id: Int) { save(it => it.remove_week(id)) }

// The notebook's own text goes too, or saving over a damaged one would make another copy.
pub fn erase_everything() {
  for key in Storage.keys(:local) {
    if holds_a_notebook(key) { _ = Storage.set(:local, key, none) }
  }

  @is_warning_dismissed = false
  @slot.set(Notebook())
}

// A slot keeps each text that it couldn't read, and the last that lost a field in a save.
fn holds_a_notebook(key: Str) -> Bool {
  suffix = key.strip_prefix(notebook_key) else return false
  if suffix.strip_prefix(".unread.") is some(number) { return number.parse_digits(10) is not none }
  suffix is "" | ".unread" | ".replaced"
}
