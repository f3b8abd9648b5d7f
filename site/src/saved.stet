// The notebook, which is kept in the browser and shared by all its tabs.
import locale
import storage
import time
import ./rules/attempt { When }
import ./rules/entry { Entry }
import ./rules/notebook { Notebook, Week }
import ./rules/session { Session }

live slot = storage.slot("look-cover-spell", Notebook())

pub live notebook = @slot.value
pub live is_unreadable = @slot.is_unreadable

pub fn now() -> When {
  at = Clock.now()
  When { at, day: locale.local_date(at) else time.date(at) }
}

pub fn add_week(entries: List<Entry>) {
  today = now().day
  @slot.change(it => it.add_week(entries, today))
}

pub fn rewrite_week(opened: Week, entries: List<Entry>) {
  @slot.change(it => it.rewrite_week(opened, entries))
}

// Returns the session as it is after the answer.
pub fn answer(session: Session, typed: Str) -> Session {
  when = now()
  @slot.change((edit newest) => {
    var answered = session
    answered.check(edit newest, typed, when)
    answered
  })
}

pub fn choose_week(id: Int) { @slot.change(it => it.choose_week(id)) }

pub fn remove_week(id: Int) { @slot.change(it => it.remove_week(id)) }

pub fn erase_everything() { @slot.set(Notebook()) }
