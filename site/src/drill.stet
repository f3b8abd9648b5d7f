// The round that's being played. Each answer is saved at once, so she can stop at any point.
import ./rules/attempt { Attempt }
import ./rules/entry { Entry }
import ./rules/notebook { Week }
import ./rules/session { Session }
import ./saved

pub var session: Session? = none

pub fn start(week: Week) { @session = Session(week, saved.notebook, saved.now()) }

pub fn put_right(misses: [(Entry, Attempt)], list_name: Str) {
  @session = Session.putting_right(misses, list_name, saved.notebook)
}

pub fn stop() { @session = none }

pub fn cover() {
  if edit @session is some(playing) { playing.cover() }
}

pub fn look_again() {
  if edit @session is some(playing) { playing.look_again() }
}

pub fn next() {
  if edit @session is some(playing) { playing.next(saved.notebook) }
}

pub fn check(typed: Str) {
  if @session is some(playing) { @session = saved.answer(playing, typed) }
}
