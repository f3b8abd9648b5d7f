// The practice test that's being taken. Nothing is saved until she hands it in.
import widgets/dialog
import ./phrases { worded }
import ./rules/notebook { Week }
import ./rules/practice_test { PracticeTest, Reader }
import ./saved
import ./voice { Voice }

pub var taken: PracticeTest? = none
pub var has_lost_voice = false

pub live is_asking = @taken?.is_asking() == true

// If another tab erases everything, the next list may get the id that this test's list had.
task forget_lost_list {
  run while @taken?.week_id is some(id) and not saved.notebook.weeks.any(week => week.id == id)

  if edit @taken is some(open) { open.forget_list() }
}

pub fn start(week: Week) {
  @taken = PracticeTest(week, saved.notebook, saved.now(), Random.below(Int.max_value()))
  @has_lost_voice = false
}

pub fn stop() { @taken = none }

pub fn choose(reader: Reader) {
  if edit @taken is some(open) { open.choose(reader) }
  read_aloud()
}

pub fn close_script() {
  if edit @taken is some(open) { open.close_script() }
}

pub fn turn_to(position: Int) {
  if edit @taken is some(open) { open.turn_to(position) }
  read_aloud()
}

pub fn write(typed: Str) {
  if edit @taken is some(open) { open.write(typed) }
}

pub action hand_in() {
  skip if running

  if @taken?.blanks().has(true) == true {
    is_sure = await dialog.confirm(
      worded(:ask_hand_in),
      detail: worded(:hand_in_detail),
      accept: worded(:do_hand_in),
      decline: worded(:keep_going),
      is_destructive: true,
    )
    if not is_sure { return }
  }

  if @taken is some(open) { @taken = saved.hand_in(open) }
}

pub fn close_results() {
  if @taken?.is_marked() != true { return }
  @taken = none
  Window.scroll("html", 0, 0)
}

// Handlers call this, and not a task, since a phone may speak only in answer to a press.
pub fn read_aloud() {
  if @taken?.speech() is some(speech) { @has_lost_voice = not Voice.say(speech) }
}
