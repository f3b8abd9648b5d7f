// A practice test as it's taken. Her answers stay here, unmarked, until she hands it in.
import ./attempt { Attempt, When }
import ./entry { Entry, tidy }
import ./marked_test { MarkedTest, TestAnswer }
import ./notebook { Notebook, Week }
import ./readiness { is_ready }
import ./blanking { covered_name, hides }
import ./test_lines { earlier_lines, shuffled }
import ./wording { Phrase }

pub type Reader = device | grown_up

// It holds no word but what she has typed here, and nothing that depends on her being right.
pub data Question { reader: Reader, position: Int, typed: Text, blanks: List<Bool> }

// There's an answer for each line. A late test was handed in on a later day than it began.
pub data Results { list_name: Text, lines: List<Entry>, answers: List<TestAnswer>, is_late: Bool }

pub fn Results.misses(self) -> List<(Entry, Attempt)> {
  var misses = List<(Entry, Attempt)>()
  for index, answer in @answers {
    if not answer.attempt.is_right() { misses.push((@lines[index], answer.attempt)) }
  }

  misses
}

// What the page draws of a test.
pub type Sheet = choice_of_reader | script(List<Entry>) | question(Question) | results(Results)

type Phase = choosing | briefing | asking(Reader) | marked(Results)

pub type PracticeTest {
  pub readonly week_id: Int?,  // This is none once its list has gone.
  list_name: Text,
  covered_list_name: Text,
  lines: List<Entry>,
  own_lines: Int,  // This many come from this week's list, and the rest from earlier ones.
  began: When,
  waiting_at_first: List<Entry>,
  wordings: Map<Phrase, Text>,
  answers: List<Text>,
  position: Int = 0,
  phase: Phase = :choosing,
}
  claim @answers.size == @lines.size and 0 <= @position < @lines.size
  claim every _, text in @wordings {
    every line in @lines { hides(text, line) }
  }
  claim every line in @lines { hides(@covered_list_name, line) }
  claim every method { @lines == old @lines and @began == old @began }
  // The name is the same at every question, so its blanks don't tell her which word is asked.
  claim every method {
    @list_name == old @list_name and @covered_list_name == old @covered_list_name
  }
  // Once the questions have begun, there's no way back to the script.
  claim every method { @has_begun() or not old @has_begun() }
  // It's marked only when she hands it in, and is then never asked again.
  claim every method except [hand_in] { @is_marked() == old @is_marked() }

spec fn PracticeTest.has_begun(self) -> Bool { @phase is not :choosing | :briefing }

pub fn PracticeTest.is_marked(self) -> Bool { @phase is :marked(_) }

pub fn PracticeTest.new(week: Week, notebook: Notebook, now: When, seed: Int) -> PracticeTest {
  require not week.entries.is_empty()
  claim result.own_lines == week.entries.size and result.began == now
  claim is_permutation(result.lines[..week.entries.size], week.entries)
  claim result.lines[week.entries.size..] == earlier_lines(week, notebook)
  claim result.week_id == week.id and not result.has_begun()
  claim result.list_name == week.name
  claim every line in result.lines {
    result.waiting_at_first.has(line) == not notebook.is_wait_over(line, now.at)
  }

  lines = shuffled(week.entries, seed) + earlier_lines(week, notebook)
  PracticeTest {
    week_id: week.id,
    list_name: week.name,
    covered_list_name: covered_name(week.name, lines),
    lines,
    own_lines: week.entries.size,
    began: now,
    waiting_at_first: lines.filter(line => notebook.is_waiting(line, now.at)),
    wordings: Map.of(Phrase.all, phrase => (phrase, phrase.in_test(lines))),
    answers: List.filled(lines.size, ""),
  }
}

pub fn PracticeTest.sheet(self) -> Sheet {
  claim (result is :question(_)) == @is_asking()
  claim (result is :results(_)) == @is_marked()
  claim if result is :script(lines) { lines == @lines and not @has_begun() }
  claim if result is :question(question) {
    question.position == @position
      and question.typed == @answers[@position]
      and question.blanks == @answers.map(typed => tidy(typed).is_empty())
  }

  match @phase {
    :choosing => :choice_of_reader
    :briefing => :script(@lines)
    :marked(results) => :results(results)
    :asking(reader) => :question(Question {
      reader,
      position: @position,
      typed: @answers[@position],
      blanks: @blanks(),
    })
  }
}

pub fn PracticeTest.is_asking(self) -> Bool { @phase is :asking(_) }

pub fn PracticeTest.blanks(self) -> List<Bool> { @answers.map(typed => tidy(typed).is_empty()) }

pub fn PracticeTest.wording(self, phrase: Phrase) -> Text {
  claim if @is_asking() {
    every line in @lines { hides(result, line) }
  }

  if not @is_asking() { return phrase.usual }
  @wordings.get(phrase) else panic("every phrase has a wording")
}

pub fn PracticeTest.shown_name(self) -> Text {
  claim if @is_asking() {
    result == @covered_list_name and every line in @lines { hides(result, line) }
  } else {
    result == @list_name
  }

  if @is_asking() { @covered_list_name } else { @list_name }
}

// What the device says at this question, if it's the reader.
pub fn PracticeTest.speech(self) -> Text? {
  if @phase != :asking(:device) { return none }
  Entry { word, sentence, .. } = @lines[@position]
  if sentence.is_empty() { "{word}. {word}." } else { "{word}. {sentence} {word}." }
}

// A grown-up gets the script first.
pub fn PracticeTest.choose(edit self, reader: Reader) {
  if @phase != :choosing { return }
  @phase = if reader == :device { :asking(:device) } else { :briefing }
}

pub fn PracticeTest.close_script(edit self) {
  if @phase == :briefing { @phase = :asking(:grown_up) }
}

pub fn PracticeTest.turn_to(edit self, position: Int) {
  claim @answers == old @answers

  if @is_asking() and 0 <= position < @lines.size { @position = position }
}

pub fn PracticeTest.write(edit self, typed: Str) {
  claim every index, answer in @answers {
    answer == if index == @position and @is_asking() { typed } else { (old @answers)[index] }
  }

  if @is_asking() { @answers[@position] = typed }
}

pub fn PracticeTest.forget_list(edit self) { @week_id = none }

// The line wasn't waiting when the test began, and she has neither missed nor retyped it since.
spec fn PracticeTest.has_been_free(self, line: Entry, notebook: Notebook, now: Moment) -> Bool {
  not @waiting_at_first.has(line)
    and notebook.is_wait_over(line, @began.at)
    and notebook.is_wait_over(line, now)
    and every it in notebook.attempts {
      not (it.task == :repeat and line.accepts(it.word) and @began.at <= it.when.at <= now)
    }
}

// What she left at this question counts as its line, spelled from memory.
spec fn PracticeTest.is_marked_rightly(
  self,
  index: Int,
  answer: TestAnswer,
  notebook: Notebook,
  now: When,
) -> Bool {
  (line, attempt) = (@lines[index], answer.attempt)
  attempt.word == line.word
    and attempt.written == tidy(@answers[index])
    and attempt.is_right() == line.accepts(attempt.written)
    and attempt.task == :recall
    and attempt.when == now
    and answer.is_earlier == (index >= @own_lines)
    and answer.is_just_corrected
      == (attempt.is_right() and not @has_been_free(line, notebook, now.at))
}

spec fn wins_star(answer: TestAnswer, word: Str) -> Bool {
  answer.attempt.written == word and answer.attempt.is_right() and not answer.is_just_corrected
}

// This is the only public method that can change a notebook.
pub fn PracticeTest.hand_in(edit self, edit notebook: Notebook, now: When) {
  // Her answers are recorded all together and once, or not at all.
  claim if old @is_asking() {
    @phase is :marked(results)
      and results.list_name == @list_name
      and results.lines == @lines
      and results.answers.size == @lines.size
      and notebook.attempts == old notebook.attempts + results.answers.map(it => it.attempt)
      and every index, answer in results.answers {
        @is_marked_rightly(index, answer, old notebook, now)
      }
  } else {
    identical(notebook, old notebook) and identical(self, old self)
  }

  // The test that's kept is the one whose results she sees.
  claim if old @is_asking() and @phase is :marked(Results { answers, .. }) {
    if @week_id is some(week_id) and notebook.weeks.any(week => week.id == week_id) {
      notebook.tests
        == old notebook.tests
          + [MarkedTest { week_id, day: now.day, answers, answers_so_far: notebook.attempts.size }]
    } else {
      notebook.tests == old notebook.tests
    }
  }

  // It makes her ready only if she typed each line of the list, with no correction fresh in mind.
  claim every week in notebook.weeks {
    if old @is_asking() and @week_id == week.id and is_ready(notebook, week) {
      every line in week.entries {
        any index, typed in @answers {
          line.accepts(tidy(typed)) and @has_been_free(@lines[index], old notebook, now.at)
        }
      }
    }
  }

  claim every word: Text {
    if notebook.standing(word).stars() > (old notebook).standing(word).stars() {
      now.day <= @began.day
        and @phase is :marked(results)
        and any answer in results.answers { wins_star(answer, word) }
    }
  }

  if not @is_asking() { return }
  answers = @record(edit notebook, now)
  if @week_id is some(id) { notebook.add_test(id, now.day, answers) }
  @phase = :marked(Results {
    list_name: @list_name,
    lines: @lines,
    answers,
    is_late: now.day > @began.day,
  })
}

fn PracticeTest.record(self, edit notebook: Notebook, now: When) -> List<TestAnswer> {
  claim result.size == @lines.size
  claim notebook.attempts == old notebook.attempts + result.map(it => it.attempt)
  claim notebook.weeks == old notebook.weeks and notebook.tests == old notebook.tests
  claim every index, answer in result { @is_marked_rightly(index, answer, old notebook, now) }
  claim every word: Text {
    if notebook.standing(word).stars() > (old notebook).standing(word).stars() {
      now.day <= @began.day and any answer in result { wins_star(answer, word) }
    }
  }

  waited = @lines.map(line => @has_waited(line, notebook, now.at))
  var answers = List<TestAnswer>()
  for index, line in @lines {
    invariant answers.size == index
    invariant notebook.attempts == old notebook.attempts + answers.map(it => it.attempt)
    invariant notebook.weeks == old notebook.weeks and notebook.tests == old notebook.tests
    invariant every at, answer in answers { @is_marked_rightly(at, answer, old notebook, now) }
    invariant every word: Text {
      if notebook.standing(word).stars() > (old notebook).standing(word).stars() {
        now.day <= @began.day and any answer in answers { wins_star(answer, word) }
      }
    }

    may_win_star = now.day <= @began.day and not waited[index]
    attempt = notebook.answer(line, @answers[index], :recall, now, may_win_star: may_win_star)
    is_just_corrected = attempt.is_right() and waited[index]
    answers.push(TestAnswer { attempt, is_earlier: index >= @own_lines, is_just_corrected })
  }

  answers
}

// Whether the line was waiting after a correction at any time since the test began.
fn PracticeTest.has_waited(self, line: Entry, notebook: Notebook, now: Moment) -> Bool {
  claim result == not @has_been_free(line, notebook, now)

  @waiting_at_first.has(line) or notebook.has_waited_between(line, @began.at, now)
}
