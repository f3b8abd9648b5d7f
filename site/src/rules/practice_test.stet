// A practice test as it's taken. Her answers stay here, unmarked, until she hands it in.
import ./attempt { When }
import ./entry { Entry, tidy }
import ./notebook { Notebook, Week }
import ./sentence { hides }
import ./test_lines { earlier_lines, shuffled }
import ./wording { TestPhrase }

pub type Reader = device | grown_up

// It holds no word but what she has typed here, and nothing that depends on her being right.
pub data Question { reader: Reader, position: Int, typed: Text, blanks: List<Bool> }

// What the page draws of a test.
pub type Sheet = choice_of_reader | script(List<Entry>) | question(Question)

type Phase = choosing | briefing | asking(Reader)

pub type PracticeTest {
  lines: List<Entry>,
  own_lines: Int,  // This many come from this week's list, and the rest from earlier ones.
  began: When,
  wordings: Map<TestPhrase, Text>,
  answers: List<Text>,
  position: Int = 0,
  phase: Phase = :choosing,
}
  claim @answers.size == @lines.size and 0 <= @position < @lines.size
  claim every _, text in @wordings {
    every line in @lines { hides(text, line) }
  }
  claim every method { @lines == old @lines and @began == old @began }
  // Once the questions have begun, there's no way back to the script.
  claim every method { @has_begun() or not old @has_begun() }

spec fn PracticeTest.has_begun(self) -> Bool { @phase is not :choosing | :briefing }

pub fn PracticeTest.new(week: Week, notebook: Notebook, now: When, seed: Int) -> PracticeTest {
  require not week.entries.is_empty()
  claim result.own_lines == week.entries.size and result.began == now
  claim is_permutation(result.lines[..week.entries.size], week.entries)
  claim result.lines[week.entries.size..] == earlier_lines(week, notebook)

  lines = shuffled(week.entries, seed) + earlier_lines(week, notebook)
  PracticeTest {
    lines,
    own_lines: week.entries.size,
    began: now,
    wordings: Map.of(TestPhrase.all, phrase => (phrase, phrase.hiding(lines))),
    answers: List.filled(lines.size, ""),
  }
}

pub fn PracticeTest.sheet(self) -> Sheet {
  claim (result is :question(_)) == @is_asking()
  claim if result is :script(lines) { lines == @lines and not @has_begun() }
  claim if result is :question(question) {
    question.position == @position
      and question.typed == @answers[@position]
      and question.blanks == @answers.map(typed => tidy(typed).is_empty())
  }

  match @phase {
    :choosing => :choice_of_reader
    :briefing => :script(@lines)
    :asking(reader) => :question(Question {
      reader,
      position: @position,
      typed: @answers[@position],
      blanks: @blanks(),
    })
  }
}

pub fn PracticeTest.is_asking(self) -> Bool { @phase is :asking(_) }

pub fn PracticeTest.blanks(self) -> List<Bool> { @answers.map(typed => tidy(typed).is_empty()) }

pub fn PracticeTest.wording(self, phrase: TestPhrase) -> Text {
  claim if @is_asking() {
    every line in @lines { hides(result, line) }
  }

  if not @is_asking() { return phrase.usual }
  @wordings.get(phrase) else panic("every phrase has a wording")
}

// What the device says at this question, if it's the reader.
pub fn PracticeTest.speech(self) -> Text? {
  if @phase != :asking(:device) { return none }
  Entry { word, sentence, .. } = @lines[@position]
  if sentence.is_empty() { "{word}. {word}." } else { "{word}. {sentence} {word}." }
}

// A grown-up gets the script first.
pub fn PracticeTest.choose(edit self, reader: Reader) {
  if @phase != :choosing { return }
  @phase = if reader == :device { :asking(:device) } else { :briefing }
}

pub fn PracticeTest.close_script(edit self) {
  if @phase == :briefing { @phase = :asking(:grown_up) }
}

pub fn PracticeTest.turn_to(edit self, position: Int) {
  claim @answers == old @answers

  if @is_asking() and 0 <= position < @lines.size { @position = position }
}

pub fn PracticeTest.write(edit self, typed: Str) {
  claim every index, answer in @answers {
    answer == if index == @position and @is_asking() { typed } else { (old @answers)[index] }
  }

  if @is_asking() { @answers[@position] = typed }
}
