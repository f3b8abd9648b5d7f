// A practice test, from choosing who reads it to its results.
import icons { Icon }
import notices { Notices }
import widgets/dialog
import ../dictation
import ../phrases { worded }
import ../rules/practice_test { Sheet }
import ./test_question { TestQuestion }
import ./test_reader { ReaderChoice, Script }
import ./test_results { TestResults }

pub view TestSheet(sheet: Sheet) {
  // An Enter key that's held down would rush past the words.
  <div class="test" on.keydown.enter={if event.repeat { event.prevent_default() }}>
    if sheet is not :results(_) {
      <div class="row tools">
        <button class="ghost end" on.click={stop()}>
          <Icon name={icons.x}/>{worded(:stop_test)}
        </button>
      </div>
    }
    // One of Stet's own messages might spell a word, so none is drawn at a question.
    if sheet is :question(_) {
      <Notices status>
        view show(_notice) {}
      </Notices>
    }
    match sheet {
      :choice_of_reader => <ReaderChoice/>
      :script(lines) => <Script lines={lines}/>
      :question(question) => <TestQuestion question={question}/>
      :results(results) => <TestResults results={results}/>
    }
  </div>
}

action stop() {
  skip if running

  if await dialog.confirm(
    worded(:ask_stop),
    detail: worded(:stop_detail),
    accept: worded(:do_stop),
    decline: worded(:keep_going),
    is_destructive: true,
  ) {
    dictation.stop()
  }
}
