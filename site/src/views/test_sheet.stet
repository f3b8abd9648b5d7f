// A practice test, from choosing who reads it to its results.
import icons { Icon }
import notices { Notices }
import widgets/dialog
import ../dictation
import ../rules/practice_test { Sheet }
import ./test_question { TestQuestion }
import ./test_reader { ReaderChoice, Script }
import ./test_results { TestResults }

pub view TestSheet(sheet: Sheet) {
  // An Enter key that's held down would rush past the words.
  <div class="test" on.keydown.enter={if event.repeat { event.prevent_default() }}>
    if sheet is not :results(_) {
      <div class="row tools">
        <button class="ghost end" on.click={stop()}>
          <Icon name={icons.x}/>{dictation.wording(:stop)}
        </button>
      </div>
    }
    // One of Stet's own messages might spell a word, so none is drawn at a question.
    if sheet is :question(_) {
      <Notices status>
        view show(_notice) {}
      </Notices>
    }
    match sheet {
      :choice_of_reader => <ReaderChoice/>
      :script(lines) => <Script lines={lines}/>
      :question(question) => <TestQuestion question={question}/>
      :results(results) => <TestResults results={results}/>
    }
  </div>
}

action stop() {
  skip if running

  if await dialog.confirm(
    dictation.wording(:ask_stop),
    detail: dictation.wording(:stop_detail),
    accept: dictation.wording(:do_stop),
    decline: dictation.wording(:keep_going),
    is_destructive: true,
  ) {
    dictation.stop()
  }
}
