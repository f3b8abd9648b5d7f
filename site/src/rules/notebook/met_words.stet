// The words that she has met, on a list or in an answer, which the bank can't offer as new.
//
// A "spelling" here is just as the parent typed it, as stars and answers are kept. A "word" is in
// lower case, as the bank's are, so that "Snail" on a list rules out the bank's "snail".
part of notebook

// A bank word can't come back until this many days after she last answered it.
pub const resting_days = 28

pub fn Notebook.listed_spellings(self) -> List<Text> {
  claim every word: Text { result.has(word) == is_listed(word, @weeks) }

  @weeks.flat_map(week => week.entries.flat_map(entry => entry.spellings()))
}

spec fn is_listed(word: Str, weeks: [Week]) -> Bool {
  any week in weeks {
    any entry in week.entries { entry.accepts(word) }
  }
}

// These include any variant that she wrote or was corrected to.
pub fn Notebook.answered_words(self) -> Set<Text> {
  claim every attempt in @attempts {
    result.has(attempt.word.lower_ascii()) and result.has(attempt.aimed_at().lower_ascii())
  }

  Set.of(@attempts.flat_map(attempt => attempt.words()))
}

// Every word that's on a list or that she has ever answered.
pub fn Notebook.familiar_words(self) -> List<Text> {
  claim every attempt in @attempts {
    result.has(attempt.word.lower_ascii()) and result.has(attempt.aimed_at().lower_ascii())
  }

  claim every week in @weeks {
    every entry in week.entries {
      every spelling in entry.spellings() { result.has(spelling.lower_ascii()) }
    }
  }

  listed = @listed_spellings()
  prove every week in @weeks {
    every entry in week.entries {
      every spelling in entry.spellings() { entry.accepts(spelling) and listed.has(spelling) }
    }
  }

  @answered_words().keys() + listed.map(spelling => spelling.lower_ascii())
}

pub fn Notebook.has_answered(self, word: Str) -> Bool {
  @attempts.any(it => it.words().has(word.lower_ascii()))
}

pub fn Notebook.has_answered_lately(self, word: Str, today: time.Date) -> Bool {
  @attempts.any(it => {
    today.day_number() - it.when.day.day_number() < resting_days
      and it.words().has(word.lower_ascii())
  })
}

fn Notebook.is_second_answer_to_bank_word(self, attempt: Attempt) -> Bool {
  if attempt.task is not :bank_word(_) { return false }
  if attempt.is_returning {
    @has_answered_lately(attempt.word, attempt.when.day)
  } else {
    @has_answered(attempt.word)
  }
}

// An answer goes on record as it was asked, unless it's to a bank word that she has answered
// already. For one that has come back, that means within 28 days.
spec fn counts_bank_word_once(
  before: Notebook,
  after: Notebook,
  recorded: Attempt,
  asked: Task,
) -> Bool {
  is_answered = if recorded.is_returning {
    before.has_answered_lately(recorded.word, recorded.when.day)
  } else {
    before.has_answered(recorded.word)
  }

  recorded.task == (if asked is :bank_word(_) and is_answered { :repeat } else { asked })
    and if before.are_bank_words_spaced_out() { after.are_bank_words_spaced_out() }
}

// An answer is on record as a new word only if it's the first to that word, and as one from a while
// ago only if all the others were at least 28 days before.
spec fn Notebook.are_bank_words_spaced_out(self) -> Bool {
  every index, attempt in @attempts {
    if attempt.task is :bank_word(_) {
      every earlier in 0..index {
        if @attempts[earlier].words().has(attempt.word.lower_ascii()) {
          attempt.is_returning
            and attempt.when.day.day_number() - @attempts[earlier].when.day.day_number() >= 28
        }
      }
    }
  }
}
