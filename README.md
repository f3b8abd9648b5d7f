# Look, Cover, Spell

A spelling drill that finds the exact letters a child gets wrong, and then tests the same pattern
in words she hasn't practiced. It's one web page, with no server and no account. It's written in
Stet, whose pages are experimental, and it has been tried only in Chromium.

    stet run --watch    # serves the page, and prints its address
    stet test           # runs the tests
    stet prove          # proves the claims
    stet release        # writes the site to site/dist

The page doesn't open straight from a file. Put site/dist on any web host, or use `stet run`.

## Using it

1. **A parent types in the week's list,** a word to a line. `gray / grey` accepts either spelling,
   and `their: They lost their ball.` adds a sentence. The list may have a name, such as "Unit 12".
2. **The child looks at a word, covers it and spells it,** up to ten list words in a round. After a
   miss, her letters are lined up with the right ones, the pattern is explained if the page knows
   it, and she puts the word right.
3. **New words turn up** from a bank of over 300, in 18 patterns. She isn't shown them. She gets a
   sum, such as *clap + ing*, or a sentence with the pattern's letters hidden. Once a pattern's
   words are used up, they come back after four weeks.
4. **The report** tells the parent whether each pattern carries over to new words, and marks the
   letters that go wrong in each list word.
5. **A practice test** tells whether she's ready for the school's. The device or a grown-up reads
   the words out, and nothing is marked until she hands it in. Words which sound alike, such as
   "their" and "there", need a sentence on the list.

Everything is saved in the browser, for one child. "Hear it" needs an English voice on the device,
and so does a test that the device reads.

## Where the brief was silent

- **Exact** includes capitals, accents, hyphens and apostrophes. Only a keyboard's own habits are
  undone: stray spaces, curly apostrophes, and an accent that's sent apart from its letter. In a
  pasted list, a ligature such as "ﬁ" is read as its letters.
- **Two neighboring letters that have changed places are a swap,** whichever they are. The lineup and
  the report mark both, and she's told "Swap them: ir, not ri."
- **The advice never contradicts itself.** If a letter is missing in one place and extra in another,
  as in "gosht", she's told "Move the h." If two have traded places across the word, as in "aminal",
  she's told "Swap the n and the m."
- **Learned** is two stars, for spelling a list word from memory on two different days.
- **A star belongs to the spelling that she wrote.** A line shows one for each different day on which
  any of its spellings won one, up to two. A miss takes away the stars of all the line's spellings.
- **The order of a line's spellings** changes neither its stars, nor whether it's due, nor which
  answers the report counts for it. Those are the ones in which she was asked for one of its
  spellings, wrote one or was corrected to one. A card asks for its line's first. Lines share a row
  of the report if they have the same spellings, and the row shows them all.
- **A new word wins no star,** whether it's a sum or a sentence. It counts toward its pattern, and is
  never offered as new again. A right answer starts no wait, and a miss is corrected like any other.
- **A word isn't new** if it's a form of one that she has met, or a separate part of one, as "clock"
  is of "o'clock". One that she has only seen in a sentence is still new, and so is the end of a
  compound, as "road" is after "railroad".
- **A cue is worded so that only one everyday word fits it,** in both its letters and its sense. The
  gap doesn't show how many letters it hides. If another word does fit, it's still a miss.
- **No cue looks like a swear word or a slur** with letters hidden.
- **Her answers to a word that has left the bank** count as they did, so she keeps its sticker.
- **Patterns go by spelling.** The page has no dictionary, so it gets some rare words and names wrong.
  A saved miss keeps the patterns that it was blamed on, even if the page has since learned better.
- **A round keeps the list that it began with,** so a variant that the parent removes in another tab
  is right until the round ends.
- **Right after the correction** is the next answer to that word, whenever it comes, and any other
  in the 15 minutes after that. That goes for any line with the spelling that she was asked for or
  corrected to. A line with neither doesn't wait, though it may have lost stars by the miss.
- **A pattern is known** after three new words in a row are right. Missing the pattern, in a list
  word or a new one, starts the count again. A mistake elsewhere in a word leaves the count alone.
  So does a missed retype. Deleting or mending a list takes its misses off the report, but changes
  no count and restores no sticker.
- **While a word is covered,** it's blanked in its sentence, along with any longer word that has it
  inside. One or two letters are blanked only where they stand apart, as in "It's", or have an
  ending, as in "going". A heading or a button that would spell the word is reworded.
- **A list that another tab has changed or deleted** while it was being edited is saved as a new one.
- **Every save that fails brings up a warning,** even if the last one was dismissed, and a save that
  succeeds takes it away. She can go on practicing. That tab keeps what wasn't saved until it's closed
  or reloaded, and its next save includes it. But once another tab has saved meanwhile, this one's
  saves go on failing until it's reloaded, and its unsaved work is lost.
- **"Erase everything"** also removes the browser's copies of any notebook that couldn't be read in
  full. It leaves what other pages at the same address have stored.
- **A bank word comes back** where a round would have added a new word, and its pattern has no fresh
  one left. The one that she answered longest ago comes first.
  - She must have last answered it, or any form of it, at least 28 days ago by her calendar. A retype
    is an answer too.
  - It doesn't come back if it or a form of it is on any list, or if she has ever answered it as a
    list word. Nor does one that she has never answered, though she has met a form of it.
  - It's asked like a new word, within the same limits for a round, and wins no star. It counts
    toward its pattern as a new word does, but the three in a row must be three different words.
  - It's never called new. Its card, the round's score and the report say "from a while ago".
  - While a pattern that isn't known has no word available, the report gives the date when one can
    come back, or says that none will.
  - A sticker may be out of reach while lists rule out all but two of its bank words.

## A practice test

- **It asks every line of this week's list,** shuffled, and then up to five lines from other lists
  that aren't learned and have a miss in the report. It skips any that shares a spelling with a line
  already in the test, and has no bank words.
  - The line that she last answered longest ago comes first, and a retype is an answer too. A test's
    answers all have the time when it was handed in.
  - A tie goes to the newer list, by its date and then by which was typed in later. Within a list,
    it goes to the line that's higher up.
- **It begins when she presses "Practice test",** and keeps the lines that it had then.
- **The device reads,** if it has a voice, **or a grown-up does,** from a script that's gone once the
  questions begin. The device says the word, its sentence if it has one, and the word again.
- **A script fits only the test that showed it.** Each test is shuffled afresh, even after a reload, so
  words that are read from an earlier printout are marked against the wrong lines.
- **No word of the test is on the screen** at any question, but for what she has typed there. Nor is
  any sentence. A heading, button or message that would spell one of the words is reworded, or if
  both its wordings would, becomes a sign such as ✓.
- **She can leave a blank, or go back,** until she hands it in. Handing in with blanks asks first,
  and so does stopping. A test that's stopped or reloaded records nothing.
- **Each answer counts as a list word spelled from memory,** with three differences.
  - A blank is a miss, but blames no pattern and marks no letter. Its correction is the line's first
    spelling.
  - If its line was waiting after a correction at any time since the test began, in any tab, a right
    answer scores, but is "just corrected" and wins no star.
  - A test that's handed in on a later day than it began wins no star. Its date is the later day.
- **The results are her correction.** "Put them right" has her retype each missed word, however many
  there are, and brings bank words as a round would. It has no second tries, and changes no score.
- **"Ready for the test"** shows just when every line now on the list accepts an answer that was
  right in the list's latest test, and not "just corrected", and she hasn't missed the line since.
  That answer may have been to one of the test's earlier words.
- **The report lists the tests,** newest first. Changing a list changes neither their scores nor
  their misses. Deleting one takes its own tests off the report, and leaves her stars. If it's
  deleted while she's taking its test, her answers count, but the test isn't listed.

## A list's name

- **It's optional plain text,** and two lists may have the same one. The field takes 40 characters,
  as a browser counts them, so an emoji is two or more. A name is tidied as an answer is, and one of
  nothing but spaces is no name. Lists that were saved before there were names have none.
- **This week shows it** by its heading, and Lists with the date. Each of the report's tests has its
  list's present name, or the list's date if it has none.
- **A round, a test and "Put them right" have it at the top,** from start to finish, and the script
  is printed with it. Each keeps the name that it began with. "Put them right" begins with its test's.
- **It never spells a hidden word.** That rule outranks showing the name whole, so the word is blanked
  as it is in a sentence, and the rest of the name stays.
  - In a round, "Night and day" is "_____ and day" while she's asked for "night", whether that's a
    list word, a retype or a bank word.
  - In a test, all of the test's words are blanked at every question, the earlier lists' too. The
    script and the results have the whole name.
- **Changing only the name is a change like any other.** Cancel asks first, and if another tab has
  changed or deleted the list meanwhile, it's saved as a new one. But renaming never changes which
  list she's practicing, so that new one goes second in Lists, unless there's no other. If its words
  were changed too, it becomes this week's, as any new list does.

## The rules, and how each is checked

The proofs are about the rules in site/src/rules/, for calls that return. All of them share three
gaps, and REVIEWS.md has the bugs that are known.

- That the page passes her typing and the time to those rules, saves what they give back and draws
  it, is only tested.
- The page trusts the device's clock, for every wait and every count of days.
- If a save fails, what she does may last only until the page is closed or reloaded.

**Only the exact spelling, or a variant that the parent entered, is correct.**

- Proved: an answer is recorded as right just when, once tidied, it equals one of those. Tidying
  joins accents to their letters, by Stet's Unicode library, straightens apostrophes, trims the ends
  and makes each gap one space. It loses, adds and changes nothing else.
- Only tested: reading the parent's list.

**A word retyped right after its correction doesn't count as learned.**

- Proved: a miss in a round brings up the correction, and every later answer to that card is a
  retype. So is every answer to a word that she's putting right after a test.
- Proved: a miss or a retype takes away the stars of all its line's spellings. After a miss, her next
  answer to the word wins no star, and nor does any in the 15 minutes after that one. That goes for
  every line that accepts the spelling she was corrected to.
- Only tested: that a reload or a second tab can't get round this.

**A word is learned only once she has spelled it from memory, as a list word, on two different
days.**

- Proved: an answer is recorded as from memory just when it's the first to a covered card, whose
  word is on the round's list, or is handed in with a practice test. No other answer wins a star.
  She can't answer while a card shows the word.
- Proved: each of a line's stars stands for a different day on which she wrote one of its spellings
  from memory. The order of the spellings makes no difference.
- Checked by the compiler: only session.stet and practice_test.stet, where that's proved, may record
  an answer.
- Only tested: that she does get each star that she has earned, in a round or a test, and that the
  days are those of her own time zone.
- Stars that a browser has already saved are kept as they are. So one that an earlier version gave
  for a new word still counts, and one that it gave for a variant stays with the line's first
  spelling.

**A covered word is off the screen.**

- Proved: neither the word nor a variant is written, in capitals or not, in a covered card's
  sentence, in the list's name above it, or in the page's own phrases. Those are the title, headings,
  buttons, messages and names for a screen reader that are listed in wording.stet.
- That proof has two gaps, here and in a test. A word of one or two letters may show inside a longer
  one, as "it" does in "kitten". And a word isn't blanked where pasted text has an invisible character
  inside it, or an unusual hyphen or apostrophe.
- Only tested: that the page draws no other text there, that the rest of the sentence and of the name
  stays, that "going" is blanked for "go" and "cream" for "ice cream", that "ﬁsh" in a name is blanked
  for "fish", and that a sentence from the bank doesn't give its word away.
- In a round, the warning that the browser couldn't read her notebook isn't reworded. Nothing
  stops her from pasting the word, or from opening her list in another tab.

**From a test's first question until she hands it in, the page never shows the word that she's
asked, or tells her whether an answer is right.**

- Proved: a question gives the page its number, what she has typed there and which answers are blank.
  All of the test's words are hidden, as a covered word is, from the page's own phrases and from the
  list's name, which is the same at every question. Once the questions begin, the script can't come
  back, and there are no results until she hands the test in.
- Only tested: that the page draws no other text there, in its dialogs and warnings too, and what
  the device says.

**A test's answers are recorded all together and once, or not at all.**

- Proved: handing in adds one answer for each line, which is what she left at its question, and
  keeps those answers as the list's test, if the list is still there. Handing in again changes
  nothing. A test with blanks is handed in only after a yes.
- Proved: a right answer is "just corrected" if its line was waiting as the test began, or has been
  missed or retyped since. Such an answer wins no star, and nor does any in a test that's handed in
  on a later day than it began. A blank blames no pattern. A past test never changes, and goes only
  when its list is deleted or everything is erased.
- Only tested: that nothing is saved until she hands it in, that it all goes into one save, that a
  blank marks no letter, adding up the scores, and which cards "Put them right" has.
- The code that stops a test is proved to run only after a yes. That no other button drops her
  answers is only tested, and a reload drops them without asking.

**She's called ready only if she spelled every line now on the list in one test, none right after
its correction, and has missed none since.**

- Proved: she's ready just when, for each line, the list's latest test has a right answer that the
  line accepts and that isn't "just corrected", and she hasn't missed the line since. Handing a test
  in makes her ready only if she typed each of those answers in it, outside any wait after a
  correction.
- Only tested: that This week says so.

**Adding, changing, choosing or deleting a list leaves her stars and answers alone.**

- Proved: short of erasing everything, only answering changes her stars or her answers. An answer
  changes no list, and no stars but its line's. Adding, changing, choosing or deleting a list keeps
  the other lists, and saving one replaces only the version that the parent opened. Deleting a list
  and erasing everything each need a yes.
- Checked by the compiler: only saved.stet may use the browser's storage.
- Only tested: that saved.stet makes just those changes, that a notebook reads back as it was saved,
  and what erasing leaves in the browser.

**Naming or renaming a list changes no answer, star, sticker or score, nor whether she's ready, nor
which list she's practicing. A name adds no word to a list, and takes none away.**

- Proved: renaming leaves her answers, stars and tests alone, and stickers go by her answers. It
  changes that list's name and no more, or if the list is no longer as the parent opened it, adds a
  copy with the new name. Either way, if she had a list, she's still on it, with the same words, and
  is as ready as she was. Saving a list keeps just the words that it's given, whatever its name.
- Only tested: that the editor reads no words from the name, and takes a change to the name alone
  for a renaming.
- A save that changes nothing, or only stray spaces in the name, isn't taken for a renaming. If
  another tab has changed or deleted the list meanwhile, it adds a copy and moves her to that.

**A word that she has ever answered is never offered as a new word.** That includes a variant that
she wrote or was corrected to, and a word whose list has been deleted.

- Proved: a round adds no new word that she has answered, or that's on any list. She never turns to
  one that has been answered since, as it may have been in another tab.
- Only tested: that the bank's words are in lower case, which is how they're compared with hers.
- A new word that's already on the screen when another tab answers it stays there. Its second answer
  is proved to go on record as a retype, which doesn't count toward the pattern.

**A word never comes back from the bank within 28 days.**

- Proved: a round adds a word that she has answered only if its pattern has no fresh one left, she
  has answered no form of it within 28 days, no form of it is on a list, and she has never answered
  it as a list word. The last three are still true when she turns to it.
- Proved: of the words that may come back and have no form in the round, the one that she answered
  longest ago is picked. The report's date is the first day on which one may, and it has no date just
  if none ever may, as her lists stand.
- Proved: its answer is on record as from a while ago just when its card was one that came back. If
  she has answered that word within 28 days, as in a second tab, it goes on record as a retype.
- Only tested: telling which answers were to list words and which was a word's last, a round's
  limits, that no screen calls the word new, and that each pattern's sticker can be won after its
  words are used up.
- A form of a word is one that begins as it does, up to its ending or its last e, as for a new word.
  So "matches" is a form of "match", but "clap" isn't one of "clapping".

**An exception is never offered as an example of the pattern it breaks.**

- Checked on every call: each bank word, against the page's recognizer.
- Proved, of a word that the recognizer calls an exception: it can't be made into an example, or be
  shown beside that pattern's tip. On her list, it's never marked as following the pattern, and
  doesn't put the pattern among her stickers to win. A miss of it isn't a miss of the pattern.
- Only tested: whether the recognizer is right about English. The tests have the whole bank, over
  200 exceptions and lookalikes, and about a hundred of their near neighbors. It goes by spelling
  and by lists of words, and has no dictionary, so a word on a parent's list may get no pattern, or
  now and then the wrong one.

**A pattern is known after three different bank words in a row.**

- Proved: it's known just when three different words of its own, new or from a while ago, have been
  right since she last missed it. No word is on record as new twice. The verdict is "only in list
  words" only if she missed the pattern in the last bank word to test it.
- Proved: when she misses a pattern, other than in a retype, a bank word for it is put in the round,
  unless the round has had one already or the bank has none to give.
- Only tested: that she's then asked that word, tracing a mistake to its pattern, that the bank has
  at least a dozen words for each, and when a right answer brings in a new word.

**No sticker is lost because the bank changed.**

- Proved: whether a pattern is known goes by her saved answers alone, as they were marked.
- Only tested: that a notebook with a word that has left the bank opens with its sticker and report.

**A cue is fair, and fit for a child.**

- Only tested: that no cue looks like any of a list of swear words and slurs, and that none has room
  for a second word that a reader has noticed. Whether another word makes sense in a cue has only been
  judged by reading.

**The advice on a misspelling never contradicts itself.**

- Proved: of the mistakes that she's told of one by one, no two are opposites, and no letter is just
  missing in one and just extra in another.
- Only tested: the sentences that they're put into, what she's told in place of such a pair, and that
  every swap is found.

**No list or answer goes unsaved without a warning.**

- Checked by the compiler: the page writes to storage only through two functions in saved.stet.
- Proved: the warning hides a covered word, or a test's words, as the page's other phrases do.
- Only tested: that those two functions bring the warning back, for each kind of save, whether storage
  is full, another tab has saved first or a later release has. So is that it goes after a save.
- A browser has no lock on its storage, so if two tabs save within a few milliseconds, one's change
  may be lost unnoticed.

Also proved:

- A test has each of this week's lines once, and keeps its lines. Up to five follow from other lists,
  each unlearned, with a miss, and sharing no spelling with another line of the test. If there are
  fewer than five, no more could be added. Which five come first, and the shuffle, are only tested.
- A round, a test and "Put them right" keep the name that they began with, and give it whole whenever
  she isn't being asked for a word. Where a name is drawn, that it fits a phone, and the field's
  limit, are only tested.
- A right answer takes no star away and starts no wait, unless it's a retype or the first answer
  after a miss.
- A lineup's two rows are exactly what she wrote and exactly the word, and no letter is marked wrong
  against itself. That it's the closest lineup is only tested.

The order of a round, and the report's counts, are only tested. Speech is tested with a fake voice,
and hasn't been heard with a real one.

## The code

- site/src/rules/ has the rules, with no vars or views. To add words, edit bank.txt, and try other
  words in each new gap, plurals and past tenses too. To teach the recognizer, edit roots.stet for
  endings, or families.stet for letters. Any text that shows beside a covered word or a test's
  question belongs in wording.stet, or if the parent typed it, has to be blanked by blanking.stet.
- saved.stet, drill.stet and dictation.stet, in site/src/, hold the notebook, the round and the test,
  and site/src/views/ draws them.

The page uses Stet's look, icons, tabs, dialog, notices and data table. It leaves out diff_view,
which marks changed words and lines where this needs single letters in columns; toasts, which can't
be reworded when a word is covered; the notice of a failed save, which stays dismissed; the
combobox's chips, since a list with variants and sentences is quicker to type or paste as plain text;
and the data table's page buttons for a test's questions, since those have to show the blanks and be
reworded.
