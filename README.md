# Look, Cover, Spell

This page helps a child to learn her weekly spelling list. She looks at a word, covers it and spells
it from memory. The page finds the exact letters that she got wrong, and then tries the same pattern
in other words, to see whether she has learned the pattern or only the word. Those words come from
its own bank of over 300, in 18 patterns.

It has no server and no account, and saves everything in the browser, for one child.

## Try it

The page is written in Stet. Run the first of these commands, and open the address that it prints.

    stet run --watch    # serves the page
    stet test           # runs the tests
    stet prove          # proves the claims
    stet release        # writes the site to site/dist, for any web host

1. Press **Type in a list**, and type these two lines under "Words". The first has a sentence, and
   the second has a variant, which is another spelling that you accept.

       hopping: The rabbit is hopping away.
       gray / grey

2. Press **Save the list**, **Start spelling** and **Cover it**. The word goes, and its sentence
   becomes "The rabbit is _____ away."
3. Type `hoping`, and press **Check**. The page lines your letters up with the right ones, says
   "Double the p.", and explains the pattern with "hop + ing = hopping".
4. Press **Cover it and try again**, and check `hopping`. The page says "No star so soon after a
   correction. Try it again in 15 minutes."
5. Press **Next** and **Cover it**, and check `grey`. That wins a star.
6. Press **Next**. The page asks for "clap + ing", which is a word from its bank. Check `clapping`,
   and it says "1 of 3 new words in a row".
7. Press **Stop for now**, and open **Report**. It tells a parent whether each pattern carries over
   to new words, and marks the letters that go wrong in each list word.

When she seems to know her list, **Practice test** tells whether she's ready for the school's.

## The rules, and how each is checked

A rule that's **proved** holds for every input to the code that decides it, in calls that return.
One that's **only tested** has been tried on chosen or generated cases. It's always only tested that
the page passes her typing and the time to that code, saves what it gives back, and draws it.

### Marking an answer

These rules are proved.

- Only the exact spelling or one of the parent's variants is right, with its capitals, accents,
  hyphens and apostrophes. An answer is first tidied, which trims its ends, makes each gap one space,
  straightens apostrophes and joins accents to their letters, by Stet's Unicode library. Tidying
  changes nothing else.
- An answer counts as from memory just when it's her first to a covered list word, or is handed in
  with a test. She can't answer while a card shows the word.
- A miss in a round brings up a correction, and every later answer to that card is a retype.
- A correction's two rows are exactly what she wrote and exactly the word, and no letter is marked
  wrong against itself.
- Of the mistakes that she's told of one by one, no two are opposites, and no letter is just missing
  in one and just extra in another.

These are only tested.

- The rows are lined up as closely as they can be, and a mistake is traced to its pattern.
- Any two neighbors that have changed places are a swap. The correction and the report mark both,
  and she's told "Swap them: ir, not ri."
- The advice's sentences never contradict each other. For "gosht" she's told "Move the h.", and for
  "aminal", "Swap the n and the m."

### Stars

These rules are proved.

- A star is won only by an answer from memory, so never by a bank word. It belongs to the spelling
  that she wrote.
- A line of the list shows a star for each different day on which any of its spellings won one,
  whatever their order. It can have two, and is then learned.
- A miss or a retype takes away the stars of all the line's spellings. An answer changes no other
  spelling's stars, and no list.
- After a miss she has to wait. Her next answer to the word wins no star, whenever it comes, and nor
  does any in the 15 minutes after that. This goes for every line with the spelling that she was
  corrected to.
- A right answer takes no star away and starts no wait, unless it's a retype or the first after a
  miss.

These are only tested.

- She gets each star that she has earned, and the days are those of her own time zone.
- A line with the spelling that she was asked for waits too. A line with neither spelling doesn't,
  though it may have lost stars. A reload or a second tab can't get round a wait.
- A round has up to ten list words, and those that have waited longest come first. It keeps the list
  that it began with, even if another tab removes a variant.
- The report counts an answer for a line if she was asked for one of its spellings, wrote one or was
  corrected to one. Lines with the same spellings share a row, which shows them all.
- A card asks for its line's first spelling. Their order changes neither whether the line is due,
  nor what the report counts.

### Patterns and bank words

She isn't shown a bank word. Its cue is a sum, such as *clap + ing*, or a sentence with the pattern's
letters hidden. A miss of it is corrected like any other.

A *form* of a word begins as that does, up to its ending or its last e, or has a separate part that
does. So "matches" is a form of "match", and "o'clock" of "clock", but "railroad" isn't one of "road",
nor "clap" of "clapping".

These rules are proved.

- A pattern is known, and its sticker won, just when three different bank words of its own have been
  right since she last missed it, in a list word or a bank word. A mistake elsewhere in a word leaves
  that count alone, and so does a missed retype.
- A pattern's verdict is never "Only in list words so far" unless she missed it in the last bank
  word to try it.
- When she misses a pattern, other than in a retype, a bank word for it is put in the round, unless
  the round has had one or the bank has none to give.
- A word isn't new if it's on any list, or if she has ever answered it, even as a variant that she
  wrote or was corrected to, or on a list that has been deleted.
- A bank word that she has answered comes back only once its pattern has no new one left. She must
  never have answered it as a list word. No form of it may be on a list or in the round, or have been
  answered or retyped within 28 days by her calendar. Of such words, the one that she answered
  longest ago is picked, and her answer goes on record as from a while ago.
- A bank word counts once when it's new, and once each time that it comes back. She never turns to
  one that another tab has answered meanwhile. If it's already on her screen, her answer goes on
  record as a repeat, as a retype does, and doesn't count toward the pattern.
- The report's date for a word to come back is the first day on which one may. It has no date just
  if none ever may, as her lists stand.
- A word that the page's recognizer calls an exception is never an example of the pattern that it
  breaks. On her list it isn't marked as following the pattern, and doesn't put that among her
  stickers to win. A miss of it isn't a miss of the pattern. Each bank word is checked against the
  recognizer on every call.

These are only tested.

- The recognizer is right about the whole bank, over 200 exceptions and lookalikes, and about a
  hundred of their near neighbors.
- A form of a word that she has met isn't new, but a word that she has only seen in a sentence is.
  The bank is in lower case, which is how its words are compared with hers.
- A right list word may bring in a bank word too. She's asked the ones that are added. One that
  comes back takes the place of a new one, within the same limits for a round.
- The page tells which of her answers were to list words, and which was a word's last.
- A word that comes back is never called new. Its card, the round's score and the report say "from a
  while ago". The report gives its date, or says that none will come, while a pattern that isn't
  known has no word available.
- Each pattern has at least a dozen words, and its sticker can be won after they're used up.
- No cue gives its word away, shows how many letters it hides, or looks like any of a list of swear
  words and slurs. Only one everyday word should fit a cue, in its letters and its sense, but the
  test knows just the second words that a reader has noticed.

### Hidden words

A word is hidden while she's asked for it in a round, whether it's a list word, a retype or a bank
word. All of a test's words are hidden from its first question until she hands it in.

These rules are proved.

- Neither a hidden word nor a variant is written, in capitals or not, in a covered card's sentence,
  in the list's name, or in the page's own phrases. Those are the title, headings, buttons, messages,
  the warning about saving and the names for a screen reader, as listed in wording.stet.
- One or two letters count as written only where they stand apart, as in "It's", so "it" may show in
  "kitten".
- A test's question gives the page only its number, what she has typed there and which answers are
  blank. The list's name is the same at every question.
- Once the questions begin, the script can't come back, and there are no results until she hands the
  test in.

These are only tested.

- The page draws no other text there, and a test's questions show no sentence. The browser's own
  help with spelling is turned off.
- In a sentence or a name, the word is blanked along with any longer word that has it inside, and the
  rest stays. So "Night and day" becomes "_____ and day". "Going" is blanked for "go", "cream" for
  "ice cream", and "ﬁsh" in a name for "fish".
- A phrase that would spell the word is reworded. In a test, if both its wordings would, it becomes a
  sign such as ✓.

### A practice test

These rules are proved.

- A test asks each of this week's lines once, and then up to five from other lists that aren't
  learned and have a miss in the report. It takes as many as it can, but skips any that shares a
  spelling with a line in the test. It keeps the lines that it began with.
- Stopping asks first, and so does handing in with blanks.
- Handing in records what she left at each question, all together and once. It keeps those answers
  as the list's test, unless the list has been deleted.
- A blank is a miss that blames no pattern.
- If a line was waiting as the test began, or has been missed or retyped since, in any tab, a right
  answer to it is "just corrected" and wins no star. Nor does any answer win one if she hands the
  test in on a later day than it began, and that later day is its date.
- The results are her correction, so every answer to a word that she then puts right is a retype.
- She's "Ready for the test" just when every line now on the list accepts an answer that was right,
  and not just corrected, in the list's latest test, and she hasn't missed the line since. That
  answer may have been to one of the test's earlier lines.
- A past test never changes, and goes only when its list is deleted or everything is erased.

These are only tested.

- A test begins when she presses "Practice test", and this week's lines are shuffled afresh each time.
- Of the earlier lines, the one that she last answered or retyped longest ago comes first. A test's
  answers all have the time when it was handed in. A tie goes to the newer list, by its date and then
  by which was typed in later, and then to the line that's higher up.
- The device reads, if it has a voice, or a grown-up does, from a script. The device says the word,
  any sentence, and the word again.
- She can leave a blank, or go back. Nothing is saved until she hands the test in, which is one save,
  and no button but Stop drops her answers.
- A blank marks no letter, and is corrected to its line's first spelling.
- "Put them right" has her retype every missed word, and brings bank words as a round would. It has
  no second tries.
- The scores add up, and a word that was just corrected scores. The report lists the tests newest
  first, each by its list's present name, or else the list's date.

### Lists and their names

These rules are proved.

- Short of erasing everything, only answering changes her stars, her answers or her stickers.
- Deleting a list and erasing everything each need a yes.
- Adding, changing, choosing or deleting a list keeps the other lists. Saving one keeps just the words
  that it's given, and replaces only the version that the parent opened. If another tab has changed or
  deleted that, it's saved as a new list.
- Renaming changes a list's name and no more. She stays on the same list, as ready as she was, so a
  renamed list that has to be saved as a new one goes second in Lists, unless there's no other.
- A round, a test and "Put them right" keep the name that they began with, and give it whole whenever
  no word is hidden.

These are only tested.

- A list is read as the parent typed it, with a word to a line or commas between them. A ligature
  such as "ﬁ" is read as its letters.
- A name is optional plain text, from which no words are read, and two lists may share one. It's
  tidied as an answer is, so spaces alone are no name. Its field takes 40 characters, as a browser
  counts them, so an emoji is two or more.
- The editor takes a change to the name alone for a renaming. Any other list that's saved as a new
  one becomes this week's. Cancel asks before it drops any change.
- The name is on This week, in Lists with the date, on the printed script, and at the top of a round,
  a test and "Put them right", which takes its test's name. It fits a phone.
- Deleting or mending a list takes its misses off the report, apart from those in its past tests.

### Saving

The compiler checks that only session.stet and practice_test.stet record an answer. It also checks
that only saved.stet uses the browser's storage, and writes to it through two functions.

These rules are only tested.

- A notebook, which is all that the page saves, reads back as it was saved.
- What an earlier release saved counts as it was marked then, even if the bank or the recognizer has
  changed. So she keeps a star that it gave for a bank word, and one for a variant stays with the
  line's first spelling.
- Every save that fails brings up a warning, even if the last was dismissed, and one that succeeds
  takes it away. She can go on practicing, and that tab's next save includes what was missed.
- "Erase everything" also removes the browser's copies of any notebook that couldn't be read in full.
  It leaves what other pages at the same address have stored.

## Limits

**The device**

- Stet's pages are experimental, and this one has been tried only in Chromium. It has to be served,
  and doesn't open from a file.
- Speech needs an English voice on the device, and has been tested only with a fake one.
- The page trusts the device's clock, for every wait and every count of days.
- On a small phone, a test's questions can open with the list's name scrolled out of sight. On a
  phone held sideways, so can the word that she's to look at, or her letters after a miss.

**Words**

- A heading in a pasted list becomes a word.
- A word with a period, such as "Mrs.", is refused. One with U+02BC for its apostrophe can't be
  answered from a keyboard.
- The page has no dictionary, so a rare word or a name may get no pattern, or the wrong one.
- If a second word does fit a cue, it's still a miss.
- A sticker may be out of reach while lists rule out all but two of its bank words.
- A hidden word isn't blanked where pasted text has an invisible character inside it, or an unusual
  hyphen or apostrophe. In a round, the warning that the notebook couldn't be read may spell it too.
  Nothing stops her from pasting it, or from opening her list in another tab.

**Tests**

- Words which sound alike, such as "their" and "there", need a sentence on the list.
- A script fits only the test that showed it, so words that are read from an earlier printout are
  marked against the wrong lines.
- A reload drops a test's answers without asking.

**Saving**

- What a tab failed to save is lost when it's closed or reloaded. If another tab has saved meanwhile,
  its saves go on failing until then.
- If two tabs save within a few milliseconds, one's change may be lost with no warning.
- If another tab has changed or deleted a list, saving its editor with nothing changed, or only the
  spaces in its name, adds a copy of the old list and moves her to that.
- No screen gets back a notebook that couldn't be read.

## The code

Everything is under site/src/.

- rules/ has the rules and their claims, with no vars or views. Begin with notebook.stet, which is
  what's saved, session.stet, which plays a round, and practice_test.stet.
- saved.stet, drill.stet and dictation.stet hold the notebook, the round and the test while the page
  is open, and views/ draws them.
- A module's tests are beside it. Those that follow one rule across screens are in page_tests/, under
  the rule's name, and share the steps in page_helpers.tests.

To add words, edit bank.txt, and try other words in each new gap, plurals and past tenses too. To
teach the recognizer, edit roots.stet for endings, or families.stet for letters. Any text that shows
beside a hidden word belongs in wording.stet, or if the parent typed it, has to go through
blanking.stet.

The page uses Stet's look, icons, tabs, dialog, notices and data table. It leaves out these parts:

- diff_view marks changed words and lines, where this needs single letters in columns.
- Toasts can't be reworded when a word is covered, and the notice of a failed save stays dismissed.
- The combobox's chips are slower than plain text for a list with variants and sentences.
- The data table's page buttons can't show a test's blanks, or be reworded.
