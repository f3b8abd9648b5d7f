# Reviews

Bugs 2, 3, 4 and 8 are open. Bugs 1, 5, 6, 7 and 9 have been fixed, and the warning about saving no
longer spells a covered word.

## 8 January 2027, at 4ec99ee

**What I tried,** mostly on the release build in Chromium:

- Two tabs that rename, change, delete and erase lists, double clicks, full storage and a notebook
  that's cut short.
- Odd names, sentences and pasted lists, the patterns of over 700 words, and screens from 320 pixels
  wide.
- 6,400 random steps in two tabs, over 17 months of the clock, with 143 tests. No hidden word showed,
  no star came too soon, and no bank word was new twice or came back early.
- A list of 1,000 words, which took 4 s to paste, and a notebook of 26,000 answers, in which no press
  took over a second.

### Bugs, worst first

**1. Once the warning about saving has been dismissed, lists and answers are lost with no warning.**
This needs the browser's storage to be full. Other pages at the same address can fill it, and so
would some 35,000 answers.

- Input: save `said, could` as "Unit 12", and fill the storage under another key. Spell "said" in a
  round, and press Dismiss on "Your changes couldn't be saved on this device." The next day, in that
  tab, save `water, people` as "Unit 13" and take its test. Reload.
- Right: the parent is told that the list wasn't saved, and so is she of the test. README.md says
  that everything is saved, and a child's Dismiss shouldn't hide the loss of later work.
- Seen: no warning for either. This week showed "Unit 13" and "Ready for the test". After the reload
  there was only "Unit 12", with no answers.
- It can outlast the full storage. If room is made, and a second tab saves a list before the first
  has saved again, the first tab's saves go on failing. An answer and a new list were lost that way,
  again with no warning. With only one tab, the next save after room was made kept everything.

**2. Saving an editor in which no word was changed can move her to an old copy of a list.**

- Input: save `hopping, because, friend` as "Unit 12", and get all three right in a test. Open
  "Change this list" in two tabs. In one, add a sentence to "friend" and save. In the other, add a
  space to the end of the name, or change nothing, and save.
- Right: she stays on her list, and is still ready, as she is if the second tab types "Unit 14".
  The ticket says that naming a list changes neither, and README.md says that the copy becomes this
  week's if its words were changed too.
- Seen: a second "Unit 12", without the sentence, became this week's. Her test and "Ready for the
  test" left This week, until a parent finds the right one of the two in Lists.
- It happens with an earlier list too. One tab deleted "Unit 11" while another changed its name to
  "Unit  11", with two spaces. She was moved from "Unit 12" to "Unit 11".

**3. A covered word can be read in a pasted sentence or name that has a lookalike character.**

- Input: `friend: My friend came.` with a soft hyphen (U+00AD) inside the sentence's "friend", as
  text from a web page may have. Or `grown-up: A grown-up came.` with a non-breaking hyphen (U+2011)
  in the sentence, or `don't: I don't know.` with U+02BC as the sentence's apostrophe. Cover the word.
- Right: "My _____ came.", since README.md says that a covered word is blanked in its sentence.
- Seen: each sentence was shown whole, with the word there to copy. So was the name "friend" with a
  soft hyphen in it.

**4. On a small phone, a test's questions open with the list's name out of sight.**

- Input: in a window of 375 by 553, save 20 words as "Unit 12". Choose "Practice test" and "A
  grown-up", and scroll down the script to "Begin the questions".
- Right: the name is in sight, since the ticket wants a grown-up to see it at a glance. The name,
  the question and its buttons take 424 pixels, so they fit.
- Seen: the page was scrolled past the name and Stop, at the first question and still at the last.
  At 360 by 640 and at 390 by 664, the name was in sight.

### For the owner to decide

Each of these follows README.md or the ticket, and could still hurt.

- **A rename can put a parent's typo back in her test.** One tab mends `freind` to `friend`, after she
  was marked wrong on it, while another renames the list. The copy that's saved keeps `freind`, so
  her next test asks both "friend" and "freind". Should that copy have the list's newer words?
- **A blanked name may not tell the grown-up which list it is.** With "our" on the list, "Week Four"
  and "Week Fourteen" are both "Week _____" at every question of a test.
- **Reloading a test loses its answers without asking,** though Stop asks, and so does leaving the
  editor.
- **A miss that she doesn't put right spoils her next test, however much later.** She missed "said",
  left the results, and got every word right a week on. It was "just corrected", and she wasn't ready.
- **The report doesn't say when a sticker is out of reach.** With ten of the twelve dge bank words on
  a list, and the other two right, it says "1 more in a row will show that it's known" and gives the
  date when a word can come back. But that has to be a third word, and there's none.
- **A notebook that can't be read can't be got back from the page.** With its last nine characters
  cut off, the page started afresh. The browser keeps a copy, but no screen offers it.
- **The two warnings can spell a covered word in a round,** as they did "couldn't" and "started".
- **Setting the clock back a day** got "said" learned in one sitting.
- **A rare word can get the wrong pattern.** "Taipei" and "samurais" are tagged "ai or ay", and
  "Peking" "Drop the silent e". I saw none wrong among 687 words of the kind that schools set.

## 8 January 2027, a second look, at 8614d49

The code is the same, so bugs 1 to 4 stand. This review looked mostly at what the page teaches.

**What I tried,** on the release build in Chromium, or for the long lists by `stet eval`:

- Every cue in the bank, and 3,176 misspellings of its words, at the pattern and away from it. All but
  27 odd ones, such as "ducke", were rightly traced. The advice for 150 misspellings of school
  words and 3,873 swaps of two letters, and the patterns of 1,017 words.
- Phones held sideways, and a tab that's left open while the site is updated.
- These showed nothing wrong: typing through an input method, fast typing on a slowed processor, undo,
  six browser languages, blocked storage, the browser's Back, printing from dark mode, a fake voice,
  and searching, sorting and paging the report.

### Bugs, worst first

**5. Two of the bank's cues look like censored swear words.**

- Input: save `found`, and play three rounds with every answer right. Or write "fownd" at the start of
  each of four rounds, which brings up both.
- Right: no cue reads as an obscenity, on a page for a child.
- Seen: "Can you c?nt to ten?" in the third round, and "Whisper, don't sh?t." in the fourth. The word
  is in bold, with one yellow box for the hidden letters.

**6. When she swaps a vowel and a consonant, the advice contradicts itself.**

- Input: write "frist" for `first`, "teh" for `the`, or "littel" for `little`, which is the usual
  mistake for "The le ending".
- Right: she's told to swap the letters, as she is for "freind". Finding what went wrong with her
  letters is the page's main job.
- Seen: "The i is missing. Leave out the i." The others got the same, for h and for l. Of 3,873 such
  swaps, 3,538 got that advice, and none was called a swap. The report shows "fir^st", and says that
  a ^ is where an extra letter crept in.

**7. A well-spelled word that fits a cue counts as a miss of the pattern.**

- Input: save `joy`, and spell it. At "They have a girl and a b?.", write "baby". The gap doesn't show
  how many letters it hides, and only "Hear it" tells which word is meant, if the device has a voice.
- Right: only one everyday word fits a cue, or another that fits isn't held against the pattern.
  Telling whether she knows the pattern is what these words are for.
- Seen: "Write o, not ab.", the lesson on oi and oy, and the verdict "Only in list words so far". So
  too with "trolley" for "Carry the cups on a tr?.", in the second round of `Sunday`. In the third
  round of `lodge`, "end" for "Stay back from the e? of the cliff." wiped out her two in a row.

**8. On a phone held sideways, the word that she's to look at is off the screen.**

- Input: in a window of 802 by 293, save `writing, said`, and press "Start spelling". Cover the word,
  and write "riteing".
- Right: the word is in sight when she's to look at it, and so are her letters after a miss.
- Seen: a blank card with "Cover it", and the tail of the g at its top edge, until she scrolls up. The
  correction opened with her own row out of sight. At 863 by 360, and at 750 by 340 with the sample
  list's second card, about the top half of the word was cut off. At 375 by 553 all was in sight.

**9. "Pineapple" is taught as a word with the long e sound.**

- Input: save `seed`, and win the sticker for "ee or ea" in three rounds. Save `pineapple`, and write
  "pinapple".
- Right: no lesson on ee and ea, and she keeps her sticker. That e is the silent one of "pine".
  README.md allows for mistakes in rare words and names, but this is neither.
- Seen: "The long e sound often takes two letters… As in tree and beach." "Sticker won!" became "Tricky
  for now". "Landowner" is likewise taken for "ou or ow".

### For the owner to decide

- **An old printout of the script can cost her every star.** I copied one out, reloaded, began the test
  again and read from the copy. The order was new, so six well-spelled words scored 0 of 6, and
  "6 of 6 learned" became 0. The script doesn't warn of this, and a test can't be taken back.
- **A sticker can be won with most answers wrong.** For doubling, I answered "clapping", "skip+ing",
  "?", "sitting", "spin+ing", "?" and "chatting". The four misses were each "another mistake", and the
  report said that she "has used it in 3 new words in a row".
- **A new word may be one that she has just read.** With `hopping: We were hopping and clapping.`,
  the next card was *clap + ing*, and she was told "You spelled that without being shown it". So too
  with "coat" in a round of `raincoat`. Both counted toward a sticker.
- **Many plain school words get no pattern,** such as "digger", "planner", "runny", "sunnier" and
  "wavy". "Diger" and "sunnyer" get no lesson, and are blamed on no pattern.
- **A heading in a pasted list becomes a word.** `Challenge words: because, friend` is read as the
  word "Challenge words" with a sentence, and only the preview shows that two words are gone.
- **Some words can't be listed or answered.** `Mrs.` and `a.m.` are refused. A pasted `donʼt`, with
  U+02BC, is taken, but then neither of a keyboard's apostrophes is right, and she can't pass the card.
- **Bug 1's warning doesn't need full storage.** A tab that was still on 235ffce couldn't save her
  answer once this version had named a list in another tab. It said "couldn't be saved", and nothing
  about reloading. An update that only changed a sentence in the bank did no harm.
- **The page doesn't open from a file,** though the brief says "no server". site/dist/index.html
  says to put it on a web server, which README.md doesn't mention.
