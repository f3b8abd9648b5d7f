# Reviews

## 8 January 2027, at 4ec99ee

**What I tried,** mostly on the release build in Chromium:

- Two tabs that rename, change, delete and erase lists, double clicks, full storage and a notebook
  that's cut short.
- Odd names, sentences and pasted lists, the patterns of over 700 words, and screens from 320 pixels
  wide.
- 6,400 random steps in two tabs, over 17 months of the clock, with 143 tests. No hidden word showed,
  no star came too soon, and no bank word was new twice or came back early.
- A list of 1,000 words, which took 4 s to paste, and a notebook of 26,000 answers, in which no press
  took over a second.

### Bugs, worst first

**1. Once the warning about saving has been dismissed, lists and answers are lost with no warning.**
This needs the browser's storage to be full. Other pages at the same address can fill it, and so
would some 35,000 answers.

- Input: save `said, could` as "Unit 12", and fill the storage under another key. Spell "said" in a
  round, and press Dismiss on "Your changes couldn't be saved on this device." The next day, in that
  tab, save `water, people` as "Unit 13" and take its test. Reload.
- Right: the parent is told that the list wasn't saved, and so is she of the test. README.md says
  that everything is saved, and a child's Dismiss shouldn't hide the loss of later work.
- Seen: no warning for either. This week showed "Unit 13" and "Ready for the test". After the reload
  there was only "Unit 12", with no answers.
- It can outlast the full storage. If room is made, and a second tab saves a list before the first
  has saved again, the first tab's saves go on failing. An answer and a new list were lost that way,
  again with no warning. With only one tab, the next save after room was made kept everything.

**2. Saving an editor in which no word was changed can move her to an old copy of a list.**

- Input: save `hopping, because, friend` as "Unit 12", and get all three right in a test. Open
  "Change this list" in two tabs. In one, add a sentence to "friend" and save. In the other, add a
  space to the end of the name, or change nothing, and save.
- Right: she stays on her list, and is still ready, as she is if the second tab types "Unit 14".
  The ticket says that naming a list changes neither, and README.md says that the copy becomes this
  week's if its words were changed too.
- Seen: a second "Unit 12", without the sentence, became this week's. Her test and "Ready for the
  test" left This week, until a parent finds the right one of the two in Lists.
- It happens with an earlier list too. One tab deleted "Unit 11" while another changed its name to
  "Unit  11", with two spaces. She was moved from "Unit 12" to "Unit 11".

**3. A covered word can be read in a pasted sentence or name that has a lookalike character.**

- Input: `friend: My friend came.` with a soft hyphen (U+00AD) inside the sentence's "friend", as
  text from a web page may have. Or `grown-up: A grown-up came.` with a non-breaking hyphen (U+2011)
  in the sentence, or `don't: I don't know.` with U+02BC as the sentence's apostrophe. Cover the word.
- Right: "My _____ came.", since README.md says that a covered word is blanked in its sentence.
- Seen: each sentence was shown whole, with the word there to copy. So was the name "friend" with a
  soft hyphen in it.

**4. On a small phone, a test's questions open with the list's name out of sight.**

- Input: in a window of 375 by 553, save 20 words as "Unit 12". Choose "Practice test" and "A
  grown-up", and scroll down the script to "Begin the questions".
- Right: the name is in sight, since the ticket wants a grown-up to see it at a glance. The name,
  the question and its buttons take 424 pixels, so they fit.
- Seen: the page was scrolled past the name and Stop, at the first question and still at the last.
  At 360 by 640 and at 390 by 664, the name was in sight.

### For the owner to decide

Each of these follows README.md or the ticket, and could still hurt.

- **A rename can put a parent's typo back in her test.** One tab mends `freind` to `friend`, after she
  was marked wrong on it, while another renames the list. The copy that's saved keeps `freind`, so
  her next test asks both "friend" and "freind". Should that copy have the list's newer words?
- **A blanked name may not tell the grown-up which list it is.** With "our" on the list, "Week Four"
  and "Week Fourteen" are both "Week _____" at every question of a test.
- **Reloading a test loses its answers without asking,** though Stop asks, and so does leaving the
  editor.
- **A miss that she doesn't put right spoils her next test, however much later.** She missed "said",
  left the results, and got every word right a week on. It was "just corrected", and she wasn't ready.
- **The report doesn't say when a sticker is out of reach.** With ten of the twelve dge bank words on
  a list, and the other two right, it says "1 more in a row will show that it's known" and gives the
  date when a word can come back. But that has to be a third word, and there's none.
- **A notebook that can't be read can't be got back from the page.** With its last nine characters
  cut off, the page started afresh. The browser keeps a copy, but no screen offers it.
- **The two warnings can spell a covered word in a round,** as they did "couldn't" and "started".
- **Setting the clock back a day** got "said" learned in one sitting.
- **A rare word can get the wrong pattern.** "Taipei" and "samurais" are tagged "ai or ay", and
  "Peking" "Drop the silent e". I saw none wrong among 687 words of the kind that schools set.
