# Look, Cover, Spell

A spelling drill that finds the exact letters a child gets wrong, and then tests the same pattern
in words she hasn't practiced. It's one web page, with no server and no account. It's written in
Stet, whose pages are experimental, and it has been tried only in Chromium.

    stet run --watch    # serves the page, and prints its address
    stet test           # runs the tests
    stet prove          # proves the claims
    stet release        # writes the site to site/dist

## Using it

1. **A parent types in the week's list,** a word to a line. `gray / grey` accepts either spelling,
   and `their: They lost their ball.` adds a sentence.
2. **The child looks at a word, covers it and spells it,** up to ten list words in a round. After a
   miss, her letters are lined up with the right ones, the pattern is explained if the page knows
   it, and she puts the word right.
3. **New words turn up** from a bank of over 300, in 18 patterns. She isn't shown them. She gets a
   sum, such as *clap + ing*, or a sentence with the pattern's letters hidden.
4. **The report** tells the parent whether each pattern carries over to new words, and marks the
   letters that go wrong in each list word.

Everything is saved in the browser, for one child. "Hear it" needs an English voice on the device.

## Where the brief was silent

- **Exact** includes capitals, accents, hyphens and apostrophes. Only a keyboard's own habits are
  undone: stray spaces, curly apostrophes, and an accent that's sent apart from its letter.
- **Learned** is two stars, for spelling a list word from memory on two different days. A miss takes
  the stars away.
- **A new word wins no star,** whether it's a sum or a sentence. It counts toward its pattern, and is
  never offered as new again. A right answer starts no wait, and a miss is corrected like any other.
- **Right after the correction** is the next answer to that word, whenever it comes, and any other
  in the 15 minutes after that.
- **A pattern is known** after three new words in a row are right. Missing the pattern, in a list
  word or a new one, starts the count again. A mistake elsewhere in a word leaves the count alone.
- **When the bank runs out** of fresh words for a pattern, none is repeated, and the report says so.

## The rules, and how each is checked

**Only the exact spelling, or a variant that the parent entered, is correct.** It's proved that an
answer is recorded as right just when, once tidied, it equals one of those. The tidying, and the
reading of the parent's list, are only tested.

**A word retyped right after its correction doesn't count as learned.** It's proved that a miss
leaves a word with no star, and so do the answer that follows it, any retype, and an answer within
15 minutes of the retype. It's also proved that a word becomes learned just when it has one star and
is right, from memory, on another day. That a reload or a second tab can't get round this is only
tested. The page trusts the device's clock.

**A word is learned only once she has spelled it from memory, as a list word, on two different
days.** It's proved that each star stands for a different day with such an answer on record: that's
true of an empty notebook, and every answer keeps it true. That the page records just a covered list
word as from memory is only tested. Stars that a browser has already saved are kept as they are, so
one that an earlier version gave for a new word still counts.

**A word that she has ever answered is never offered as a new word.** That includes a variant that
she wrote or was corrected to, and a word whose list has been deleted. It's proved that every answer
on record is among her familiar words, and that the picker takes none of the familiar words that it's
given. It's also proved that skipping leaves no answered word as a round's next new word, in case
another tab got there first. That the page gives the picker those words, and skips before each card,
is only tested. A new word that's already on the screen when another tab answers it stays there, and
its second answer counts neither toward the pattern nor in the report.

**An exception is never offered as an example of the pattern it breaks.** Each bank word is checked
against the page's recognizer on every call, and it's proved that an example can't be made from a
word that the recognizer calls an exception. It's also proved that a miss of such a word is never
marked as a miss of its pattern. Labeling the exceptions on a parent's list is only tested. So is
whether the recognizer is right about English, on the whole bank and on about a hundred well-known
exceptions. It goes by spelling and by lists of words, and has no dictionary, so a word on a
parent's list may get no pattern, or now and then the wrong one.

Also proved:

- A right answer takes no star away and starts no wait, unless it's a retype or the first answer
  after a miss.
- A lineup's two rows are exactly what she wrote and exactly the word, and no letter is marked wrong
  against itself. That it's the closest lineup is only tested.
- The word that's picked to test a pattern belongs to that pattern. Leaving out the words on her
  lists, and finding a word when there is one, are only tested.
- A pattern isn't called known until at least three new words of it have been right. That they were
  in a row is only tested.

Tracing a mistake to its pattern, the order of a round, and all that the page shows are only tested.
Speech is tested with a fake voice, and hasn't been heard with a real one.

## The code

- site/src/rules/ has the rules, with no vars or views. To add words, edit bank.txt. To teach the
  recognizer, edit roots.stet for endings, or families.stet for letters.
- saved.stet and drill.stet, in site/src/, hold the state, and site/src/views/ draws it.

The page uses Stet's look, icons, tabs, dialog, toasts and data table. It leaves out diff_view, which
marks changed words and lines where this needs single letters in columns, and the combobox's chips,
since a list with variants and sentences is quicker to type or paste as plain text.
