# xword

xword is for people who write crosswords and keep them in Across Lite's `.puz` format. A `.puz` file
doesn't store its clue numbers. They follow from the grid, so moving one black square can shift them
all, and leave clues with the wrong answers.

xword revises the grid for you. It keeps each clue with its answer, updates the cross-references in
your clues, and lists the clues that need your attention. It can also build and print puzzles, bring
back clues from earlier drafts, and put each answer's length after its clue.

This page uses four words in a special way:

- A **mention** is a cross-reference, such as `12 Across`, in a clue, the title or the notes.
- A **flag** marks a number that may now be wrong. xword writes it into the text, as in `[12?] Across`,
  and leaves it for you to settle.
- A clue is **blank** if it has only spaces, control characters and others that can't be seen.
- A puzzle is **finished** when no clue is blank, no number is flagged, and every mention like
  `12 Across` names an answer in the grid.

## Revising a puzzle

Build xword with `stet release -o out/xword`, and put `out` on your PATH. Then run these commands in
this folder. They make a small puzzle, show it, and move one of its black squares to the right.

    xword build examples/small.txt -o small.puz
    xword print small.puz --boxes
    xword revise small.puz --set r1c4=S --set 'r1c5=#' -o second.puz

The last command leaves small.puz as it is, writes second.puz, and prints this:

    Kept 4 of 6 clues.

    Mentions changed:
      2 Down TOWEL: Dryer for a wet [1?] Across
      3 Down NET: It trawls the sea's 4-Across

    Set aside, from these places in the old grid:
      1 Across CAT: Mouser
        this answer is no longer in the grid
      3 Across ON: Not off
        this answer is no longer in the grid

    Needs attention:
      1 Across CATS:
        needs a clue
      2 Down TOWEL: Dryer for a wet [1?] Across
        [1?] Across is flagged, so check what it should point to

BOWELS has moved from 5 Across to 4 Across, so the clue for NET has followed it. CAT is gone, so the
mention of it is flagged. Write the two clues that need attention, and the puzzle is finished:

    xword clue second.puz 1A "Mousers"
    xword clue second.puz 2D "Dryer for wet 1 Across"
    xword check second.puz

`clue` rewrites one clue in the file, and takes `title` or `notes` as well as a clue's number. `check`
changes nothing. It lists what still needs attention, or says that the puzzle is finished:

    Finished: every answer has a clue, and no mention is flagged.

Every command that saves a puzzle ends with that same verdict.

### Which clues are kept

A clue is kept when its answer is unchanged and can't be mistaken for another. That means that each
grid has the answer just once, or that it's in the same squares of a grid of the same size.

Any other written clue is set aside. The revised file doesn't hold it, but it stays in your original,
and `revise` prints it with its mentions updated, so that you can paste it back in.

### Larger changes

For a larger change, print the grid as text, edit that file, and revise the puzzle to match it. The
grid may change its size.

    xword print second.puz --grid > grid.txt
    xword revise second.puz --grid grid.txt -o third.puz

If you give both `--grid` and `--set`, then `--set` applies second. Setting a square to one letter or
several keeps the circle that it has at that point. `(U)` adds a circle, and `#` takes it away with the
square. To take off a circle alone, use `--grid`, whose grid stands exactly as it's typed.

## Mentions

### Write a mention that will be followed

Write the number in digits, and then `Across` or `Down` in full with a capital, on the same line. In a
list, put a hyphen after each number and a space after each comma. All of these are followed:

- `12 Across`, `3-down` and `5-Downs`
- `17-, 23- and 45-Across`
- `See 17 and 23 Across`

A revision gives such a mention its target's new number and direction. It flags the mention instead if
the target has no match in the new grid, or has turned while the rest of its list hasn't.

Read the list under `Mentions changed:` after each revision. Words that look just like a mention, such
as the title `2 Down, 1 To Go`, are renumbered too. If the grid has no such answer, the puzzle isn't
finished until you reword them.

### Settle a flag

A flag stays through every later revision, and the puzzle isn't finished while it's there. Decide what
the number should be, and retype the text with `clue`. If it was never a mention, as in `Apollo [13?]`,
just retype it as it was. If its answer has come back, [`recall`](#recalling-clues-from-earlier-drafts)
may settle it for you.

### Numbers that are flagged, but never renumbered

xword doesn't change a number that it isn't sure about. There are two kinds, and neither stops a puzzle
being finished until it's flagged.

- **A number whose direction might be ordinary words** is flagged if it would be out of date in that
  direction. Examples are `3D`, `12ac`, `2 down`, `12—Across` and `Route 66 across the U.S.`
- **A bare number** is any other number in digits. It's flagged if the old grid had an answer with that
  number, in either direction, that now has another number or direction, or no match. Examples are
  `See 12`, `With 12`, `Across 12`, `12 Across and Down`, `Catch-22`, `3's partner` and the 3 in
  `See 3, 4 Down`.

### Numbers that are left alone

These are exceptions to the rule for bare numbers, and aren't flagged:

- A number that touches a letter, as in `U2` or `3rd`, or that starts with 0.
- A price, a percentage, a decimal, a time or thousands, such as `$4`, `50%`, `2.5`, `3:10` or `20,000`.
- An answer's length, such as `(5)`, `(3,4)` or `(4-2)`. That means round brackets that end the text,
  apart from any spaces, and hold only digits, commas, hyphens and spaces.

Some of them can still be flagged where they read as a mention. That happens after `See`, as in
`See 50%` or `See 1,000`, and in a list with a direction or an earlier flag, as in `3,500 down` or
`[2?] or 50%`.

### What to check yourself

- A number that's spelled out, as in `Twelve Across`, isn't seen, and nor is the one in `Two 3s`.
- An ordinary number just before a mention can be taken for part of a list and renumbered, as in
  `1/2 or 4-Down`.
- A range is renumbered end by end. So `1-Across through 3-Across` can become
  `3-Across through 1-Across`, or come to cover other answers, with no flag.
- The notes can end in a "length", though they have no answer, and so can the title. The numbers in
  `The theme answers are linked (1, 3, 4)` are left alone, and can go out of date.
- UTF-8 in an old file, such as one that says it's version 1.3, can hide a mention. `1 Across` with a
  no-break space reads there as `1Â Across`, which is neither renumbered nor flagged.

### How unclear cases are read

A text can't always show which reading is meant, so these rules decide. You'll only need them to explain
a surprise.

**Hyphens.** A non-breaking hyphen, U+2010 and an en dash are all read as `-` is. So the 2 in
`U‑2 or 4-Down` is never renumbered, and nor is the one in `Pun – 2 and 4 Down`.

**Thousands.** Digits that fit as thousands are never renumbered and needn't name an answer, even once a
group is flagged. That's why a list needs a space after each comma.

- If they could be part of a list with a direction, each group is flagged as a bare number would be, as
  in `Like [1?],500 or 1-Across`. So `See 1,100 Across` can be flagged, but isn't renumbered or checked.
- `1,000` and `$1,500` can't be lists, and are left alone. So `$5,100 Across` isn't seen. If a revision
  would turn `$5,99 Across` into that, it flags the 99 instead.

**Line breaks.** A direction never reaches back over a line break. A number before the break is a bare
number, unless it has a direction on its own line. So a mention that's split over two lines can be
flagged, but isn't renumbered or checked, and `12 Across\nand Down` is followed only as 12 Across.

**A second direction.** A number has both directions, and so is bare, in `12 Across and Down`,
`12-Across, -Down` and `12 Across, Down`. But after a comma alone, a direction that leads straight into
another word is just the clue's wording, as in `3-Across, AC/DC hit` or `3-Across, Down Under greeting`.
So `12 Across, Down are linked` is followed only as 12 Across, unless you put a hyphen before `Down`.

**A lone A or D.** This is a direction in `4A` and `4-A`, but not if a space comes anywhere between it
and the number. So `With 4 - a phrase` and `4 - D` have a bare number. The D in `4A and D` does count as
a second direction, so that 4 is bare too.

## Recalling clues from earlier drafts

    xword recall PUZZLE DRAFT... [--take PLACE]...

When an answer comes back into the grid, `recall` can fetch its clue from an earlier draft. These
commands move a black square, move it back, and recall the clues that were lost on the way:

    xword revise small.puz --set r1c4=S --set 'r1c5=#' -o moved.puz
    xword revise moved.puz --set 'r1c4=#' --set r1c5=O -o back.puz
    xword recall back.puz small.puz moved.puz

The last one changes back.puz in place, and prints this:

    Recalled:
      1 Across CAT: Mouser
        from small.puz
      2 Down TOWEL: Dryer for a wet 1 Across
        from small.puz
      3 Across ON: Not off
        from small.puz

    Replaced:
      2 Down TOWEL: Dryer for a wet [1?] Across

    Finished: every answer has a clue, and no mention is flagged.

Name the drafts oldest first. They may be of any size, and the puzzle itself is skipped if it's among
them. A draft offers each written clue, title or notes that revising it straight to this grid would
keep, with its mentions renumbered or flagged. Each place gets one offer at most, from the last draft
whose own text has no flag or, failing that, the last that has a text at all.

- A blank clue takes its offer, flags and all. A blank title or blank notes stay blank.
- A flagged text takes its offer only if that's the same text with a plain number in place of every
  flag, and the draft had each flag's number in that spot. Otherwise, an offer that differs from the
  text is listed under `Not used:`.
- `--take 5A`, `--take title` or `--take notes` gives that place its offer, whatever it holds.

Nothing is changed if `check` would refuse any of the files, or if `--take` names a place that doesn't
exist or has no offer.

Running the same `recall` again changes nothing more, with one limit. A hard link to the puzzle is
skipped, but once the puzzle has been saved, that link is a copy of the old puzzle, and so a draft like
any other. Repeating a `--take` can then bring the old text back. Symbolic links are always skipped.

## Putting lengths after clues

    xword lengths PUZZLE

This adds one space and the answer's length to each clue, so `Mouser` becomes `Mouser (3)`. It counts
the answer as it's spelled out, so `BO[WEL]S` is (6), and `See 3 Across` gets its own answer's length.
It changes the puzzle in place. Here, one clue has a wrong length already:

    xword clue small.puz 1A "Mouser (1,3)"
    xword lengths small.puz

The second command prints this:

    Lengths added: 5.

    Check these lengths:
      1 Across CAT: Mouser (1,3)
        the answer's length is 3

    Finished: every answer has a clue, and no mention is flagged.

- A clue that already ends with [a length](#numbers-that-are-left-alone) stays as it is. It's listed if
  the numbers don't add up to its answer's length, but that doesn't stop a puzzle being finished.
- A length in another style isn't recognized, so `Mouser (3 letters)` gains a second one, and isn't
  listed.
- A blank clue stays blank, so that it still needs attention. Run `lengths` again once it's written.

The verdict and the exit code are those that `check` would now give, and a file that `check` would
refuse is refused.

## A puzzle as text

`build` reads a puzzle that's typed as text, and `print` writes the same form.
[examples/small.txt](examples/small.txt) shows it.

- `Title:`, `Author:`, `Copyright:` and `Notes:` are optional, and come first.
- In the grid, `#` or `.` is black, `[WEL]` is a rebus (one square with several letters), and `(E)` or
  `(WEL)` is circled. `--set` takes a square in the same way, and counts rows and columns from 1.
- An answer is a run of two or more white squares.
- A clue is `12. clue`, or `12 ANSWER: clue` to have its answer checked against the grid. Clues may
  be left out, so build a grid alone and print it to get its numbers.
- `\n` is a line break and `\\` is a backslash, here and in the text that's given to `clue`.

The largest grid is 255 by 255. A grid with more than 1,000,000 letters in all is refused, which leaves
room for 15 in every square of the largest.

## Your files

`build` and `revise` never overwrite their inputs, and overwrite any other file only with `--replace`.

`clue`, `recall` and `lengths` change a file in place, and keep its grid, a solver's progress and any
sections that xword doesn't know. If `recall` or `lengths` changes no text, the file's bytes stay as
they are.

Those three commands refuse to save over a file that has anything before the puzzle's header, such as
an archive, even with `--ignore-checksums`. Such a file can still be read.

Every command refuses a `.puz` that it finds to be damaged. `--ignore-checksums` reads one whose
checksums are wrong, and covers the drafts of a `recall` too. Some damage can't be noticed, such as a
cut just before the rebuses. [NOTES.md](NOTES.md) lists it, along with the finer rules.

| Exit code | Meaning |
|-|-|
| 0 | The puzzle is finished, or `print` has printed it. |
| 1 | The work was done and saved, but some clues need attention. |
| 2 | The command was refused or failed. |
| 3 | The work was done, but its output couldn't be printed. |
| 141 | The work was done, but the pipe that it was printing to was closed, as by `head`. |

## What's proved, and what's only tested

A rule that's proved holds for every input, though the proofs don't rule out a crash or a run that never
ends. A rule that's only tested has been tried on examples, or on generated inputs. `stet prove` checks
the proofs, and `stet test --scripts` runs the tests.

### What every proof relies on

These four jobs are only tested.

- **Reading and saving.** A valid command is accepted, reads the files that you named and saves its
  result. The saved file reads back the same, with its circles and rebuses. `clue`, `recall` and
  `lengths` keep the grid, a solver's progress and unknown sections, and the last two keep every byte if
  no text changes.
- **Finding mentions and flags.** That includes deciding which kind each number is. A mention that's
  missed can go out of date, and an ordinary number that's mistaken for a mention can be renumbered.
- **Telling a blank text from a written one.**
- **Making a text safe to print.** Nothing is lost when its line breaks and control characters are
  spelled out.

### Grids

These are proved:

- A grid's answers are exactly its runs of two or more white squares, spelled out and numbered in
  reading order. Each has one clue, which may be blank.
- `--set` takes a square's circle away only by making that square black.

The limit of 1,000,000 letters is checked on every run, and it's proved that no grid gets past that
check.

It's only tested that `build` puts each typed clue at its number, and that `--grid` and `--set` make the
grid that you asked for. That includes reading each change, setting its letters, adding no circle
unasked, and applying `--set` after `--grid`. `print`, its boxes and the largest grid are only tested too.

### Revising

These are proved:

- A clue is kept exactly when its answer is unchanged and [can't be mistaken](#which-clues-are-kept).
- No clue reaches a different answer, and none overwrites another.
- The author and the copyright don't change.
- In the kept clues, the title and the notes, each mention that was found and named an answer has that
  answer's current number, or a flag. No flag is cleared, and the words between mentions don't change.
- If `revise` exits with 0 or 1, it has printed every written clue that it set aside, whole and with its
  answer. The mentions in that clue are updated in the same way.

The word that's written when Across turns to Down is only tested, and so is the rest of the report,
including the list of changed mentions. It's also only tested that the next revision finds the same
mentions and flags again.

### The verdict

These are proved:

- A puzzle is called finished, with exit code 0, exactly when no clue is blank, no mention is flagged,
  and every mention like `12 Across` names an answer.
- Otherwise, each clue, title or notes at fault is listed.
- A command that saves a puzzle gives its verdict on that same puzzle.

The reason that's given under each listed text is only tested.

### Files

These are proved:

- Every command asks for checksums to be checked, unless you give `--ignore-checksums`. Once a file has
  been found damaged, the command fails, and makes no new `.puz`.
- `revise` overwrites a file only with `--replace`, and only after the system has said that it isn't the
  original. A file that another program swaps in after that check isn't covered.
- `clue`, `recall` and `lengths` change a file only if it starts with a puzzle's header, so nothing that
  came before one is lost.
- The clues, title, credits and notes are copied unchanged between a puzzle and the fields of its `.puz`.
- The step that rewrites one text changes no other.

These are only tested:

- Damage is noticed. That's tried on every wrong byte and every cut of a small file.
- Links and other names for the original are recognized.
- A file with bytes before its header can be read, and saving over it is refused with the right exit
  code and message.
- `clue` rewrites the place that you named, and shows the old text.
- Saving is safe through crashes and beside other runs.

The files were checked against a reader in test/, but haven't been opened in a solving app. Memory was
only measured by hand.

### Recalling

These are proved:

- Every text that `recall` writes is one that revising one of its drafts to this grid would put in that
  place, so no clue reaches a different answer.
- A clue that's blank, or taken with `--take`, gets its offer if it has one.
- Unless you take it, a written text changes only by having all of its flags turned into plain numbers,
  and a blank title or blank notes are left alone.
- If `recall` exits with 0 or 1, it has printed every written text that it replaced, whole.
- It writes to no path but the puzzle's.
- Given the same offers and the same `--take`, a second recall changes nothing.

These are only tested:

- The puzzle itself is skipped as a draft, the right places have an offer, and the right draft wins.
- A flagged text takes an offer that matches it, and only from a draft that had each flag's number.
- `--take` names the right place, and a title or notes that's taken gets its offer.
- A second run finds the same offers. It may not if a draft was a hard link to the puzzle.
- The rest of the report is right.

### Lengths

These are proved:

- `lengths` adds one space and its own answer's length, in round brackets, to each written clue in which
  it finds no length.
- It changes no other clue, nor the title, the notes or the credits.
- Doing that again changes nothing more.
- A single number such as `(5)` at the end of a clue counts as a length.

Which other endings count as a length is only tested. So are the report, and which lengths it says don't
add up.
