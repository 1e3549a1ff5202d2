# xword

Builds, prints and revises crosswords in Across Lite's `.puz` format. When black squares move, it
keeps each clue with its answer, updates mentions such as 12 Across, and lists the clues that need
attention. When an answer comes back, it can recall the clue from an earlier draft. It can also put each
answer's length after its clue.

Build it with `stet release -o out/xword`, and put `out` on your PATH.

## An example

    xword build examples/small.txt -o small.puz
    xword print small.puz --boxes
    xword revise small.puz --set r1c4=S --set 'r1c5=#' -o second.puz

That moves a black square one place to the right, writes second.puz, and prints:

    Kept 4 of 6 clues.

    Mentions changed:
      2 Down TOWEL: Dryer for a wet [1?] Across
      3 Down NET: It trawls the sea's 4-Across

    Set aside, from these places in the old grid:
      1 Across CAT: Mouser
        this answer is no longer in the grid
      3 Across ON: Not off
        this answer is no longer in the grid

    Needs attention:
      1 Across CATS:
        needs a clue
      2 Down TOWEL: Dryer for a wet [1?] Across
        [1?] Across is flagged, so check what it should point to

Write those two clues, and the puzzle is finished:

    xword clue second.puz 1A "Mousers"
    xword clue second.puz 2D "Dryer for wet 1 Across"
    xword check second.puz

For a larger change, edit the grid as text. It may change its size.

    xword print second.puz --grid > grid.txt
    xword revise second.puz --grid grid.txt -o third.puz

`--set` applies after `--grid`. Setting one letter or several keeps the circle that the square has at
that point. `(U)` adds a circle, and `#` takes it away with the square. To take off a circle alone, use
`--grid`, whose grid stands exactly as it's typed.

`build` and `revise` never overwrite their inputs, and overwrite another file only with `--replace`.
`clue` changes its file in place, and takes `title` or `notes` as well as a clue's number.

`clue`, `recall` and `lengths` refuse to save over a file that has anything before the puzzle's header,
such as an archive, even with `--ignore-checksums`. Such a file can still be read, and a `recall` or
`lengths` that changes no text leaves it as it is.

| Exit code | Meaning |
|-|-|
| 0 | The puzzle is finished, or `print` has printed it. |
| 1 | The work was done and saved, but some clues need attention. |
| 2 | The command was refused or failed. |
| 3 | The work was done, but its output couldn't be printed. |
| 141 | The work was done, but the pipe that it was printing to was closed, as by `head`. |

## Recalling clues from earlier drafts

    xword recall PUZZLE DRAFT... [--take PLACE]...

Move a black square, move it back, and recall the clues that were lost on the way:

    xword revise small.puz --set r1c4=S --set 'r1c5=#' -o moved.puz
    xword revise moved.puz --set 'r1c4=#' --set r1c5=O -o back.puz
    xword recall back.puz small.puz moved.puz

Like `clue`, that changes back.puz in place. It prints:

    Recalled:
      1 Across CAT: Mouser
        from small.puz
      2 Down TOWEL: Dryer for a wet 1 Across
        from small.puz
      3 Across ON: Not off
        from small.puz

    Replaced:
      2 Down TOWEL: Dryer for a wet [1?] Across

    Finished: every answer has a clue, and no mention is flagged.

Name the drafts oldest first. They may be of any size, and the puzzle itself is skipped if it's among
them. A draft offers each written clue, title or notes that revising it straight to this grid would
keep, with its mentions renumbered or flagged. Each place gets one offer at most, from the last draft
whose own text has no flag or, failing that, the last that has a text at all.

- A blank clue takes its offer, flags and all. A blank title or blank notes stay blank.
- A flagged text takes its offer only if that's the same text with a plain number in place of every
  flag, and the draft had each flag's number in that spot. Otherwise, an offer that differs from the
  text is listed under `Not used:`.
- `--take 5A`, `--take title` or `--take notes` gives that place its offer, whatever it holds.

Nothing is changed if `check` would refuse any of the files, or if `--take` names a place that doesn't
exist or has no offer. `--ignore-checksums` covers the drafts too.

Running the same `recall` again changes nothing more, with one limit. A hard link to the puzzle is
skipped, but once the puzzle has been saved, that link is a copy of the old puzzle, and so a draft like
any other. Repeating a `--take` can then bring the old text back. Symbolic links are always skipped.

## Putting lengths after clues

    xword lengths PUZZLE

This adds one space and the answer's length to each clue, so `Mouser` becomes `Mouser (3)`. It counts
the answer as it's spelled out, so `BO[WEL]S` is (6), and `See 3 Across` gets its own answer's length.
Like `clue`, it changes the puzzle in place.

    xword clue small.puz 1A "Mouser (1,3)"
    xword lengths small.puz

That prints:

    Lengths added: 5.

    Check these lengths:
      1 Across CAT: Mouser (1,3)
        the answer's length is 3

    Finished: every answer has a clue, and no mention is flagged.

- A clue that already ends with a length, as [Mentions](#mentions) defines one, stays as it is. It's
  listed if the numbers don't add up to its answer's length, but that doesn't stop a puzzle being
  finished.
- A blank clue stays blank, so that it still needs attention. Run `lengths` again once it's written.

The verdict and the exit code are those that `check` would now give. If no clue changes, the file's
bytes stay as they are. A file that `check` would refuse is refused, and `--ignore-checksums` applies.

## A puzzle as text

[examples/small.txt](examples/small.txt) shows the form, which `print` writes too.

- `Title:`, `Author:`, `Copyright:` and `Notes:` are optional, and come first.
- In the grid, `#` or `.` is black, `[WEL]` is one square with several letters, and `(E)` or `(WEL)`
  is circled. `--set` takes a square in the same way, and counts rows and columns from 1.
- A clue is `12. clue`, or `12 ANSWER: clue` to have its answer checked against the grid. Clues may
  be left out, so build a grid alone and print it to get its numbers.
- `\n` is a line break and `\\` is a backslash, here and in the text that's given to `clue`.

## Mentions

These are followed in clues, the title and the notes.

| Written like | In a revision |
|-|-|
| `12 Across`, `3-down`, `5-Downs`, `17-, 23- and 45-Across`, `See 17 and 23 Across` | It gets its target's new number and direction. It's flagged if the target has no match, or has turned while the rest of its list hasn't. |
| `3D`, `12ac`, `2 down`, `Route 66 across the U.S.`, `12—Across` | It might be ordinary words, so its number is never changed. It's flagged if it would be out of date in the direction that it gives. |
| Any other number in digits: `See 12`, `With 12`, `Across 12`, `12 Across and Down`, `Catch-22`, `3's partner`, the 3 in `See 3, 4 Down` | It's never renumbered. It's flagged if the old grid had an answer with that number, in either direction, that now has another number or direction, or no match. Until then it doesn't stop a puzzle being finished. |

That last rule leaves these alone:

- a number that touches a letter, as in `U2` or `3rd`, or starts with 0
- a price, a percentage, a decimal, a time or thousands: `$4`, `50%`, `2.5`, `3:10`, `20,000`
- an answer's length, meaning round brackets that end the text, apart from any spaces, and hold only
  digits, commas, hyphens and spaces: `(5)`, `(3,4)`, `(4-2)`

Some of these are still flagged where they read as a mention: after `See`, as in `See 50%`, or in a
list with a direction or an earlier flag, as in `3,500 down` or `[2?] or 50%`.

A text can't always show which reading is meant, so these simple rules decide:

- **Hyphens.** A non-breaking hyphen, U+2010 and an en dash are all read as `-` is. So the 2 in
  `U‑2 or 4-Down` is never renumbered, and nor is the one in `Pun – 2 and 4 Down`.
- **Thousands.** Digits that fit as thousands are never renumbered and needn't name an answer, even
  once a group is flagged. If they could be part of a list with a direction, each group is flagged as a
  bare number would be, as in `Like [1?],500 or 1-Across`. `1,000` and `$1,500` can't be lists, and stay
  alone. So put a space after a list's commas: `See 1,100 Across` can be flagged but isn't renumbered or
  checked, and `$5,100 Across` isn't seen. If a revision would turn `$5,99 Across` into that, it flags
  the 99 instead.
- **Line breaks.** A direction never reaches back over one. A number before the break is a bare number,
  unless it has a direction on its own line. So a mention that's split over two lines can be flagged but
  isn't renumbered or checked, and `12 Across\nand Down` is followed only as 12 Across.
- **A second direction.** After a comma alone, a direction that leads straight into another word is just
  the clue's wording, as in `3-Across, AC/DC hit` or `3-Across, Down Under greeting`. It still counts in
  `12-Across, -Down`, `12 Across, Down` and `12 Across and Down`. So `12 Across, Down are linked` is
  followed only as 12 Across, unless you put a hyphen before `Down`.
- **A lone A or D.** It's a direction in `4A` and `4-A`, but not if a space comes anywhere between it and
  the number. So `With 4 - a phrase` and `4 - D` have a bare number, which is flagged if either of its
  answers moves. So is the 4 in `4A and D`, whose D still counts as a second direction.

The rules have limits. Some ordinary numbers get flagged, so you may have to retype `Apollo 13`. A number
that's spelled out, as in `Twelve Across`, isn't seen, so check those yourself.

A flag is written into the text, as in `[12?] Across`, and stays until you rewrite that clue or
`recall` replaces it. Words that look just like the first kind, such as the title `2 Down, 1 To Go`,
are renumbered too, so read the list of changed mentions.

## What's proved, and what's tested

The rules in the table are proved for every input, though the proofs don't rule out a crash or a run
that never ends. They all rely on these jobs, which are only tested:

- **Reading and saving.** That a valid command is accepted, reads the files that you named and saves
  its result, and that the saved file reads back the same, with its circles and rebuses. Also that
  `clue`, `recall` and `lengths` keep the grid, a solver's progress and unknown sections, and that
  `recall` and `lengths` keep every byte if no text changes.
- **Finding mentions and flags.** That includes which of the three kinds a number is. A mention that's
  missed can go stale, and an ordinary number that's mistaken for a mention can be renumbered.
  `Two 3s` is missed, for example, and `1/2 or 4-Down` is taken for a list.
- **Telling a blank text from a written one.**
- **Making a text safe to print.** That nothing is lost when its line breaks and control characters
  are spelled out.

| What's proved | What's only tested, besides those jobs |
|-|-|
| A grid's answers are exactly its runs of two or more white squares, spelled out and numbered in reading order. Each has one clue, which may be blank. | That `build` puts each typed clue at its number. |
| A revision keeps a clue exactly when its answer is unchanged and can't be mistaken: each grid has it just once, or it's in the same place in a grid of the same size. No clue reaches a different answer, and none overwrites another. The author and the copyright don't change. | Making the new grid from `--grid` and `--set`. |
| `--set` takes a square's circle away only by making that square black. | Reading each change and setting its letters. That it adds no circle unasked, and applies after `--grid`. |
| After a revision, each mention that was found and named an answer has that answer's current number, or a flag. No flag is cleared, and the words between mentions don't change. This goes for kept clues, the title and the notes. | The word that's written when Across turns to Down. That the next revision finds the same mentions and flags again. |
| If `revise` exits with 0 or 1, it has printed every written clue that it set aside, whole and with its answer. The mentions in it are updated as above. | The rest of the report, including the list of changed mentions. |
| A puzzle is called finished, with exit code 0, exactly when no clue is blank, no mention is flagged, and every mention like `12 Across` names an answer. Otherwise, each clue, title or notes at fault is listed. A command that saves a puzzle gives its verdict on that same puzzle. | The reason that's given under each one. |
| Every command asks for checksums to be checked, unless you give `--ignore-checksums`. Once a file has been found damaged, the command fails, and makes no new `.puz`. | Noticing the damage, which is tried on every wrong byte and every cut of a small file. Some damage can't be noticed, such as a cut just before the rebuses. NOTES.md lists it. |
| `revise` overwrites a file only with `--replace`, and only after the system has said that it isn't the original. | That links and other names for the original are recognized. A file that another program swaps in after that check isn't covered. |
| `clue`, `recall` and `lengths` change a file only if it starts with a puzzle's header, so nothing that came before one is lost. | The refusal's exit code and message, and that such a file can still be read. |
| The clues, title, credits and notes are copied unchanged between a puzzle and the fields of its `.puz`. The step that rewrites one text changes no other. | That `clue` uses that step on the place that you named, and shows the old text. |
| Every text that `recall` writes is one that revising one of its drafts to this grid would put in that place, so no clue reaches a different answer. A clue that's blank, or taken with `--take`, gets its offer if it has one. | That the puzzle itself is skipped as a draft. Which places have an offer, and which draft wins. |
| Unless you take it, `recall` changes a written text only by turning all of its flags into plain numbers, and leaves a blank title or blank notes alone. | That the draft had each flag's number, and that a matching offer is used. Which place `--take` names, and that a taken title or notes gets its offer. |
| If `recall` exits with 0 or 1, it has printed every written text that it replaced, whole. | The rest of the report. |
| `recall` writes to no path but the puzzle's. Given the same offers and the same `--take`, a second recall changes nothing. | That a second run finds the same offers. It may not if a draft was a hard link to the puzzle (see above). |
| `lengths` adds one space and its own answer's length, in round brackets, to each written clue in which it finds no length. It changes no other clue, nor the title, the notes or the credits. Doing that again changes nothing more. | Which endings count as a length, though a single number such as `(5)` is proved to. Which lengths don't add up, and the report. |

Checked on every run: a grid with more than 1,000,000 letters is refused. It's proved that no grid
gets past that check.

Also only tested: `print` and its boxes, saving through crashes and beside other runs, and the largest
grid, which is 255 by 255. Memory was only measured by hand. The files were checked against a reader in
test/, but haven't been opened in a solving app.
