# Reviews

## 2027-01-07, at 3cdf042

Two bugs were found. In both, a revision changes the digits of an ordinary number.

### What was tried
- 1,360 random grids, with rebuses, circles and repeated answers, against a model written for this
  review: `build`, `lengths` twice, `revise`, `print` into `build`, revising back, and `recall` twice.
  All agreed.
- About 60 clues that resemble a mention or a length, through `revise` and `lengths`.
- Files of versions 1.2 to 2.0 with a solver's progress and unknown sections, every cut of a small
  file, two files joined, bytes before the header, links, pipes and folders.
- 18 runs of `clue`, `lengths` and `recall` at once on one file, 30 times. No change was lost.
- The largest grid. `lengths` and `revise` took under a second, and `recall` took 7 s for 40 drafts.

### Bugs
Each starts from these files. moved.txt has the same answers as small.puz, in other places.

    xword build examples/small.txt -o small.puz
    printf 'ON#CAT#\n#(E)#A#O#\n#T#BO[WEL]S\n' > moved.txt

**1. A number in a name is renumbered if its hyphen isn't the ASCII one, and the puzzle is called
finished.** The hyphen after the U here is a non-breaking one, U+2011, as in text pasted from a page.

    xword clue small.puz 1D 'U\u{2011}2 or 4-Down, e.g.'
    xword revise small.puz --grid moved.txt -o one.puz

- Right: `U‑[2?] or 2-Down, e.g.` and exit code 1, which is what an ASCII hyphen gets. README.md says
  that a number like the one in `Catch-22` is never renumbered, and so does rule 8 in NOTES.md.
- Got: `U‑4 or 2-Down, e.g.`, `Finished` and exit code 0. The clue is under `Mentions changed:`, where
  its real mention would have put it anyway. U+2010 and an en dash do the same.

**2. Thousands and prices are renumbered, or called missing answers, before `or` and a mention.**

    xword clue small.puz 1D 'Like 1,500 or 3-Across'
    xword revise small.puz --grid moved.txt -o two.puz

- Right: `clue` calls the puzzle finished, and `revise` leaves the digits of 1,500 as they are.
  README.md leaves thousands and prices alone, or at most flags them in a list with a direction.
  `Like 1,000 or 3-Across` is handled rightly.
- Got: `clue` exits with 1 and says `the grid has no 500 Across`, as it does for `$1,500 or 3-Across`.
  So the puzzle can't be finished with that clue. `revise` writes `Like 3,[500?] or 1-Across`.
- If the grid has an answer with that number, there's no flag. In a 21 by 21 grid whose numbers all
  went up by one, `$2,100 or 19-Across` became `$2,101 or 20-Across`.

### For the owner to decide
README.md or NOTES.md allows each of these, but each could put a wrong clue in print.

1. **Other ordinary numbers before a mention are renumbered.** With moved.txt, `1/2 or 4-Down, e.g.`
   becomes `3/4 or 2-Down, e.g.`, and the puzzle is finished. The 5 in `Ages 3-5 or 1-Across`
   follows 5 Across when that moves, and the 1 in `Across: 3, 1\nDown: 2, 4` follows 1 Down. Should
   these be flagged instead?
2. **Some real references go stale with no warning.** After 3 Across has moved, `Two 3s`, `3acr`, `A3`,
   `With 3:1999 film`, `Partner of (3)` and `Three Across` are all unchanged, unlisted and finished.
   Should a revision list them?
3. **A reference to nothing can be finished.** `See 99` is, and so is `Goes with 3 down` in a grid that
   has no 3 Down. Should `check` mention them, without changing its verdict?
4. **A file that's cut just before its rebuses reads as sound.** On the first 197 bytes of small.puz as
   it's built, BOWELS reads as BOWS, and `lengths` writes `Depths (4)` and says `Finished`. The format
   can't show this cut.
5. **UTF-8 in a file that says it's version 1.3 can hide a mention.** `See 1 Across` with a no-break
   space reads as `See 1Â Across`. It stays so when that answer moves, and the puzzle is finished.
   Should such a file get a warning?
6. **A length in another style gets a second one.** `Mouser (3 letters)`, `Mouser (3).` and
   `Mouser (3'1)` each gain ` (3)`, and aren't listed. Should they be?

## 2027-01-07, at 5f5a710

Three more bugs were found, all in which numbers count as mentions. The code hasn't changed since the
review above, so its two are still open. This one looked where that one didn't.

### What was tried
- 150 histories of six revisions each on 21 by 21 grids, with `lengths` and `recall` in between. Every
  clue had mentions of known answers, in 18 styles. Each stayed current or was flagged.
- About 100,000 clues of random digits, marks and direction words, revised there and back. None caused
  a panic or came back changed without a flag, and it made no difference when `lengths` was run.
- About 90 clues by hand, mostly for the words that follow a mention, and texts of 200,000 repeats.
  None of those took over 2 s.
- About 40 typed puzzles for `build`, with odd line ends, encodings, escapes, headings and squares.
  Also `--boxes`, malformed `--set`s and places, and clues that start with a dash.
- 3,000 damaged files with `--ignore-checksums`. None caused a panic.
- Saving: 300 runs killed at random, a limit on file size, closed and full output, a dangling link and
  the longest name. Each file was left whole, and one that's changed in place keeps its permissions.
- Not tried: files and folders that the user may not write, since this ran as root.

### Bugs
The first two start from small.puz and moved.txt, made afresh as in the review above.

**1. A plain mention isn't checked or renumbered if the next words start with AC, Down or Across.**
The grid has no 4 Across.

    xword clue small.puz 1D 'With 4-Across, AC/DC hit'

- Right: `the grid has no 4 Across` and exit code 1, as for `With 4-Across, rock hit`. README.md says
  that in a finished puzzle every mention like `12 Across` names an answer.
- Got: `Finished` and exit code 0. `With 99-Across, Down Under greeting` and `99-Across or down, e.g.`
  are finished too, before and after a revision.

Such a mention is also flagged where README.md says that it gets its target's new number.

    xword clue small.puz 1D 'With 3-Across, AC/DC hit'
    xword revise small.puz --grid moved.txt -o one.puz

- Right: `With 1-Across, AC/DC hit` and exit code 0.
- Got: `With [3?]-Across, AC/DC hit` and exit code 1. As the clue for 2 Down, `With 1-Across, AC/DC hit`
  is even flagged by `--set r2c1=O`, which leaves 1 Across as it was.

**2. A number that ends a paragraph is renumbered if the next paragraph starts with Across or Down.**

    xword clue small.puz notes 'Prize puzzle No. 3\n\nAcross clues each have a misprint'
    xword revise small.puz --grid moved.txt -o two.puz

- Right: `No. [3?]` and exit code 1. With a blank line after it, the 3 doesn't look like `3 Across` to
  any reader, and README.md says that any other number is never renumbered.
- Got: `Prize puzzle No. 1`, under `Mentions changed:`, then `Finished` and exit code 0. With `No. 412`
  the puzzle can't be finished, since `the grid has no 412 Across`.

**3. A revision can turn a list into thousands, and the next one then lets it go stale.** It takes a
comma with no space, and a number that passes 99, as it can in a 21 by 21 grid. Here the 1 means 1 Down.

    rows() { printf '%s\n##\n' "$@"; }
    { printf 'Grid:\nX#\nY#\n##\n'; rows $(seq -w 2 99); } > t0.txt
    { printf 'X#\nY#\n##\n'; rows AA $(seq -w 2 99); } > t1.txt
    { rows BB; cat t1.txt; } > t2.txt
    xword build t0.txt -o t0.puz
    xword clue t0.puz notes 'See 1,99 Across'
    xword revise t0.puz --grid t1.txt -o t1.puz
    xword revise t1.puz --grid t2.txt -o t2.puz

- Right: `See [1?],101 Across`, since 1 Down is now 2 Down. Revising t0.puz straight to t2.txt gives
  that. What was typed is none of README.md's exceptions, so rules 3 and 7 in NOTES.md cover it.
- Got: `See 1,100 Across`, and then `See 1,101 Across` with no flag.

### For the owner to decide
README.md or NOTES.md allows each of these, but each could hurt.

1. **An archive can be taken for a puzzle, and overwritten.** After `tar cf one.tar notes.txt small.puz`,
   `xword clue one.tar 1A Pet` says `Finished`, and one.tar is now just the puzzle. The notes.txt in it
   is gone, with no warning, as bytes before the header. `lengths` does the same. Should a command that
   saves in place keep those bytes, or refuse?
2. **A range with a direction at each end is renumbered end by end.** With moved.txt,
   `Read 1-Across through 3-Across` becomes `Read 3-Across through 1-Across`, and the puzzle is
   finished. Should a range be flagged when the answers in it change?
3. **The notes can end in a "length", though they have no answer.** With moved.txt, the notes
   `The theme answers are linked (1, 3, 4)` go stale, unlisted and finished. Should that exception be
   for clues alone?
