# Reviews

## 2027-01-07, at 3cdf042

Two bugs were found. In both, a revision changes the digits of an ordinary number.

### What was tried
- 1,360 random grids, with rebuses, circles and repeated answers, against a model written for this
  review: `build`, `lengths` twice, `revise`, `print` into `build`, revising back, and `recall` twice.
  All agreed.
- About 60 clues that resemble a mention or a length, through `revise` and `lengths`.
- Files of versions 1.2 to 2.0 with a solver's progress and unknown sections, every cut of a small
  file, two files joined, bytes before the header, links, pipes and folders.
- 18 runs of `clue`, `lengths` and `recall` at once on one file, 30 times. No change was lost.
- The largest grid. `lengths` and `revise` took under a second, and `recall` took 7 s for 40 drafts.

### Bugs
Each starts from these files. moved.txt has the same answers as small.puz, in other places.

    xword build examples/small.txt -o small.puz
    printf 'ON#CAT#\n#(E)#A#O#\n#T#BO[WEL]S\n' > moved.txt

**1. A number in a name is renumbered if its hyphen isn't the ASCII one, and the puzzle is called
finished.** The hyphen after the U here is a non-breaking one, U+2011, as in text pasted from a page.

    xword clue small.puz 1D 'U\u{2011}2 or 4-Down, e.g.'
    xword revise small.puz --grid moved.txt -o one.puz

- Right: `U‑[2?] or 2-Down, e.g.` and exit code 1, which is what an ASCII hyphen gets. README.md says
  that a number like the one in `Catch-22` is never renumbered, and so does rule 8 in NOTES.md.
- Got: `U‑4 or 2-Down, e.g.`, `Finished` and exit code 0. The clue is under `Mentions changed:`, where
  its real mention would have put it anyway. U+2010 and an en dash do the same.

**2. Thousands and prices are renumbered, or called missing answers, before `or` and a mention.**

    xword clue small.puz 1D 'Like 1,500 or 3-Across'
    xword revise small.puz --grid moved.txt -o two.puz

- Right: `clue` calls the puzzle finished, and `revise` leaves the digits of 1,500 as they are.
  README.md leaves thousands and prices alone, or at most flags them in a list with a direction.
  `Like 1,000 or 3-Across` is handled rightly.
- Got: `clue` exits with 1 and says `the grid has no 500 Across`, as it does for `$1,500 or 3-Across`.
  So the puzzle can't be finished with that clue. `revise` writes `Like 3,[500?] or 1-Across`.
- If the grid has an answer with that number, there's no flag. In a 21 by 21 grid whose numbers all
  went up by one, `$2,100 or 19-Across` became `$2,101 or 20-Across`.

### For the owner to decide
README.md or NOTES.md allows each of these, but each could put a wrong clue in print.

1. **Other ordinary numbers before a mention are renumbered.** With moved.txt, `1/2 or 4-Down, e.g.`
   becomes `3/4 or 2-Down, e.g.`, and the puzzle is finished. The 5 in `Ages 3-5 or 1-Across`
   follows 5 Across when that moves, and the 1 in `Across: 3, 1\nDown: 2, 4` follows 1 Down. Should
   these be flagged instead?
2. **Some real references go stale with no warning.** After 3 Across has moved, `Two 3s`, `3acr`, `A3`,
   `With 3:1999 film`, `Partner of (3)` and `Three Across` are all unchanged, unlisted and finished.
   Should a revision list them?
3. **A reference to nothing can be finished.** `See 99` is, and so is `Goes with 3 down` in a grid that
   has no 3 Down. Should `check` mention them, without changing its verdict?
4. **A file that's cut just before its rebuses reads as sound.** On the first 197 bytes of small.puz as
   it's built, BOWELS reads as BOWS, and `lengths` writes `Depths (4)` and says `Finished`. The format
   can't show this cut.
5. **UTF-8 in a file that says it's version 1.3 can hide a mention.** `See 1 Across` with a no-break
   space reads as `See 1Â Across`. It stays so when that answer moves, and the puzzle is finished.
   Should such a file get a warning?
6. **A length in another style gets a second one.** `Mouser (3 letters)`, `Mouser (3).` and
   `Mouser (3'1)` each gain ` (3)`, and aren't listed. Should they be?
