# Notes

## Rules that must always hold
1. My clue never ends up on a different answer, and is never placed by a guess. If an answer is
   unchanged and can't be mistaken for another, it keeps its clue.
2. After any number of revisions, a number in digits that could have named an answer is current or
   flagged, unless it's one of the exceptions in README.md. Apart from thousands, those never stop a
   mention such as 12 Across from being renumbered or flagged. Only that kind of mention ever has its
   digits changed, and never thousands or a number whose only direction is on another line. A flag
   stays until I rewrite the text or `recall` replaces it.
3. A file that's called finished has exactly one clue for every answer.
4. I never lose a clue without being told, and whatever `recall` replaces is shown whole.
5. A revision never touches my original, `recall` never changes a draft, and a save in place never
   drops bytes that came before the puzzle's header.
6. What's written is a sound `.puz` that reads back the same, with its circles and its squares of
   several letters. A damaged file is refused, by every command, wherever the format can show the
   damage. It can't show these:
   - A file that's cut just before its rebuses or its circles, which then reads as one without them.
     So does one that's all zeros from there on.
   - A wrong version, which no checksum covers. It can garble text outside ASCII.
   - Wrong notes in a file from before version 1.3, whose checksums leave them out.
   - Changes to several bytes that leave the 16-bit checksums as they were. Moving the boundary
     between two clues is one, and so are zeros over both the body and the checksum of a section.
   - More than one wrong byte in the name of the circles' section, or a wrong byte in each of the
     rebuses' two names, if the names are still printable.
7. `--set` never takes the circle from a square unless it makes that square black.
8. Every text that `recall` writes is one that revising a named draft to this grid would put in that
   place. Unless I `--take` it, a written text changes only by having its flags turned into numbers.
9. `lengths` changes a clue only by adding its own answer's length at the end.
10. Running `recall` or `lengths` again changes nothing more. The one limit is a hard link to the
    puzzle, which `recall` skips until the puzzle is saved, and which is a draft from then on.

## Other rules

### Grids
- Symmetry and unchecked squares aren't judged.
- A square holds printable ASCII other than a space and `:;()[]`, and can't start with `.`. Small
  letters become capitals. The letter that's saved for apps without rebuses is the first one.
- Answers are compared as they're spelled out, so adding a circle or packing letters into a rebus
  doesn't change one, and nor does turning from Across to Down.
- Each `--set` applies in turn, so a square that's set to `#` and then to a letter has no circle.
- `--boxes` draws a column at most 80 characters wide. A longer rebus pushes out its own line.

### Mentions
- Digits are 0 to 9. A price has a currency sign touching either end, as in `$4` or `50¢`, and a
  percentage has `%` touching its end. So `4 €` and the 10 in `10-20%` can be flagged.
- Digits on both sides of a full stop or a colon are a decimal or a time, even in `3:1`. `.45` and
  `$.50` are decimals too, but `No.45` isn't.
- Digits that are joined by commas are thousands only if they all fit, so `98,99,100` is three numbers.
  A flag counts as its digits. Thousands can't be a list if they're a price or a group starts with 0,
  but otherwise can, so the 100 in `U2,100 Across` can be flagged.
- A mention that commas alone join to an earlier price, or to digits that start with 0, is flagged if
  its number would come to have three digits, since it could then pass for thousands.
- A line break is a line feed, a carriage return, a vertical tab, a form feed, U+0085, U+2028 or U+2029.
  The part of a list that's on its direction's line is read as a list of its own.
- A direction leads straight into another word if a letter follows it on the same line, after just
  spaces, one slash or one hyphen. So it doesn't in `12 Across, Down (5)` or `12 Across, Down - a pun`.
- If a list's direction might be ordinary words, as in `3 and 4 down`, only the last number counts as
  having it. The others are judged in both directions.

### Recall
- `recall` skips a draft only if it's the same file as the puzzle. A copy is a draft like any other. If
  every draft is skipped, there's nothing to recall, and that isn't an error.
- A flag's spot in a draft's text is found by counting runs of digits, and only the number there is
  compared. So `[1?] Across` takes `3 Across` from a draft's `1 Down`, if that answer is now 3 Across.
- A mention that points at nothing isn't a flag, so `recall` replaces its text only with `--take`.
- To `recall`, a length is part of a clue's text. So a flagged clue that has one isn't resolved by a
  draft that doesn't, and the offer is listed under `Not used:`.
- Taking a place twice is the same as taking it once. One that already holds its offer isn't listed.
- A draft's name that isn't UTF-8 works, but its `from` line has stand-ins for the stray bytes.

### Lengths
- `lengths` adds its one space even after a clue that ends in spaces. A digit or a symbol in an answer
  counts as a letter.
- Each run of digits in a length is one number, so `(1,000)` adds up to 1. Brackets with no digits, such
  as `()` or `(-)`, are a length that adds up to 0, so that clue stays as it is and is listed.

### Files
- A revision starts unsolved: it leaves out a solver's letters, marks and timer, any section that the
  program doesn't know, and any bytes before the original's header.
- `clue` always saves, so it refuses a file with bytes before its header even if the text is the same.
  A `recall` or `lengths` that changes no text doesn't save, so it doesn't mend a wrong checksum.
- Locked and diagramless files are refused, and so is one with more or fewer clues than answers.
- A file is damaged if it lists rebuses and has no GRBS section to place them. So is one that has no
  GEXT, but has a section of the grid's size whose name is one byte from that, and one with
  a section whose name isn't printable ASCII. `--ignore-checksums` reads none of these.
- A file is written as version 1.3 in Windows-1252, or as 2.0 in UTF-8 if its text needs that.
- Typed text has to be UTF-8, whether it's in a file or given to `clue`.
- `build` drops the spaces around each clue. `print` shows control characters as `\u{1b}` and the
  like, which `build` reads back.
