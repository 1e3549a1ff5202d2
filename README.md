# xword

Builds, prints and revises crosswords in Across Lite's `.puz` format. When black squares move, it
keeps each clue with its answer, updates mentions such as 12 Across, and lists the clues that need
attention.

Build it with `stet release -o out/xword`, and put `out` on your PATH.

## An example

    xword build examples/small.txt -o small.puz
    xword print small.puz --boxes
    xword revise small.puz --set r1c4=S --set 'r1c5=#' -o second.puz

That moves a black square one place to the right, writes second.puz, and prints:

    Kept 4 of 6 clues.

    Mentions changed:
      2 Down TOWEL: Dryer for a wet [1?] Across
      3 Down NET: It trawls the sea's 4-Across

    Set aside, from these places in the old grid:
      1 Across CAT: Mouser
        this answer is no longer in the grid
      3 Across ON: Not off
        this answer is no longer in the grid

    Needs attention:
      1 Across CATS:
        needs a clue
      2 Down TOWEL: Dryer for a wet [1?] Across
        [1?] Across is flagged, so check what it should point to

Write those two clues, and the puzzle is finished:

    xword clue second.puz 1A "Mousers"
    xword clue second.puz 2D "Dryer for wet 1 Across"
    xword check second.puz

For a larger change, edit the grid as text. It may change its size.

    xword print second.puz --grid > grid.txt
    xword revise second.puz --grid grid.txt -o third.puz

`build` and `revise` never overwrite their inputs, and overwrite another file only with `--replace`.
`clue` changes its file in place, and takes `title` or `notes` as well as a clue's number.

| Exit code | Meaning |
|-|-|
| 0 | The puzzle is finished, or `print` has printed it. |
| 1 | The work was done and saved, but some clues need attention. |
| 2 | The command was refused or failed. |
| 3 | The work was done, but its output couldn't be printed. |

## A puzzle as text

[examples/small.txt](examples/small.txt) shows the form, which `print` writes too.

- `Title:`, `Author:`, `Copyright:` and `Notes:` are optional, and come first.
- In the grid, `#` or `.` is black, `[WEL]` is one square with several letters, and `(E)` or `(WEL)`
  is circled. `--set` takes a square in the same way, and counts rows and columns from 1.
- A clue is `12. clue`, or `12 ANSWER: clue` to have its answer checked against the grid. Clues may
  be left out, so build a grid alone and print it to get its numbers.
- `\n` is a line break and `\\` is a backslash, here and in the text that's given to `clue`.

## Mentions

These are followed in clues, the title and the notes.

| Written like | In a revision |
|-|-|
| `12 Across`, `3-down`, `5-Downs`, `17-, 23- and 45-Across`, `See 17 and 23 Across` | It gets its target's new number and direction. It's flagged if the target has no match, or has turned while the rest of its list hasn't. |
| `3D`, `12ac`, `2 down`, `See 12`, `12 Across and Down`, the 13 in `Apollo 13 and 5 Across` | It might be ordinary words, so its number is never changed. It's flagged if it would be out of date. |
| Anything else, such as `Twelve Across`, `Across 12` or a bare `12` | It isn't seen as a mention. |

A flag is written into the text, as in `[12?] Across`, and stays until you rewrite that clue.

## What's proved, and what's tested

Proved, for every input:
- A revision keeps a clue exactly when its answer is unchanged, and either each grid has that answer
  once or it's in the same place in a grid of the same size. No clue reaches a different answer, and
  none overwrites another.
- A mention that has been found gets its target's current number and direction, or is flagged. No
  flag is cleared. Finding mentions in text and writing them back are only tested.
- A puzzle has one clue, which may be blank, for each answer, and no two answers share a number and
  a direction. The check that calls it finished passes only if no clue is blank, and no mention found
  in a clue is flagged or, if it's of the first kind above, points at nothing.

Only tested: finding and numbering the answers (against a model, on every 4 by 4 pattern), what
counts as blank, mentions in the title and the notes, the `.puz` and text formats, the reports and
exit codes, saving through crashes and beside other runs, and the largest grid, which is 255 by 255.
The files were checked against a reader in test/, but haven't been opened in a solving app.
