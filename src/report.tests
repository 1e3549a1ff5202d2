import ./grid { Grid }
import ./puzzle { About }
import ./recall
import ./revision as revising
import ./samples { Sketch, drafts_of, grid_of, puzzle_of }

// Works out the report from the two puzzles alone. Every third clue is blank, and the rest differ.
fn compare_with_model(old_grid: Grid, new_grid: Grid) {
  clues = List.filled_by(old_grid.entries.size, at => if at % 3 == 2 { " " } else { "Clue N{at}" })
  before = Puzzle(About {}, old_grid, clues)
  revised = revising.revise(before, new_grid)

  var kept = 0, lost = List<Text>()
  for at, entry in old_grid.entries {
    if at % 3 == 2 { continue }
    if revised.puzzle.clues.has(clues[at]) {
      kept += 1
    } else if new_grid.entries.any(other => other.answer == entry.answer) {
      lost.push(
        "  {entry.label} {entry.answer}: {clues[at]}\n    this answer is repeated, so its match is unclear\n"
      )
    } else {
      lost.push(
        "  {entry.label} {entry.answer}: {clues[at]}\n    this answer is no longer in the grid\n"
      )
    }
  }

  var expected = "Kept {kept} of {(kept + lost.size).with_noun("clue", "clues")}.\n\n"
  if not lost.is_empty() {
    expected.add("Set aside, from these places in the old grid:\n{lost.join("")}\n")
  }

  expect of_revision(before, revised) == expected
}

test "the report lists the written clues that the new puzzle lacks, and no others" (
  before: Sketch,
  after: Sketch,
) {
  compare_with_model(before.grid(), after.grid())
}

test "it does so for a grid that keeps nothing" {
  compare_with_model(grid_of("ABCDE FGHIJ KLMNO PQRST UVWXY"), grid_of("ZZ"))
}

test "a clue that's set aside is shown whole, on one line" {
  clue = "A\nB\u{1b}: " + "long ".repeat(1000) + "end"
  before = Puzzle(About {}, grid_of("AT"), [clue])
  expect of_revision(before, revising.revise(before, grid_of("ON")))
    .contains(`  1 Across AT: A\nB\u{1b}: ` + "long ".repeat(1000) + "end\n")
}

test "a clue that's set aside has its bare numbers flagged" {
  before = Puzzle(About {}, grid_of("AT#ON"), ["With 2, a pair (2)", ""])
  expect of_revision(before, revising.revise(before, grid_of("ON")))
    .contains("  1 Across AT: With [2?], a pair (2)\n")
}

fn recall_report(before: Puzzle, drafts: [Puzzle], taken: [Place]) -> Text {
  chosen = offers.choose(drafts_of(drafts), before.grid)
  of_recall(before, recall.apply(before, chosen, Set.of(taken)), chosen)
}

test "a recall lists what changed, what was written there, and what --take would give" {
  rows = "AT#ON#UP#IN#BY#TO"
  before = puzzle_of(
    rows,
    [" ", "Not [1?] Across", "Mine", "Mine [9?]", "Same [9?]", "Alone [9?]"],
    About { title: "Mine [9?]", notes: "See [2?]" },
  )

  early = puzzle_of(rows, ["Near [9?]", "", "High", "Hip", "Same [9?]", ""], About { title: "Old" })
  late = puzzle_of("AT#ON", ["", "Not 1 Across"], About { notes: "See 2" })
  expect recall_report(before, [early, late], []) == """
    Recalled:
      Notes: See 2
        from d1
      1 Across AT: Near [9?]
        from d0
      2 Across ON: Not 1 Across
        from d1

    Replaced:
      Notes: See [2?]
      2 Across ON: Not [1?] Across

    Not used:
      Title: Old
        from d0
      4 Across IN: Hip
        from d0


    """
}

test "a place that's taken but already holds its offer isn't listed" {
  puzzle = puzzle_of("AT", ["Near"], About { title: each("Same", "Same [9?]") })
  expect recall_report(puzzle, [puzzle], [:title]) == "Nothing to recall.\n\n"
}

test "a text that a recall replaces is shown whole, on one line" {
  before = puzzle_of("AT", [""], About { notes: "A\nB\u{1b}: " + "long ".repeat(1000) + "end" })
  expect recall_report(before, [puzzle_of("ON", [""], About { notes: "Old" })], [:notes])
    .ends_with("Replaced:\n" + `  Notes: A\nB\u{1b}: ` + "long ".repeat(1000) + "end\n\n")
}

test "adding lengths counts the clues that changed, and lists the wrong ones in the grid's order" {
  before = puzzle_of(
    "CAT#ON A#O##E BO[WEL]S#T",
    ["Mouser", "Ta\nxi (4) ", "", "Lit (1,1)", "Trap", "Depths (4)"],
    About { title: "Armada (1588)", notes: "Easy (1)" },
  )

  expect of_lengths(before, lengths.add(before))
    == "Lengths added: 2.\n\nCheck these lengths:\n"
      + "  1 Down CAB: Ta\\nxi (4)\n    the answer's length is 3\n"
      + "  5 Across BOWELS: Depths (4)\n    the answer's length is 6\n\n"
}

test "a length that was just added is never listed" (sketch: Sketch) {
  before = samples.clued(sketch.grid())
  expect of_lengths(before, lengths.add(before)) == "Lengths added: {before.clues.size}.\n\n"
}
