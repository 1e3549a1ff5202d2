import ./revision
import ./samples { Sketch, TileChange, Token, clue_of, drafts_of, puzzle_of }

fn recalled(puzzle: Puzzle, drafts: [Puzzle], taken: [Place]) -> Puzzle {
  apply(puzzle, offers.choose(drafts_of(drafts), puzzle.grid), Set.of(taken))
}

test "a blank clue takes its offer, flags and all, but a blank title or notes doesn't" {
  blank = each("", " \u{200b}")
  about = About { title: blank, author: "Bo", notes: blank }
  draft = puzzle_of("AT#ON#UP", ["Not 3 Across", "Lit", ""], About {
    title: "Old",
    author: "Ann",
    copyright: "Ann",
    notes: "Old",
  })

  expect recalled(puzzle_of("ON#AT#IN", ["Atop", blank, blank], about), [draft], [])
    == puzzle_of("ON#AT#IN", ["Atop", "Not [3?] Across", blank], about)
}

// The title, the notes and the clue for TOWEL all have this text.
fn saying(text: Str, rows: Str) -> Puzzle {
  grid = samples.grid_of(rows)
  clues = grid.entries.map(entry => if entry.answer == "TOWEL" { "{text}" } else { "Other" })
  Puzzle(About { title: text, notes: text }, grid, clues)
}

test "a flagged text takes an offer that only turns its flags back into numbers" {
  draft = saying("Wet 1 Across", "CAT#TOWEL")
  expect recalled(saying("Wet [1?] Across", "ON#TOWEL#CAT"), [draft], [])
    == saying("Wet 3 Across", "ON#TOWEL#CAT")
}

test "it stays if the latest offer has other words or another number" {
  puzzle = saying("Wet [1?] Across", "ON#TOWEL#CAT")
  late = each(saying("Damp 1 Across", "CAT#TOWEL"), saying("Wet 2 Across", "TOWEL#CAT"))
  expect recalled(puzzle, [saying("Wet 1 Across", "CAT#TOWEL"), late], []) == puzzle
}

test "it stays if the answer has turned, or is still gone" {
  puzzle = saying("Wet [1?] Across", each("TOWEL#C ######A ######T", "TOWEL"))
  expect recalled(puzzle, [saying("Wet 1 Across", "CAT#TOWEL")], []) == puzzle
}

test "a place that's taken gets its offer whatever it holds" {
  puzzle = saying(each("", "Mine", "Not [9?] Down", "Not 9 Down"), "TOWEL#CAT")
  draft = saying("Wet 1 Across", "CAT#TOWEL")
  expect recalled(puzzle, [draft], [:title, :notes, :clue(puzzle.grid.entries[0])])
    == saying("Wet 2 Across", "TOWEL#CAT")
  expect recalled(puzzle, [draft], [:title]).about.notes == puzzle.about.notes
}

// Gives the title, the notes and the clues these texts in turn.
fn filled(sketch: Sketch, texts: [[Token; 4]; 7]) -> Puzzle {
  grid = sketch.grid()
  about = About { title: clue_of(texts[0]), notes: clue_of(texts[1]) }
  Puzzle(about, grid, List.filled_by(grid.entries.size, at => clue_of(texts[(at + 2) % 7])))
}

test "after squares are changed and changed back, a recall restores the clues" (
  start: Sketch,
  changes: [TileChange; 3],
) {
  grid = start.grid()
  count = grid.entries.size
  clues = List.filled_by(count, at => {
    "Not {grid.entries[(at + 1) % count].label}; with {grid.entries[(at + 2) % count].label.number}"
  })

  first = Puzzle(About {}, grid, clues)
  var puzzle = first
  for made in 1..=changes.size {
    puzzle = revision.revise(puzzle, start.changed(changes[..made]).grid()).puzzle
  }

  back = revision.revise(puzzle, grid).puzzle
  for at, clue in recalled(back, [first], []).clues {
    // A mention that was renumbered or turned before it was flagged no longer matches the draft.
    unflagged = back.clues[at].replace("[", "").replace("?]", "")
    expect clue
      == if unflagged == "" or unflagged == clues[at] { clues[at] } else { back.clues[at] }
  }
}

fn without_numbers(text: Str) -> List<u8> {
  text.bytes.filter(byte => byte is not '0'..='9' | '[' | '?' | ']')
}

test "a recall writes only what a revision would, keeps my words, and changes nothing twice" (
  sketch: Sketch,
  changes: [TileChange; 2],
  texts: [[[Token; 4]; 7]; 2],
  takes_title: Bool,
) {
  other = sketch.changed(changes)
  drafts = [filled(sketch, texts[0]), filled(other, texts[1])]
  before = revision.revise(revision.revise(drafts[0], other.grid()).puzzle, sketch.grid()).puzzle
  taken: List<Place> = if takes_title { [:title] } else { [] }
  after = recalled(before, drafts, taken)
  expect recalled(after, drafts, taken) == after

  revised = drafts.flat_map(draft => revision.revise(draft, before.grid).puzzle.texts())
  held = before.texts()
  for at, (place, text) in after.texts() {
    was = held[at].1
    if text == was { continue }
    expect revised.has((place, text))
    if not taken.has(place) and not was.is_blank() {
      expect was.contains("?]") and not text.contains("?]")
      expect without_numbers(text) == without_numbers(was)
    }
  }
}
