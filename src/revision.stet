// Carries a puzzle's clues over to a new grid.
import ./grid { Grid }
import ./matching { is_match }
import ./puzzle { About, Puzzle }
import ./renumbering { Moves, update_text }

pub data Revision {
  puzzle: Puzzle,
  successors: List<Size?>,  // For each old entry, the position of its match in the new grid.
  moves: Moves,
}

pub fn revise(before: Puzzle, grid: Grid) -> Revision {
  claim result.puzzle.grid == grid
  claim describes_matches(result.successors, before.grid, grid)
  claim describes_moves(result.moves, result.successors, before.grid, grid)

  // The title and the notes have their mentions updated, and the credits are left as they are.
  claim result.puzzle.about == About {
    ..before.about,
    title: update_text(before.about.title, result.moves),
    notes: update_text(before.about.notes, result.moves),
  }

  // A matched answer keeps its clue, with its mentions updated, and any other answer has none.
  claim every from, successor in result.successors {
    if successor is some(to) {
      result.puzzle.clues[to] == update_text(before.clues[from], result.moves)
    }
  }

  claim every to, clue in result.puzzle.clues { clue.is_empty() or result.successors.has(to) }

  // Whatever the rule for matching, no clue reaches a different answer, and none overwrites
  // another.
  claim every from, successor in result.successors {
    if successor is some(to) {
      grid.entries[to].answer == before.grid.entries[from].answer
        and every other, rival in result.successors {
          if rival == to { other == from }
        }
    }
  }

  successors = matching.successors(before.grid, grid)
  moves = moves_of(successors, before.grid, grid)
  var clues = List.filled(grid.entries.size, Text())
  for from, successor in successors {
    if successor is some(to) { clues[to] = update_text(before.clues[from], moves) }
  }

  about = About {
    ..before.about,
    title: update_text(before.about.title, moves),
    notes: update_text(before.about.notes, moves),
  }

  Revision { puzzle: Puzzle(about, grid, clues), successors, moves }
}

spec fn describes_matches(successors: [Size?], before: Grid, after: Grid) -> Bool {
  successors.size == before.entries.size and every from, successor in successors {
    every to: Int {
      (successor is some(found) and found == to) == is_match(before, from, after, to)
    }
  }
}

// The moves have each old label and no other, and take it to the label of its answer's match.
spec fn describes_moves(moves: Moves, successors: [Size?], before: Grid, after: Grid) -> Bool {
  (every label, _ in moves { before.entries.any(entry => entry.label == label) })
    and every from, entry in before.entries {
      moves.get(entry.label) is some(now)
        and now == successors[from].map(to => after.entries[to].label)
    }
}

fn moves_of(successors: [Size?], before: Grid, after: Grid) -> Moves {
  claim if successors.size == before.entries.size {
    describes_moves(result, successors, before, after)
  }

  var moves = Moves()
  for from, entry in before.entries {
    moves[entry.label] = successors[from].map(to => after.entries[to].label)
  }

  moves
}
