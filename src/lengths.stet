// Puts each answer's length after its clue, as in "Mouser (3)".
import ./attention { is_unwritten }
import ./mentions
import ./puzzle { Puzzle }

pub fn add(puzzle: Puzzle) -> Puzzle {
  clues = List.filled_by(puzzle.clues.size, at => {
    with_length(puzzle.clues[at], puzzle.grid.entries[at].answer)
  })

  Puzzle(puzzle.about, puzzle.grid, clues)
}

// A blank clue stays blank, since a length alone would pass for a written clue.
fn with_length(clue: Str, answer: Str) -> Text {
  if is_unwritten(clue) or length_of(clue) is not none { clue } else { "{clue} ({answer.size})" }
}

// Returns the length that a clue ends with, such as "(3,4)", and any spaces after it.
fn length_of(clue: Str) -> Str? {
  start = mentions.without_length(clue).size
  if start < clue.size { clue[start..] } else { none }
}
