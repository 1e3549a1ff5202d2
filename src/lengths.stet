// Puts each answer's length after its clue, as in "Mouser (3)".
import ./attention { is_unwritten }
import ./mentions
import ./puzzle { Puzzle }

pub fn add(puzzle: Puzzle) -> Puzzle {
  clues = List.filled_by(puzzle.clues.size, at => {
    with_length(puzzle.clues[at], puzzle.grid.entries[at].answer)
  })

  Puzzle(puzzle.about, puzzle.grid, clues)
}

// A blank clue stays blank, since a length alone would pass for a written clue.
fn with_length(clue: Str, answer: Str) -> Text {
  if is_unwritten(clue) or length_of(clue) is not none { clue } else { "{clue} ({answer.size})" }
}

// Returns the length that a clue ends with, such as "(3,4)", and any spaces after it.
fn length_of(clue: Str) -> Str? {
  start = mentions.without_length(clue).size
  if start < clue.size { clue[start..] } else { none }
}

// Says whether a clue ends with a length whose numbers don't add up to its answer's.
pub fn has_wrong_length(clue: Str, answer: Str) -> Bool {
  length_of(clue) is some(length) and total_of(length) != answer.size
}

// Adds up the runs of digits. It's none if that's too much for an Int, and so for any answer.
fn total_of(length: Str) -> Int? {
  var total = 0
  for digits in length.bytes.split_where(byte => not byte.is_digit()) {
    if not digits.is_empty() { total = try total.checked_add(try digits.to_int()) }
  }

  total
}
