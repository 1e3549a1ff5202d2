// Puts each answer's length after its clue, as in "Mouser (3)".
import ./characters { is_blank }
import ./mentions
import ./puzzle { Puzzle }

// The clue has gained one space and the answer's length in round brackets, and nothing else.
spec fn has_gained_length(was: Str, now: Str, answer: Str) -> Bool {
  now.bytes == was.bytes + " (".bytes + signed_decimal(answer.size) + ")".bytes
}

pub fn add(puzzle: Puzzle) -> Puzzle {
  claim result.grid == puzzle.grid and result.about == puzzle.about
  claim every at, was in puzzle.clues {
    if is_blank(was) or mentions.without_length(was) != was {
      result.clues[at] == was
    } else {
      has_gained_length(was, result.clues[at], puzzle.grid.entries[at].answer)
    }
  }

  // A missing clue is never hidden.
  claim every at, was in puzzle.clues {
    if is_blank(was) { is_blank(result.clues[at]) }
  }

  clues = List.filled_by(puzzle.clues.size, at => {
    with_length(puzzle.clues[at], puzzle.grid.entries[at].answer)
  })

  Puzzle(puzzle.about, puzzle.grid, clues)
}

pub proof fn changes_nothing_twice(puzzle: Puzzle) { claim add(add(puzzle)) == add(puzzle) }

// A blank clue stays blank, since a length alone would pass for a written clue.
fn with_length(clue: Str, answer: Str) -> Text {
  claim if is_blank(clue) or mentions.without_length(clue) != clue {
    result == clue
  } else {
    has_gained_length(clue, result, answer)
  }

  claim result == clue or mentions.is_bracketed_number(result.bytes[clue.size + 1..])
  claim result == clue or mentions.without_length(result) != result

  if is_blank(clue) or length_of(clue) is not none { clue } else { "{clue} ({answer.size})" }
}

// Returns the length that a clue ends with, such as "(3,4)", and any spaces after it.
fn length_of(clue: Str) -> Str? {
  start = mentions.without_length(clue).size
  if start < clue.size { clue[start..] } else { none }
}

// Says whether a clue ends with a length whose numbers don't add up to its answer's.
pub fn has_wrong_length(clue: Str, answer: Str) -> Bool {
  length_of(clue) is some(length) and total_of(length) != answer.size
}

// Adds up the runs of digits. It's none if that's too much for an Int, and so for any answer.
fn total_of(length: Str) -> Int? {
  var total = 0
  for digits in length.bytes.split_where(byte => not byte.is_digit()) {
    if not digits.is_empty() { total = try total.checked_add(try digits.to_int()) }
  }

  total
}
