// The answer's length that ends a clue, as in "Mouser (3)": finding one, checking it and adding it.
import unicode
import ./characters { is_blank, is_hyphen, is_spacing }
import ./puzzle { Puzzle }

spec fn is_bracketed_number(text: [u8]) -> Bool {
  text.size > 2
    and text[0] == '('
    and text[text.size - 1] == ')'
    and every at in 1..text.size - 1 { text[at].is_digit() }
}

// Leaves off the answer's length, such as (5), (3,4) or (4-2), if the text ends with one.
pub fn without_length(text: Str) -> Str {
  claim result.size <= text.size and result.bytes == text.bytes[..result.size]
  claim every open in 0..text.size {
    if is_bracketed_number(text.bytes[open..]) { result.size == open }
  }

  (trimmed, _) = unicode.split_suffix_where(text, is_spacing)
  unclosed = trimmed.strip_suffix(")") else return text
  (rest, _) = unicode.split_suffix_where(
    unclosed,
    char => char.is_digit() or char == ',' or is_hyphen(char) or is_spacing(char),
  )
  prove every open in 0..text.size {
    if is_bracketed_number(text.bytes[open..]) {
      text[text.size - 1] == ')' and text[open] == '(' and trimmed.size == text.size
    }
  }

  prove every open in 0..text.size {
    if is_bracketed_number(text.bytes[open..]) { rest.size >= open + 1 }
  }

  rest.strip_suffix("(") else text
}

// Returns the length that a clue ends with, such as "(3,4)", and any spaces after it.
fn length_of(clue: Str) -> Str? {
  start = without_length(clue).size
  if start < clue.size { clue[start..] } else { none }
}

// Says whether a clue ends with a length whose numbers don't add up to its answer's.
pub fn has_wrong_length(clue: Str, answer: Str) -> Bool {
  length_of(clue) is some(length) and total_of(length) != answer.size
}

// Adds up the runs of digits. It's none if that's too much for an Int, and so for any answer.
fn total_of(length: Str) -> Int? {
  var total = 0
  for digits in length.bytes.split_where(byte => not byte.is_digit()) {
    if not digits.is_empty() { total = try total.checked_add(try digits.to_int()) }
  }

  total
}

// The clue has gained one space and the answer's length in round brackets, and nothing else.
spec fn has_gained_length(was: Str, now: Str, answer: Str) -> Bool {
  now.bytes == was.bytes + " (".bytes + signed_decimal(answer.size) + ")".bytes
}

pub fn add(puzzle: Puzzle) -> Puzzle {
  claim result.grid == puzzle.grid and result.about == puzzle.about
  claim every at, was in puzzle.clues {
    if is_blank(was) or without_length(was) != was {
      result.clues[at] == was
    } else {
      has_gained_length(was, result.clues[at], puzzle.grid.entries[at].answer)
    }
  }

  clues = List.filled_by(puzzle.clues.size, at => {
    with_length(puzzle.clues[at], puzzle.grid.entries[at].answer)
  })

  Puzzle(puzzle.about, puzzle.grid, clues)
}

pub proof fn changes_nothing_twice(puzzle: Puzzle) { claim add(add(puzzle)) == add(puzzle) }

// A blank clue stays blank, since a length alone would pass for a written clue.
fn with_length(clue: Str, answer: Str) -> Text {
  claim if is_blank(clue) or without_length(clue) != clue {
    result == clue
  } else {
    has_gained_length(clue, result, answer)
  }

  // What's added counts as a length, so a revision and the next run both leave it alone.
  claim result == clue or is_bracketed_number(result.bytes[clue.size + 1..])
  claim result == clue or without_length(result) != result

  if is_blank(clue) or length_of(clue) is not none { clue } else { "{clue} ({answer.size})" }
}
