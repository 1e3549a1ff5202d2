import ./samples { Sketch }

fn tidied(text: Str) -> Text {
  format(parse(text)) catch e { "{e}" }
}

const start = "Grid:\nCAT\nA#O\nBOW\n"

test "clues go by their numbers, in any order, and may be left out" {
  typed = "title: Pets: a quiz\nNotes: One\\nTwo\n{start}DOWN:\n2. Pull\nAcross:\n3 bow:Knot\n1. Pet: a. b"
  expect parse(typed).clues == ["Pet: a. b", "", "Pull", "Knot"]
  expect tidied(typed) == """
    Title: Pets: a quiz
    Notes: One\\nTwo

    Grid:
    CAT
    A#O
    BOW

    Across:
    1 CAT: Pet: a. b
    3 BOW: Knot

    Down:
    1 CAB:
    2 TOW: Pull

    """
}

test "a row may spell a heading's word" { expect parse("Grid:\nDOWN\nGRID").grid.height == 2 }

test "a clue that doesn't fit the grid is refused" {
  expect tidied("{start}Across:\n2. a") == "line 6: the grid has no 2 Across"
  expect tidied("{start}Across:\n1. a\n1. b") == "line 7: 1 Across is listed twice"
  expect tidied("{start}Across:\n1 DOG: a") == "line 6: 1 Across is CAT in the grid, not DOG"
  expect tidied("{start}Across:\n{each("Pet", "1 Pet", "99999999999999999999. Pet")}")
    == `line 6: expected "12. clue" or "12 ANSWER: clue"`
}

test "a wrong heading is refused" {
  expect tidied("Title: a") == "there's no grid"
  expect tidied(each("CAT", "Editor: Al"))
    == "line 1: expected Title:, Author:, Copyright:, Notes: or Grid:"
  expect tidied(each("Title: a\ntitle: b", "Grid:\nGrid:")) == "line 2: this heading is repeated"
}

test "a printed puzzle reads back the same" (sketch: Sketch, words: Text) {
  grid = sketch.grid()
  text = words.trim()
  about = About { title: text, author: "A", copyright: "C", notes: text }
  puzzle = Puzzle(about, grid, grid.entries.map(entry => "{text}{entry.label}{text}"))
  expect parse(format(puzzle)) == puzzle
}
