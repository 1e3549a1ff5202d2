import ./samples { Sketch, Tile }

fn tidied(text: Str) -> Text {
  format(parse(lines_of(text))) catch e { "{e}" }
}

test "case, spaces, blank lines and either black square are accepted" {
  expect tidied("\u{feff}c a t\r\n\n  (a).[heart]\n[#][7](one)") == "CAT\n(A)#[HEART]\n[#]7(ONE)\n"
}

test "a mistake is reported with its line" {
  expect tidied("") == "there's no grid"
  expect tidied("AB\n\nC") == "line 3: this row has 1 square, but the first has 2"
  expect tidied(each("A[", "A[]", "A(B", "A[B)", "A]", "Aé", "A[B C]", "A[B;]", "A(.)"))
    == "line 1: square 2 should look like A, #, [HEART] or (A)"
}

test "a side may have 255 squares, and no more" {
  expect tidied("A".repeat(255)).size == 256 and tidied("A\n".repeat(255)).size == 510
  expect tidied("A".repeat(256)) == "line 1: a row has at most 255 squares"
  expect tidied("A\n".repeat(256)) == "line 256: a grid has at most 255 rows"
}

test "a printed grid reads back the same" (sketch: Sketch) {
  expect parse(lines_of(format(sketch.grid()))) == sketch.grid()
}

fn changed(changes: [Text]) -> Text {
  format(with_changes(parse(lines_of("(A)BC\nDEF")), changes)) catch e { "{e}" }
}

test "a change replaces one square, but keeps its circle unless it's made black" {
  expect changed(["r1c1=x", "R2C3=#", "r1c3=(one)", "r2c1=?", "r2c1=="]) == "(X)B(ONE)\n=E#\n"
  expect changed([each("r1c1=#", "r1c1=."), "r1c1=A"]) == "ABC\nDEF\n"
}

test "a square has its last letters, and any circle that it was given since it was last black" (
  sketch: Sketch,
  drawn: List<(u8, Tile)>,
) {
  grid = sketch.grid()
  steps = drawn.map(((at, tile)) => (Int(at) % grid.squares.size, tile.square()))
  changes = steps.map(((at, square)) => {
    "r{at / grid.width + 1}c{at % grid.width + 1}={format_square(square)}"
  })

  for at, square in with_changes(grid, changes).squares {
    var history = steps.filter(step => step.0 == at).map(step => step.1)
    history.insert(0, grid.squares[at])
    since_black = history[(history.find_last_where(past => past is :black) else 0)..]
    expect square == match history[history.size - 1] {
      :black => Square.black
      :white(letters, _) => :white(letters, since_black.any(past => past is :white(_, true)))
    }
  }
}

test "a wrong change is refused" {
  outside = each("r0c1=A", "r3c1=A", "r1c4=A", "r1c-1=A")
  expect changed([outside]) == "{outside} is outside the grid, which ends at r2c3"
  expect changed([each("r1c1", "r1c1=", "r1c1=AB", "r1=A", "1,1=A")])
    .contains("should look like r3c4=")
}

test "a grid may have a million letters, and no more" {
  most = "[{"A".repeat(999_999)}]B#"
  expect tidied(most) == most + "\n"
  expect tidied(most + "C") == "a grid holds at most 1,000,000 letters in all"
  expect with_changes(parse(lines_of(most)), ["r1c3=C"]) fails Mistake {
    line: none,
    message: "adds too much, since a grid holds at most 1,000,000 letters in all",
  }
}
