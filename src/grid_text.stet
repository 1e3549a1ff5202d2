// A grid as it's typed, with a line for each row. # or . is a black square, [HEART] is one square
// with several letters, and (A) or (HEART) is a circled one.
import ./grid { Grid, Side, Square, letters_of, max_side }

pub data Line { number: Int, text: Str }

pub data Mistake { line: Int?, message: Text }

pub Mistake is Shown {
  fn text(self) -> Text {
    if @line is some(line) { "line {line}: {@message}" } else { @message }
  }
}

pub fn Line.mistake(self, message: Str) -> Mistake { Mistake { line: @number, message } }

// Returns the lines that aren't blank, without the spaces around them.
pub fn lines_of(text: Str) -> List<Line> {
  var lines = List<Line>()
  for at, line in text.trim_prefix("\u{feff}").lines() {
    if not line.is_blank() { lines.push(Line { number: at + 1, text: line.trim() }) }
  }

  lines
}

pub fn parse(lines: [Line]) -> Grid {
  first = lines.first() else fail Mistake { line: none, message: "there's no grid" }
  height =
    Side.of(lines.size) else fail lines[max_side].mistake("a grid has at most {max_side} rows")
  width =
    Side.of(parse_row(first).size) else fail first.mistake("a row has at most {max_side} squares")

  var squares = List<Square>()
  for line in lines {
    row = parse_row(line)
    if row.size != width {
      fail line.mistake(
        "this row has {row.size.with_noun("square", "squares")}, but the first has {width}"
      )
    }

    squares.append(row)
  }

  Grid(width, height, squares) catch e { fail Mistake { line: none, message: "{e}" } }
}

fn parse_row(line: Line) -> List<Square> {
  var row = List<Square>(), rest = line.text.bytes
  while not rest.is_empty() {
    size = match rest[0] {
      '[' => min(rest.find_or_end(']') + 1, rest.size)
      '(' => min(rest.find_or_end(')') + 1, rest.size)
      else => 1
    }

    square = parse_square(rest[..size])
      else fail line.mistake("square {row.size + 1} should look like {square_examples}")

    row.push(square)
    rest = rest[size..].trim_start()
  }

  row
}

const square_examples = "A, #, [HEART] or (A)"

fn parse_square(typed: [u8]) -> Square? {
  match typed {
    ['#'] | ['.'] => :black
    [_] => white(typed, is_circled: false)
    ['[', .., ']'] => white(typed[1..typed.size - 1], is_circled: false)
    ['(', .., ')'] => white(typed[1..typed.size - 1], is_circled: true)
    else => none
  }
}

fn white(typed: [u8], is_circled: Bool) -> Square? { :white(try letters_of(typed), is_circled) }

pub fn format(grid: Grid) -> Text {
  var text = ""
  for row in 0..grid.height { text.add(grid.row(row).map(format_square).join("") + "\n") }
  text
}

fn format_square(square: Square) -> Text {
  match square {
    :black => "#"
    :white(letters, true) => "({letters})"
    :white(letters, false) => if letters.size > 1 or letters == "#" {
      "[{letters}]"
    } else {
      letters
    }
  }
}

// Returns the grid with changes such as "r3c4=#" made in order. Rows and columns count from 1.
pub fn with_changes(grid: Grid, changes: [Text]) -> Grid {
  // A square loses its circle only if one of the changes makes it black.
  claim if succeeds {
    every at, square in grid.squares {
      if square is :white(_, true) and result.squares[at] is not :white(_, true) {
        any change in changes {
          parse_change(change) is some((row, column, :black))
            and at == (row - 1) * grid.width + column - 1
        }
      }
    }
  }

  var squares = copy grid.squares
  for change in changes {
    (row, column, square) = parse_change(change) else fail Mistake {
      line: none,
      message: "{change} should look like r3c4=SQUARE, with a square like {square_examples}",
    }

    if not (1 <= row <= grid.height and 1 <= column <= grid.width) {
      fail Mistake {
        line: none,
        message: "{change} is outside the grid, which ends at r{grid.height}c{grid.width}",
      }
    }

    at = (row - 1) * grid.width + column - 1
    squares[at] = keeping_circle(squares[at], square)
  }

  Grid(grid.width, grid.height, squares) catch e {
    fail Mistake { line: none, message: "adds too much, since {e}" }
  }
}

fn keeping_circle(current: Square, typed: Square) -> Square {
  if current is :white(_, true) and typed is :white(letters, _) {
    :white(letters, true)
  } else {
    typed
  }
}

fn parse_change(change: Str) -> (Int, Int, Square)? {
  (place, square) = change.cut('=')
  name = place.lower_ascii()
  (row, column) = (try name.strip_prefix("r")).cut('c')
  (try row.to_int(), try (try column).to_int(), try parse_square(try square))
}
