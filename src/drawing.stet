// A grid drawn in boxes, with its numbers.
import ./grid { Grid, Square }

// A longer rebus pushes out just its own line, or every line of the drawing would pay for it.
const max_box_width = 80

pub fn draw(grid: Grid) -> Text {
  var numbers = List.filled(grid.squares.size, Text())
  for entry in grid.entries {
    numbers[entry.row * grid.width + entry.column] = "{entry.label.number}"
  }

  faces = grid.squares.map(face_of)

  // A column is only as wide as it has to be, so one long rebus doesn't stretch the whole grid.
  var widths = List.filled(grid.width, 3)
  for at, face in faces {
    edit width = widths[at % grid.width]
    width = max(width, max(min(face.size, max_box_width), numbers[at].size))
  }

  rule = "+" + widths.map(width => "-".repeat(width) + "+").join("") + "\n"
  var text = copy rule
  for row in 0..grid.height {
    start = row * grid.width
    text.add(line(grid.row(row), numbers[start..], widths))
    text.add(line(grid.row(row), faces[start..], widths))
    text.add(rule)
  }

  text
}

fn face_of(square: Square) -> Text {
  match square {
    :black => ""
    :white(letters, is_circled) => if is_circled { "({letters})" } else { " {letters} " }
  }
}

fn line(squares: [Square], contents: [Text], widths: [Int]) -> Text {
  var text = "|"
  for column, square in squares {
    text.add(
      contents[column].pad_end(widths[column], if square is :black { '#' } else { ' ' }) + "|"
    )
  }

  text + "\n"
}
