// A whole puzzle as text, which `print` writes and `build` reads. README.md has an example.
import ./drawing
import ./escapes { escape, unescape }
import ./grid { Direction, Grid, Label }
import ./grid_text { Line }
import ./puzzle { About, Puzzle }

type Heading = grid | clues(Direction)

// The lines under a heading, up to the next one.
data Part { heading: Heading, lines: List<Line> }

pub fn parse(text: Str) -> Puzzle {
  var about_lines = List<Line>(), parts = List<Part>()
  for line in grid_text.lines_of(text) {
    if heading_of(line) is some(heading) {
      if parts.any(part => part.heading == heading) {
        fail line.mistake("this heading is repeated")
      }

      parts.push(Part { heading, lines: [] })
    } else if parts.is_empty() {
      about_lines.push(line)
    } else {
      parts[parts.size - 1].lines.push(line)
    }
  }

  about = parse_about(about_lines)
  grid = grid_text.parse(lines_under(parts, :grid))
  var clues = List.filled(grid.entries.size, Text())
  for direction in Direction.all {
    for at, clue in parse_clues(lines_under(parts, :clues(direction)), grid, direction) {
      clues[at] = clue
    }
  }

  Puzzle(about, grid, clues)
}

// A row of the grid can spell DOWN, but it can't have a colon.
table heading_named(name: Str) -> Heading? {
  "grid:"   => :grid
  "across:" => :clues(:across)
  "down:"   => :clues(:down)
  else      => none
}

fn heading_of(line: Line) -> Heading? { heading_named(line.text.lower_ascii()) }

fn lines_under(parts: [Part], heading: Heading) -> List<Line> {
  part = parts.first_where(each => each.heading == heading) else return []
  part.lines
}

fn parse_about(lines: [Line]) -> About {
  expected = "expected Title:, Author:, Copyright:, Notes: or Grid:"
  var about = About {}, seen = Set<Text>()
  for line in lines {
    (typed_name, some(typed_value)) = line.text.cut(':') else fail line.mistake(expected)
    name = typed_name.lower_ascii()
    value = unescape(typed_value.trim())
    if seen.has(name) { fail line.mistake("this heading is repeated") }
    seen.add(name)
    match name {
      "title" => about.title = value
      "author" => about.author = value
      "copyright" => about.copyright = value
      "notes" => about.notes = value
      else => fail line.mistake(expected)
    }
  }

  about
}

// Returns each clue by the position of its entry.
fn parse_clues(lines: [Line], grid: Grid, direction: Direction) -> Map<Size, Text> {
  positions = grid.positions()
  var clues = Map<Size, Text>()
  for line in lines {
    typed =
      parse_clue(line.text) else fail line.mistake("expected \"12. clue\" or \"12 ANSWER: clue\"")
    label = Label { number: typed.number, direction }
    at = positions.get(label) else fail line.mistake("the grid has no {label}")
    if clues.has(at) { fail line.mistake("{label} is listed twice") }

    // This catches a printed puzzle whose grid was edited while its clues kept their old numbers.
    answer = grid.entries[at].answer
    if typed.answer is some(named) and named.upper_ascii() != answer {
      fail line.mistake("{label} is {answer} in the grid, not {escape(named)}")
    }

    clues[at] = unescape(typed.clue)
  }

  clues
}

data TypedClue { number: Int, answer: Str?, clue: Str }

fn parse_clue(line: Str) -> TypedClue? {
  digit_count = line.skip(0, ascii_set("0123456789"))
  number = try line[..digit_count].to_int()
  rest = line[digit_count..]
  if rest.strip_prefix(".") is some(clue) {
    return TypedClue { number, answer: none, clue: clue.trim() }
  }

  (answer, clue) = rest.cut(':')
  TypedClue { number, answer: answer.trim(), clue: (try clue).trim() }
}

pub fn format(puzzle: Puzzle) -> Text {
  "{format_about(puzzle.about)}Grid:\n{grid_text.format(puzzle.grid)}{format_clues(puzzle)}"
}

// This is for reading, and `parse` doesn't take it.
pub fn format_with_boxes(puzzle: Puzzle) -> Text {
  format_about(puzzle.about) + drawing.draw(puzzle.grid) + format_clues(puzzle)
}

fn format_about(about: About) -> Text {
  var text = ""
  for (name, value) in [
    ("Title", about.title),
    ("Author", about.author),
    ("Copyright", about.copyright),
    ("Notes", about.notes),
  ] {
    if not value.is_empty() { text.add(format_line(name, value)) }
  }

  if text.is_empty() { "" } else { text + "\n" }
}

fn format_clues(puzzle: Puzzle) -> Text {
  var text = ""
  for direction in Direction.all {
    text.add("\n{direction.title}:\n")
    for at, entry in puzzle.grid.entries {
      if entry.label.direction == direction {
        text.add(format_line("{entry.label.number} {entry.answer}", puzzle.clues[at]))
      }
    }
  }

  text
}

fn format_line(name: Str, value: Str) -> Text { "{name}: {escape(value)}".trim_end() + "\n" }
