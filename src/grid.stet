// A grid of squares, and the numbered answers that it implies.

// A .puz file has one byte for the width and one for the height.
pub const max_side = 255

pub type Side = Int where 1 <= it <= max_side

// What a white square holds: one letter, or several in a rebus. Digits and symbols count as
// letters. A file marks its black squares with a full stop, so a white one can't start with that.
pub type Letters = Text where not it.is_empty(), not it.starts_with("."), it.bytes.all(is_letter)

// The punctuation that's left out separates squares, in a file's rebus table or in a typed grid.
fn is_letter(byte: u8) -> Bool {
  byte is '!'..='~' and byte is not 'a'..='z' | ':' | ';' | '(' | ')' | '[' | ']'
}

// Small letters become capitals, so that case never makes two answers differ.
pub fn letters_of(typed: [u8]) -> Letters? { Letters.of((try typed.utf8()).upper_ascii()) }

pub type Square = black | white(letters: Letters, is_circled: Bool)

// A file names a rebus once and may put it in every square, so a small one could spell out
// gigabytes. This leaves room for 15 letters in each square of the largest grid.
pub const max_letters = 1_000_000

pub data TooManyLetters {}

pub TooManyLetters is Shown {
  fn text(self) -> Text {
    "a grid holds at most {max_letters.with_commas()} letters in all"
  }
}

pub spec fn letter_count(squares: [Square]) -> Int {
  squares.sum(square => if square is :white(letters, _) { letters.size } else { 0 })
}

pub table Direction | title: Str {
  across            | "Across"
  down              | "Down"
}

pub fn Direction.opposite(self) -> Direction {
  match self {
    :across => :down
    :down => :across
  }
}

// What a solver calls an answer, such as 12 Across.
pub data Label { number: Int, direction: Direction }

pub Label is Shown {
  fn text(self) -> Text { "{@number} {@direction.title}" }
}

// One answer, and where it starts. Rows and columns count from 0.
pub data Entry { label: Label, row: Int, column: Int, answer: Text }

pub type Grid {
  pub readonly width: Side,
  pub readonly height: Side,
  pub readonly squares: List<Square>,  // These go row by row.
  pub readonly entries: List<Entry>,   // These go by number, Across first, as a file's clues do.
}
  claim are_distinct(@entries)
  claim letter_count(@squares) <= max_letters

pub spec fn start_alike(a: Entry, b: Entry) -> Bool {
  a.row == b.row and a.column == b.column and a.label.direction == b.label.direction
}

// No two answers have the same label, or run the same way from the same square.
spec fn are_distinct(entries: [Entry]) -> Bool {
  every i, a in entries {
    every j, b in entries {
      if i != j { a.label != b.label and not start_alike(a, b) }
    }
  }
}

// Beyond the edge, every square counts as black.
spec fn square_at(grid: Grid, row: Int, column: Int) -> Square {
  if not (0 <= row < grid.height and 0 <= column < grid.width) { return :black }
  grid.squares.get(row * grid.width + column) else :black
}

// The square that's some steps along from this one.
spec fn square_along(
  grid: Grid,
  row: Int,
  column: Int,
  direction: Direction,
  steps: Int,
) -> Square {
  match direction {
    :across => square_at(grid, row, column + steps)
    :down => square_at(grid, row + steps, column)
  }
}

spec fn starts_answer(grid: Grid, row: Int, column: Int, direction: Direction) -> Bool {
  square_along(grid, row, column, direction, -1) is :black
    and square_along(grid, row, column, direction, 0) is not :black
    and square_along(grid, row, column, direction, 1) is not :black
}

// The letters from some steps along, up to the next black square.
spec fn spelled(grid: Grid, row: Int, column: Int, direction: Direction, steps: Int) -> [u8] {
  decreases max_side - steps

  if steps >= max_side { return [] }
  :white(letters, _) = square_along(grid, row, column, direction, steps) else return []
  letters.bytes + spelled(grid, row, column, direction, steps + 1)
}

spec fn is_answer(grid: Grid, entry: Entry) -> Bool {
  starts_answer(grid, entry.row, entry.column, entry.label.direction)
    and entry.answer.bytes == spelled(grid, entry.row, entry.column, entry.label.direction, 0)
}

spec fn lists_start(entries: [Entry], row: Int, column: Int, direction: Direction) -> Bool {
  any entry in entries {
    entry.row == row and entry.column == column and entry.label.direction == direction
  }
}

// Two answers from one square share its number, Across first. A later square has the next number.
spec fn comes_next(a: Entry, b: Entry) -> Bool {
  if a.row == b.row and a.column == b.column {
    b.label.number == a.label.number and a.label.direction is :across and b.label.direction is :down
  } else {
    b.label.number == a.label.number + 1 and (a.row, a.column) < (b.row, b.column)
  }
}

spec fn are_numbered(entries: [Entry]) -> Bool {
  (entries.size == 0 or entries[0].label.number == 1)
    and every at in 1..entries.size { comes_next(entries[at - 1], entries[at]) }
}

// The entries are all of the grid's answers and nothing else, numbered in reading order.
spec fn are_answers(grid: Grid, entries: [Entry]) -> Bool {
  are_numbered(entries)
    and (every entry in entries { is_answer(grid, entry) })
    and every row in 0..grid.height {
      every column in 0..grid.width {
        every direction: Direction {
          if starts_answer(grid, row, column, direction) {
            lists_start(entries, row, column, direction)
          }
        }
      }
    }
}

pub fn Grid.new(width: Side, height: Side, take squares: List<Square>) -> Grid {
  require squares.size == width * height
  claim fails == (letter_count(old squares) > max_letters)
  claim if succeeds {
    result.width == width and result.height == height and result.squares == old squares
  }

  claim if succeeds { are_answers(result, result.entries) }

  letters_in_all =
    squares.sum(square => if square is :white(letters, _) { letters.size } else { 0 })
  if letters_in_all > max_letters { fail TooManyLetters {} }

  var grid = Grid { width, height, squares, entries: [] }
  grid.entries = grid.numbered_entries()
  grid
}

pub fn Grid.row(self, row: Int) -> [Square] { @squares[row * @width..(row + 1) * @width] }

// Returns the position of each label's answer in `entries`.
pub fn Grid.positions(self) -> Map<Label, Size> {
  claim every label, at in result { at < @entries.size and @entries[at].label == label }
  claim every entry in @entries { result.has(entry.label) }

  var positions = Map<Label, Size>()
  for at, entry in @entries { positions[entry.label] = at }
  positions
}

// Each square that starts an answer takes the next number, in reading order.
fn Grid.numbered_entries(self) -> List<Entry> {
  claim are_distinct(result)
  claim are_answers(self, result)

  var entries = List<Entry>(), number = 1
  for row in 0..@height {
    // The answers so far stay distinct, since each new one has a later square and a higher number.
    invariant are_distinct(entries)
    invariant are_numbered(entries)
    invariant every entry in entries { is_answer(self, entry) }

    for column in 0..@width {
      invariant every entry in entries {
        entry.label.number < number and (entry.row, entry.column) < (row, column)
      }

      invariant every c in 0..column {
        every direction: Direction {
          if starts_answer(self, row, c, direction) { lists_start(entries, row, c, direction) }
        }
      }

      invariant number
        == if entries.is_empty() { 1 } else { entries[entries.size - 1].label.number + 1 }

      starting = Direction.all.filter_map(direction => {
        answer = try @answer_from(row, column, direction)
        Entry { label: Label { number, direction }, row, column, answer }
      })

      if not starting.is_empty() { number += 1 }
      entries.append(starting)
    }
  }

  entries
}

// Returns the answer that starts at this square. It takes two white squares to make one.
fn Grid.answer_from(self, row: Int, column: Int, direction: Direction) -> Text? {
  claim (result is not none) == starts_answer(self, row, column, direction)
  claim if result is some(answer) { answer.bytes == spelled(self, row, column, direction, 0) }

  (down, right) = match direction {
    :across => (0, 1)
    :down => (1, 0)
  }

  if @letters_at(row - down, column - right) is not none { return none }

  var answer = "", length = 0
  while @letters_at(row + down * length, column + right * length) is some(letters) {
    invariant 0 <= length <= max_side
    invariant every step in 0..length {
      square_along(self, row, column, direction, step) is not :black
    }

    invariant answer.bytes + spelled(self, row, column, direction, length)
      == spelled(self, row, column, direction, 0)

    answer.add(letters)
    length += 1
  }

  if length >= 2 { answer } else { none }
}

// Returns none for a black square, and beyond the edge.
fn Grid.letters_at(self, row: Int, column: Int) -> Str? {
  if not (0 <= row < @height and 0 <= column < @width) { return none }
  match @squares[row * @width + column] {
    :black => none
    :white(letters, _) => letters
  }
}
