// What the parts of a .puz file mean as a puzzle.
//
// The section GEXT has a byte of flags for each square, one of which is its circle. GRBS has a byte
// for each square too, which is 0 or else one more than a key in RTBL, a table such as " 0:HEART;".
import ./grid { Grid, Square, TooManyLetters, letter_count, letters_of, max_letters }
import ./puz_file { File, Section }
import ./puzzle { About, Puzzle }

const flags_name: [u8; 4] = ['G', 'E', 'X', 'T']
const rebus_keys_name: [u8; 4] = ['G', 'R', 'B', 'S']
const rebus_table_name: [u8; 4] = ['R', 'T', 'B', 'L']
const circle_flag: u8 = 0x80

pub type Problem =
  | wrong_clue_count(clues: Int, answers: Int)
  | bad_square(row: Int, column: Int)
  | wrong_section_size
  | bad_rebus_table
  | unplaced_rebuses
  | misnamed_circles
  | too_many_rebuses

pub Problem is Shown {
  fn text(self) -> Text {
    match self {
      :wrong_clue_count(clues, answers) => "it has {clues.with_noun("clue", "clues")} for {answers.with_noun("answer", "answers")}, so there's no telling which goes with which"
      :bad_square(row, column) =>
        "the square r{row + 1}c{column + 1} holds a character that isn't supported"
      :wrong_section_size => "its circles or its rebus squares don't fit the grid"
      :bad_rebus_table => "its table of rebus squares is damaged"
      :unplaced_rebuses =>
        "it lists rebuses, but the section that says where they go is missing or damaged"
      :misnamed_circles => "the name of the section that holds its circles is damaged"
      :too_many_rebuses => "a .puz file holds at most 255 different rebuses"
    }
  }
}

pub spec fn has_texts_of(file: File, puzzle: Puzzle) -> Bool {
  file.clues == puzzle.clues
    and file.title == puzzle.about.title
    and file.author == puzzle.about.author
    and file.copyright == puzzle.about.copyright
    and file.notes == puzzle.about.notes
}

pub fn to_puzzle(file: File) -> Puzzle {
  // A file's clues are never padded, dropped or reordered to make them fit.
  claim if succeeds { has_texts_of(file, result) }

  grid = Grid(file.width, file.height, read_squares(file))
  if file.clues.size != grid.entries.size {
    fail Problem.wrong_clue_count(file.clues.size, grid.entries.size)
  }

  about = About {
    title: file.title,
    author: file.author,
    copyright: file.copyright,
    notes: file.notes,
  }

  Puzzle(about, grid, file.clues)
}

fn read_squares(file: File) -> List<Square> {
  // `Grid.new` would refuse more, but only after they had all been spelled out.
  claim if succeeds { letter_count(result) <= max_letters }

  flags = byte_for_each_square(file, flags_name)
  keys = byte_for_each_square(file, rebus_keys_name)
  rebuses = read_rebus_table(file)

  // No checksum covers a section's name, and a damaged one would pass for an unknown section.
  if not rebuses.is_empty() and not has_section(file, rebus_keys_name) {
    fail Problem.unplaced_rebuses
  }

  if has_misnamed_circles(file) { fail Problem.misnamed_circles }

  var squares = List<Square>(), spelled = 0
  for at, byte in file.solution {
    invariant spelled == letter_count(squares) and spelled <= max_letters

    if byte == '.' {
      squares.push(:black)
      continue
    }

    typed: List<u8> = if keys[at] == 0 {
      [byte]
    } else {
      rebuses.get(keys[at] - 1) else fail Problem.bad_rebus_table
    }

    letters = letters_of(typed) else fail Problem.bad_square(at / file.width, at % file.width)
    spelled += letters.size
    if spelled > max_letters { fail TooManyLetters {} }
    squares.push(:white(letters, is_circled: (flags[at] & circle_flag) != 0))
  }

  squares
}

fn has_section(file: File, name: [u8; 4]) -> Bool {
  file.sections.any(section => section.name == name)
}

// The flags are missing, and a section of their size has three of the four bytes of their name.
fn has_misnamed_circles(file: File) -> Bool {
  not has_section(file, flags_name) and file.sections.any(section => {
    section.body.size == file.solution.size
      and [0, 1, 2, 3].count(at => section.name[at] == flags_name[at]) == 3
  })
}

// A section that's left out stands for all zeros.
fn byte_for_each_square(file: File, name: [u8; 4]) -> List<u8> {
  section = file.sections.first_where(each => each.name == name)
    else return List.filled(file.solution.size, 0)

  if section.body.size != file.solution.size { fail Problem.wrong_section_size }
  section.body
}

fn read_rebus_table(file: File) -> Map<Int, List<u8>> {
  var rebuses = Map<Int, List<u8>>()
  section = file.sections.first_where(each => each.name == rebus_table_name) else return rebuses
  for item in section.body.split(';') {
    if item.trim().is_empty() { continue }
    (digits, some(letters)) = item.cut(':') else fail Problem.bad_rebus_table
    key = digits.trim().to_int() else fail Problem.bad_rebus_table
    if rebuses.has(key) { fail Problem.bad_rebus_table }
    rebuses[key] = letters
  }

  rebuses
}

// Returns a file that nobody has begun to solve.
pub fn from_puzzle(puzzle: Puzzle) -> File {
  claim if succeeds { has_texts_of(result, puzzle) }

  squares = puzzle.grid.squares
  File {
    width: puzzle.grid.width,
    height: puzzle.grid.height,
    solution: squares.map(square => if square is :white(letters, _) { letters[0] } else { '.' }),
    progress: squares.map(square => if square is :black { u8('.') } else { '-' }),
    title: puzzle.about.title,
    author: puzzle.about.author,
    copyright: puzzle.about.copyright,
    clues: puzzle.clues,
    notes: puzzle.about.notes,
    sections: rebus_sections(squares) + circle_sections(squares),
  }
}

fn rebus_sections(squares: [Square]) -> List<Section> {
  var keys = List.filled(squares.size, u8(0)), rebuses = Map<Text, Size>()
  for at, square in squares {
    if square is :white(letters, _) and letters.size > 1 {
      next_key = rebuses.size
      key = rebuses.get_or_insert(letters, next_key)
      keys[at] = u8.of(key + 1) else fail Problem.too_many_rebuses
    }
  }

  if rebuses.is_empty() { return [] }

  listed = rebuses.map((letters, key) => "{"{key}".pad_start(2)}:{letters};").join("")
  [
    Section { name: rebus_keys_name, body: keys },
    Section { name: rebus_table_name, body: listed.bytes },
  ]
}

fn circle_sections(squares: [Square]) -> List<Section> {
  flags = squares.map(square => if square is :white(_, true) { circle_flag } else { 0 })
  if flags.has(circle_flag) { [Section { name: flags_name, body: flags }] } else { [] }
}
