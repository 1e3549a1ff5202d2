// Grids and puzzles for the tests of several modules.
import unicode
import ./grid { Grid, Square }
import ./grid_text
import ./offers { Draft }
import ./puzzle { About, Puzzle }

// Takes the rows with spaces between them, as in "CAT A#O BOW".
pub fn grid_of(rows: Str) -> Grid { grid_text.parse(grid_text.lines_of(rows.replace(" ", "\n"))) }

pub fn puzzle_of(rows: Str, clues: List<Text>, about: About = About {}) -> Puzzle {
  grid = grid_of(rows)
  if clues.size != grid.entries.size { panic("each answer needs one clue") }
  Puzzle(about, grid, clues)
}

// Names the drafts d0, d1 and so on.
pub fn drafts_of(puzzles: [Puzzle]) -> List<Draft> {
  List.filled_by(puzzles.size, at => Draft { name: "d{at}", puzzle: puzzles[at] })
}

// With so few kinds of square, generated grids often repeat an answer.
pub type Tile = black | a | b | circled | rebus | hash

pub fn Tile.square(self) -> Square {
  match self {
    :black => :black
    :a => :white("A", false)
    :b => :white("B", false)
    :circled => :white("A", true)
    :rebus => :white("AB", false)
    :hash => :white("#", false)
  }
}

pub type SmallSide = Int where 1 <= it <= 5

pub data Sketch { width: SmallSide, height: SmallSide, tiles: [Tile; 25] }

pub fn Sketch.grid(self) -> Grid {
  Grid(@width, @height, @tiles[..@width * @height].map(tile => tile.square()))
}

// Puts a tile on a square, whose position wraps around to stay inside the sketch.
pub type TileChange = (u8, Tile)

pub fn Sketch.changed(self, changes: [TileChange]) -> Sketch {
  var sketch = copy self
  for (square, tile) in changes { sketch.tiles[Int(square) % (@width * @height)] = tile }
  sketch
}

// Gives each answer a clue that says where it was, such as "was across 3".
pub fn clued(grid: Grid) -> Puzzle {
  Puzzle(
    About {},
    grid,
    grid.entries.map(entry => "was {entry.label.direction.name} {entry.label.number}"),
  )
}

// Generated clues are made of these, so that they often hold mentions and near misses. None has a
// digit above 3, so a test can put a number such as 47 among them and find it again by searching
// the text, with no fear that the tokens have spelled it too.
pub table Token | text: Str {
  one           | "1"
  two           | "2"
  three         | "3"
  flag          | "[2?]"
  across        | " Across"
  down          | "-Down"
  small_across  | " across"
  small_down    | " down"
  initial       | "D"
  dash          | "-"
  comma         | ", "
  conjunction   | " and "
  range         | " to "
  see           | "See "
  space         | " "
  word          | "é"
  bracket       | "["
  stop          | "."
}

expect Token.all.all(token => not token.text.bytes.any(byte => byte is '4'..='9'))

pub fn clue_of(tokens: [Token]) -> Text { tokens.map(token => token.text).join("") }

// Returns every character that has a Unicode property.
pub fn chars_with(property: Str) -> List<Char> {
  var chars = List<Char>()
  for range in (unicode.property_ranges(property) else panic("Unicode has it")).chunks(2) {
    for code in range[0]..=range[1] {
      chars.push(Char.of(u32(code)) else panic("it isn't a surrogate"))
    }
  }

  chars
}
