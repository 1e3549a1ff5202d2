import ./grid { Grid }

// The text that goes with a puzzle, apart from its clues.
pub data About { title: Text = "", author: Text = "", copyright: Text = "", notes: Text = "" }

// Each clue is for the grid's entry at the same position. One that's still to be written is blank.
pub type Puzzle {
  pub readonly about: About,
  pub readonly grid: Grid,
  pub readonly clues: List<Text>,
}
  // No answer has two clues, and no clue is left over.
  claim @clues.size == @grid.entries.size

pub Puzzle is Equal

pub fn Puzzle.new(take about: About, take grid: Grid, take clues: List<Text>) -> Puzzle {
  proved require clues.size == grid.entries.size

  Puzzle { about, grid, clues }
}
