import ./grid { Entry, Grid }

// The text that goes with a puzzle, apart from its clues.
pub data About { title: Text = "", author: Text = "", copyright: Text = "", notes: Text = "" }

// Each clue is for the grid's entry at the same position. One that's still to be written is blank.
pub type Puzzle {
  pub readonly about: About,
  pub readonly grid: Grid,
  pub readonly clues: List<Text>,
}
  // No answer has two clues, and no clue is left over.
  claim @clues.size == @grid.entries.size

pub Puzzle is Equal

pub fn Puzzle.new(take about: About, take grid: Grid, take clues: List<Text>) -> Puzzle {
  proved require clues.size == grid.entries.size

  Puzzle { about, grid, clues }
}

// Where a text that may have mentions comes from.
pub type Place = title | notes | clue(Entry)

pub spec fn has_text(puzzle: Puzzle, place: Place, text: Str) -> Bool {
  match place {
    :title => puzzle.about.title == text
    :notes => puzzle.about.notes == text
    :clue(entry) => any at, each in puzzle.grid.entries {
      each == entry and puzzle.clues[at] == text
    }
  }
}

// Returns every place with its text, in the order that reports list them.
pub fn Puzzle.texts(self) -> List<(Place, Text)> {
  claim result.size == 2 + @clues.size
  claim result[0] == (Place.title, @about.title) and result[1] == (Place.notes, @about.notes)
  claim every at in 2..result.size {
    result[at] == (Place.clue(@grid.entries[at - 2]), @clues[at - 2])
  }

  about: List<(Place, Text)> = [(:title, @about.title), (:notes, @about.notes)]
  about + List.filled_by(@clues.size, at => (Place.clue(@grid.entries[at]), @clues[at]))
}

// Takes "title", "notes", or a label such as 12A, 12-Across or "12 down".
pub fn Puzzle.place_named(self, typed: Str) -> Place? {
  name = typed.lower_ascii().replace("-", "").replace(" ", "")
  if name == "title" { return :title }
  if name == "notes" { return :notes }

  :clue(try @grid.entries.first_where(entry => {
    direction = entry.label.direction.name
    name == "{entry.label.number}{direction}" or name == "{entry.label.number}{direction[..1]}"
  }))
}

// Returns the text that was there before.
pub fn Puzzle.rewrite(edit self, place: Place, take text: Text) -> Text {
  // No other answer's clue changes.
  claim @grid == old @grid
  claim every at, entry in @grid.entries {
    @clues[at] == if place == :clue(entry) { old text } else { (old @clues)[at] }
  }

  claim @about == match place {
    :title => About { ..old @about, title: old text }
    :notes => About { ..old @about, notes: old text }
    :clue(_) => old @about
  }

  // What's overwritten is handed back, so that it can be shown.
  claim match place {
    :title => result == (old @about).title
    :notes => result == (old @about).notes
    :clue(entry) => every at, each in @grid.entries {
      if each == entry { result == (old @clues)[at] }
    }
  }

  match place {
    :title => replace(edit @about.title, text)
    :notes => replace(edit @about.notes, text)
    :clue(entry) => {
      at = @grid.entries.find(entry) else panic("the place is from another puzzle")
      replace(edit @clues[at], text)
    }
  }
}
