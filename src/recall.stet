// Decides which of a puzzle's texts give way to what its drafts offer.
import ./attention { is_unwritten }
import ./flags
import ./offers { Offer, Offers }
import ./puzzle { About, Place, Puzzle }

// A place that's in `taken` gets its offer whatever it holds.
pub fn apply(puzzle: Puzzle, offers: Offers, taken: Set<Place>) -> Puzzle {
  about = About {
    ..puzzle.about,
    title: recalled_text(:title, puzzle.about.title, offers, taken),
    notes: recalled_text(:notes, puzzle.about.notes, offers, taken),
  }

  clues = List.filled_by(puzzle.clues.size, at => {
    recalled_text(:clue(puzzle.grid.entries[at]), puzzle.clues[at], offers, taken)
  })

  Puzzle(about, puzzle.grid, clues)
}

fn recalled_text(place: Place, held: Str, offers: Offers, taken: Set<Place>) -> Text {
  offer = offers.get(place) else return held
  if taken.has(place) or accepts(place, held, offer) { offer.text } else { held }
}

// A puzzle needs every clue, but may be meant to have no title or notes.
fn accepts(place: Place, held: Str, offer: Offer) -> Bool {
  if is_unwritten(held) { return place is :clue(_) }
  flags.has_flag(held) and flags.are_resolved(held, offer.text, offer.original)
}
