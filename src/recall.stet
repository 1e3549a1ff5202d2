// Decides which of a puzzle's texts give way to what its drafts offer.
import ./characters { is_blank }
import ./flags
import ./offers { Offer, Offers }
import ./puzzle { About, Place, Puzzle }

// A text can only become its place's offer. Unless it's taken, that fills a blank clue or turns
// flags into numbers.
spec fn may_become(place: Place, was: Str, now: Str, offers: Offers, taken: Set<Place>) -> Bool {
  now == was
    or (offers.get(place) is some(offer)
      and now == offer.text
      and (taken.has(place)
        or if is_blank(was) { place is :clue(_) } else { flags.only_flags_changed(was, now) }))
}

// A place that's in `taken` gets its offer whatever it holds.
pub fn apply(puzzle: Puzzle, offers: Offers, taken: Set<Place>) -> Puzzle {
  claim result.grid == puzzle.grid
  claim result.about.author == puzzle.about.author
    and result.about.copyright == puzzle.about.copyright
  claim may_become(:title, puzzle.about.title, result.about.title, offers, taken)
  claim may_become(:notes, puzzle.about.notes, result.about.notes, offers, taken)
  claim every at, entry in puzzle.grid.entries {
    may_become(:clue(entry), puzzle.clues[at], result.clues[at], offers, taken)
  }

  // A clue that's blank or taken does get its offer.
  claim every at, entry in puzzle.grid.entries {
    if offers.get(:clue(entry)) is some(offer)
        and (is_blank(puzzle.clues[at]) or taken.has(:clue(entry))) {
      result.clues[at] == offer.text
    }
  }

  about = About {
    ..puzzle.about,
    title: recalled_text(:title, puzzle.about.title, offers, taken),
    notes: recalled_text(:notes, puzzle.about.notes, offers, taken),
  }

  clues = List.filled_by(puzzle.clues.size, at => {
    recalled_text(:clue(puzzle.grid.entries[at]), puzzle.clues[at], offers, taken)
  })

  Puzzle(about, puzzle.grid, clues)
}

// The offers depend only on the drafts and the grid, so a second run has the same ones.
pub proof fn changes_nothing_twice(puzzle: Puzzle, offers: Offers, taken: Set<Place>) {
  claim apply(apply(puzzle, offers, taken), offers, taken) == apply(puzzle, offers, taken)
}

fn recalled_text(place: Place, held: Str, offers: Offers, taken: Set<Place>) -> Text {
  offer = offers.get(place) else return held
  if taken.has(place) or accepts(place, held, offer) { offer.text } else { held }
}

// A puzzle needs every clue, but may be meant to have no title or notes.
fn accepts(place: Place, held: Str, offer: Offer) -> Bool {
  if is_blank(held) { return place is :clue(_) }
  flags.has_flag(held) and flags.are_resolved(held, offer.text, offer.original)
}
