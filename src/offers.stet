// Chooses the text that earlier drafts offer for each place in a grid.
import ./attention { is_unwritten }
import ./flags { has_flag }
import ./grid { Grid }
import ./puzzle { Place, Puzzle }
import ./revision

pub data Draft { name: Text, puzzle: Puzzle }

// `original` is the draft's own text, and `text` is what revising the draft makes of it.
pub data Offer { draft_name: Text, original: Text, text: Text }

pub type Offers = Map<Place, Offer>

// The drafts go from oldest to newest.
pub fn choose(drafts: [Draft], grid: Grid) -> Offers {
  var chosen = Offers()
  for draft in drafts {
    for place, offer in of_draft(draft, grid) {
      if supersedes(offer, chosen.get(place)) { chosen[place] = offer }
    }
  }

  chosen
}

// The later draft wins, unless it has a flag where the earlier one has none.
fn supersedes(later: Offer, earlier: Offer?) -> Bool {
  rival = earlier else return true
  not has_flag(later.original) or has_flag(rival.original)
}

// Returns each written text that revising the draft to this grid would keep.
fn of_draft(draft: Draft, grid: Grid) -> Offers {
  before = draft.puzzle
  revised = revision.revise(before, grid)
  after = revised.puzzle

  var offers = Offers()
  add(edit offers, :title, draft.name, before.about.title, after.about.title)
  add(edit offers, :notes, draft.name, before.about.notes, after.about.notes)
  for from, successor in revised.successors {
    if successor is some(to) {
      add(edit offers, :clue(grid.entries[to]), draft.name, before.clues[from], after.clues[to])
    }
  }

  offers
}

fn add(edit offers: Offers, place: Place, draft_name: Str, original: Str, text: Str) {
  if not is_unwritten(original) { offers[place] = Offer { draft_name, original, text } }
}
