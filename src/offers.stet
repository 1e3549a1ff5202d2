// Chooses the text that earlier drafts offer for each place in a grid.
import ./characters { is_blank }
import ./flags { has_flag }
import ./grid { Grid }
import ./puzzle { Place, Puzzle, has_text }
import ./renumbering { update_text }
import ./revision

pub data Draft { name: Text, puzzle: Puzzle }

// `original` is the draft's own text, and `text` is what revising the draft makes of it.
pub data Offer { draft_name: Text, original: Text, text: Text }

pub type Offers = Map<Place, Offer>

// The draft has this text in its title, in its notes, or as a clue for the very same answer.
spec fn was_written_for(draft: Puzzle, place: Place, text: Str) -> Bool {
  :clue(entry) = place else return has_text(draft, place, text)
  any at, each in draft.grid.entries { each.answer == entry.answer and draft.clues[at] == text }
}

// The drafts go from oldest to newest.
pub fn choose(drafts: [Draft], grid: Grid) -> Offers {
  // An offer is what revising the draft that it names would put in its place. Whatever the rule for
  // that, it was never written for a different answer.
  claim every place, offer in result {
    any draft in drafts {
      offer.draft_name == draft.name
        and has_text(revision.revise(draft.puzzle, grid).puzzle, place, offer.text)
        and offer.text == update_text(offer.original, revision.revise(draft.puzzle, grid).moves)
        and was_written_for(draft.puzzle, place, offer.original)
    }
  }

  var chosen = Offers()
  for draft in drafts {
    for place, offer in of_draft(draft, grid) {
      if supersedes(offer, chosen.get(place)) { chosen[place] = offer }
    }
  }

  chosen
}

// The later draft wins, unless it has a flag where the earlier one has none.
fn supersedes(later: Offer, earlier: Offer?) -> Bool {
  rival = earlier else return true
  not has_flag(later.original) or has_flag(rival.original)
}

// Returns each written text that revising the draft to this grid would keep.
fn of_draft(draft: Draft, grid: Grid) -> Offers {
  claim every place, offer in result {
    offer.draft_name == draft.name
      and has_text(revision.revise(draft.puzzle, grid).puzzle, place, offer.text)
      and offer.text == update_text(offer.original, revision.revise(draft.puzzle, grid).moves)
      and was_written_for(draft.puzzle, place, offer.original)
  }

  before = draft.puzzle
  revised = revision.revise(before, grid)
  after = revised.puzzle

  var offers = Offers()
  add(edit offers, :title, draft.name, before.about.title, after.about.title)
  add(edit offers, :notes, draft.name, before.about.notes, after.about.notes)
  for from, successor in revised.successors {
    if successor is some(to) {
      add(edit offers, :clue(grid.entries[to]), draft.name, before.clues[from], after.clues[to])
    }
  }

  offers
}

fn add(edit offers: Offers, place: Place, draft_name: Str, original: Str, text: Str) {
  if not is_blank(original) { offers[place] = Offer { draft_name, original, text } }
}
