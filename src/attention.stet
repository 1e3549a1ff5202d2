// What stands between a puzzle and being finished.
import ./characters { is_blank }
import ./grid { Label }
import ./mentions { Mention, Piece }
import ./puzzle { Place, Puzzle }

pub type Fault = no_clue | flagged(Mention) | no_target(Label)

pub data Concern { place: Place, text: Text, faults: List<Fault> }

// Every answer has a clue, and nothing is wrong with a mention in a clue, the title or the notes.
pub spec fn is_finished(puzzle: Puzzle, positions: Map<Label, Size>) -> Bool {
  are_sound(mentions.parse(puzzle.about.title), positions)
    and are_sound(mentions.parse(puzzle.about.notes), positions)
    and every clue in puzzle.clues { is_ready(clue, positions) }
}

spec fn is_ready(clue: Str, positions: Map<Label, Size>) -> Bool {
  not is_blank(clue) and are_sound(mentions.parse(clue), positions)
}

pub fn concerns(puzzle: Puzzle) -> List<Concern> {
  claim result.is_empty() == is_finished(puzzle, puzzle.grid.positions())

  // A text is listed exactly when it needs attention.
  claim result.any(concern => concern.place is :title)
    != are_sound(mentions.parse(puzzle.about.title), puzzle.grid.positions())
  claim result.any(concern => concern.place is :notes)
    != are_sound(mentions.parse(puzzle.about.notes), puzzle.grid.positions())
  claim every at, entry in puzzle.grid.entries {
    result.any(concern => concern.place == :clue(entry))
      != is_ready(puzzle.clues[at], puzzle.grid.positions())
  }

  positions = puzzle.grid.positions()
  var found = List<Concern>()
  for (place, text) in [(Place.title, puzzle.about.title), (Place.notes, puzzle.about.notes)] {
    faults = mention_faults(text, positions)
    if not faults.is_empty() { found.push(Concern { place, text, faults }) }
  }

  for at, text in puzzle.clues {
    invariant every i, entry in puzzle.grid.entries {
      found.any(concern => concern.place == :clue(entry))
        == (i < at and not is_ready(puzzle.clues[i], positions))
    }

    faults: List<Fault> = if is_blank(text) { [:no_clue] } else { mention_faults(text, positions) }

    if not faults.is_empty() {
      found.push(Concern { place: :clue(puzzle.grid.entries[at]), text, faults })
    }
  }

  found
}

// No number is flagged, and each certain one names an answer.
spec fn is_sound(mention: Mention, positions: Map<Label, Size>) -> Bool {
  every member in mention.members {
    member.standing is not :flagged
      and if member.standing is :certain and mention.direction is some(direction) {
        positions.has(Label { number: member.number, direction })
      }
  }
}

spec fn are_sound(pieces: [Piece], positions: Map<Label, Size>) -> Bool {
  every piece in pieces {
    if piece is :mention(mention) { is_sound(mention, positions) }
  }
}

fn mention_faults(text: Str, positions: Map<Label, Size>) -> List<Fault> {
  claim result.is_empty() == are_sound(mentions.parse(text), positions)

  var faults = List<Fault>()
  for piece in mentions.parse(text) {
    if piece is :mention(mention) { faults.append(faults_of(mention, positions)) }
  }

  faults
}

fn faults_of(mention: Mention, positions: Map<Label, Size>) -> List<Fault> {
  claim result.is_empty() == is_sound(mention, positions)

  var faults = List<Fault>()
  if mention.members.any(member => member.standing is :flagged) { faults.push(:flagged(mention)) }

  direction = mention.direction else return faults
  for member in mention.members {
    label = Label { number: member.number, direction }
    if member.standing is :certain and not positions.has(label) { faults.push(:no_target(label)) }
  }

  faults
}
