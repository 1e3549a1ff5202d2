// The lists that the commands print for the columnist.
import ./attention { Concern, Fault, is_unwritten }
import ./escapes { escape }
import ./puzzle { Place, Puzzle }
import ./renumbering
import ./revision { Revision }

// Says what became of the old puzzle's clues.
pub fn of_revision(before: Puzzle, revision: Revision) -> Text {
  written = before.clues.count(clue => not is_unwritten(clue))
  kept = revision.puzzle.clues.count(clue => not is_unwritten(clue))
  "Kept {kept} of {written.with_noun("clue", "clues")}.\n\n"
    + section("Mentions changed", changed_texts(before, revision))
    + section("Set aside, from these places in the old grid", clues_set_aside(before, revision))
}

fn changed_texts(before: Puzzle, revision: Revision) -> Text {
  after = revision.puzzle
  var text = ""
  if after.about.title != before.about.title { text.add(line(:title, after.about.title)) }
  if after.about.notes != before.about.notes { text.add(line(:notes, after.about.notes)) }
  for from, successor in revision.successors {
    if successor is some(to) and after.clues[to] != before.clues[from] {
      text.add(line(:clue(after.grid.entries[to]), after.clues[to]))
    }
  }

  text
}

// These have their mentions updated too, so that they can be pasted back in.
fn clues_set_aside(before: Puzzle, revision: Revision) -> Text {
  answers = Set.of(revision.puzzle.grid.entries.map(entry => entry.answer))
  var text = ""
  for from, clue in before.clues {
    if revision.successors[from] is not none or is_unwritten(clue) { continue }

    entry = before.grid.entries[from]
    reason = if answers.has(entry.answer) {
      "is repeated, so its match is unclear"
    } else {
      "is no longer in the grid"
    }

    text.add(line(:clue(entry), renumbering.update_text(clue, revision.moves)))
    text.add("    this answer {reason}\n")
  }

  text
}

fn section(heading: Str, lines: Str) -> Text {
  if lines.is_empty() { "" } else { "{heading}:\n{lines}\n" }
}

pub fn of_rewrite(place: Place, replaced: Str) -> Text {
  if is_unwritten(replaced) { "" } else { section("Replaced", line(place, replaced)) }
}

pub fn of_concerns(concerns: [Concern]) -> Text {
  if concerns.is_empty() {
    return "Finished: every answer has a clue, and no mention is flagged.\n"
  }

  var text = "Needs attention:\n"
  for concern in concerns {
    text.add(line(concern.place, concern.text))
    for fault in concern.faults { text.add("    {describe(fault)}\n") }
  }

  text
}

fn line(place: Place, text: Str) -> Text {
  name = match place {
    :title => "Title"
    :notes => "Notes"
    :clue(entry) => "{entry.label} {entry.answer}"
  }

  "  {name}: {escape(text)}".trim_end() + "\n"
}

fn describe(fault: Fault) -> Text {
  match fault {
    :no_clue => "needs a clue"
    :flagged(mention) => "{escape(mention.format())} is flagged, so check what it should point to"
    :no_target(label) => "the grid has no {label}"
  }
}
