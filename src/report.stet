// The lists that the commands print for the columnist.
import ./attention { Concern, Fault }
import ./characters { is_blank }
import ./escapes { escape }
import ./flags
import ./lengths
import ./offers { Offer, Offers }
import ./puzzle { Place, Puzzle }
import ./renumbering
import ./revision { Revision }

// The line that shows an old clue under its old label and answer. Its mentions are updated too, so
// that it can be pasted back in.
pub fn set_aside_line(before: Puzzle, revision: Revision, from: Int) -> Text {
  claim shows(result, renumbering.update_text(before.clues[from], revision.moves))
  claim result.contains(before.grid.entries[from].answer)

  clue = renumbering.update_text(before.clues[from], revision.moves)
  line(:clue(before.grid.entries[from]), clue)
}

// The clue was written, and the revised puzzle has no place for it.
pub spec fn is_set_aside(before: Puzzle, revision: Revision, from: Int) -> Bool {
  0 <= from < before.clues.size
    and from < revision.successors.size
    and revision.successors[from] is none
    and not is_blank(before.clues[from])
}

// Says what became of the old puzzle's clues.
pub fn of_revision(before: Puzzle, revision: Revision) -> Text {
  claim every from in 0..before.clues.size {
    if is_set_aside(before, revision, from) {
      result.contains(set_aside_line(before, revision, from))
    }
  }

  written = before.clues.count(clue => not is_blank(clue))
  kept = revision.puzzle.clues.count(clue => not is_blank(clue))
  "Kept {kept} of {written.with_noun("clue", "clues")}.\n\n"
    + section("Mentions changed", changed_texts(before, revision))
    + section("Set aside, from these places in the old grid", clues_set_aside(before, revision))
}

fn changed_texts(before: Puzzle, revision: Revision) -> Text {
  after = revision.puzzle
  var text = ""
  if after.about.title != before.about.title { text.add(line(:title, after.about.title)) }
  if after.about.notes != before.about.notes { text.add(line(:notes, after.about.notes)) }
  for from, successor in revision.successors {
    if successor is some(to) and after.clues[to] != before.clues[from] {
      text.add(line(:clue(after.grid.entries[to]), after.clues[to]))
    }
  }

  text
}

fn clues_set_aside(before: Puzzle, revision: Revision) -> Text {
  claim every from in 0..before.clues.size {
    if is_set_aside(before, revision, from) {
      result.contains(set_aside_line(before, revision, from))
    }
  }

  answers = Set.of(revision.puzzle.grid.entries.map(entry => entry.answer))
  var text = ""
  for from, clue in before.clues {
    invariant every done in 0..from {
      if is_set_aside(before, revision, done) {
        text.contains(set_aside_line(before, revision, done))
      }
    }

    if revision.successors[from] is not none or is_blank(clue) { continue }

    entry = before.grid.entries[from]
    reason = if answers.has(entry.answer) {
      "is repeated, so its match is unclear"
    } else {
      "is no longer in the grid"
    }

    text.add(set_aside_line(before, revision, from))
    text.add("    this answer {reason}\n")
  }

  text
}

fn section(heading: Str, lines: Str) -> Text {
  if lines.is_empty() { "" } else { "{heading}:\n{lines}\n" }
}

pub fn of_rewrite(place: Place, replaced: Str) -> Text {
  if is_blank(replaced) { "" } else { section("Replaced", line(place, replaced)) }
}

// The output has a line for each written text that's no longer in its place.
pub spec fn shows_replaced(output: Str, before: [(Place, Text)], after: [(Place, Text)]) -> Bool {
  every at, (place, was) in before {
    if at < after.size and after[at].1 != was and not is_blank(was) {
      output.contains(line(place, was))
    }
  }
}

// Says what a recall changed, and which offers it passed over for texts that are still flagged.
pub fn of_recall(before: Puzzle, after: Puzzle, offers: Offers) -> Text {
  claim shows_replaced(result, before.texts(), after.texts())

  texts = after.texts()
  var recalled = "", replaced = "", unused = ""
  for at, (place, was) in before.texts() {
    invariant shows_replaced(replaced, before.texts()[..at], texts)

    (_, text) = texts[at]
    if text != was and not is_blank(was) { replaced.add(line(place, was)) }

    offer = offers.get(place) else continue
    if text != was {
      recalled.add(offer_lines(place, offer))
    } else if offer.text != text and flags.has_flag(text) {
      unused.add(offer_lines(place, offer))
    }
  }

  opening = if recalled.is_empty() {
    "Nothing to recall.\n\n"
  } else {
    section("Recalled", recalled)
  }

  opening + section("Replaced", replaced) + section("Not used", unused)
}

fn offer_lines(place: Place, offer: Offer) -> Text {
  line(place, offer.text) + "    from {offer.draft_name}\n"
}

// Says how many clues were given a length, and which have one that doesn't fit their answer.
pub fn of_lengths(before: Puzzle, after: Puzzle) -> Text {
  var added = 0, wrong = ""
  for at, entry in after.grid.entries {
    clue = after.clues[at]
    if clue != before.clues[at] {
      added += 1
    } else if lengths.has_wrong_length(clue, entry.answer) {
      wrong.add(line(:clue(entry), clue))
      wrong.add("    the answer's length is {entry.answer.size}\n")
    }
  }

  "Lengths added: {added}.\n\n" + section("Check these lengths", wrong)
}

pub fn of_concerns(concerns: [Concern]) -> Text {
  claim result.starts_with("Finished") == concerns.is_empty()
  claim every concern in concerns { result.contains(line(concern.place, concern.text)) }

  if concerns.is_empty() {
    return "Finished: every answer has a clue, and no mention is flagged.\n"
  }

  var text = "Needs attention:\n"
  for at, concern in concerns {
    invariant every done in concerns[..at] { text.contains(line(done.place, done.text)) }

    text.add(line(concern.place, concern.text))
    for fault in concern.faults { text.add("    {describe(fault)}\n") }
  }

  text
}

// The line has all of the text, apart from any spaces at its end.
spec fn shows(printed: Str, text: Str) -> Bool { printed.contains(escape(text).trim_end()) }

fn line(place: Place, text: Str) -> Text {
  claim shows(result, text)
  claim if place is :clue(entry) { result.contains(entry.answer) }

  name = match place {
    :title => "Title"
    :notes => "Notes"
    :clue(entry) => "{entry.label} {entry.answer}"
  }

  escaped = escape(text)
  shown = escaped.trim_end()
  if shown.is_empty() { "  {name}:\n" } else { "  {name}: {shown}\n" }
}

fn describe(fault: Fault) -> Text {
  match fault {
    :no_clue => "needs a clue"
    :flagged(mention) => "{escape(mention.format())} is flagged, so check what it should point to"
    :no_target(label) => "the grid has no {label}"
  }
}
