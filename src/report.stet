// The lists that the commands print for the columnist.
import ./attention { Concern, Fault, Place }
import ./escapes { escape }

pub fn of_concerns(concerns: [Concern]) -> Text {
  if concerns.is_empty() {
    return "Finished: every answer has a clue, and no mention is flagged.\n"
  }

  var text = "Needs attention:\n"
  for concern in concerns {
    text.add(line(concern.place, concern.text))
    for fault in concern.faults { text.add("    {describe(fault)}\n") }
  }

  text
}

fn line(place: Place, text: Str) -> Text {
  name = match place {
    :title => "Title"
    :notes => "Notes"
    :clue(entry) => "{entry.label} {entry.answer}"
  }

  "  {name}: {escape(text)}".trim_end() + "\n"
}

fn describe(fault: Fault) -> Text {
  match fault {
    :no_clue => "needs a clue"
    :flagged(mention) => "{escape(mention.format())} is flagged, so check what it should point to"
    :no_target(label) => "the grid has no {label}"
  }
}
