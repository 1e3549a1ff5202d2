import ./grid { Direction, Label }
import ./mentions
import ./renumbering { Moves, update_text }
import ./samples { clue_of }

test "a flag is resolved only by the same words, from a draft that had its number" {
  flagged = "Wet [1?] Across"
  expect are_resolved(flagged, each("Wet 1 Across", "Wet 300 Across"), "Wet 1 Across")
  expect not are_resolved(flagged, "Wet 3 Across", each("Wet 7 Across", "Wet 11 Across"))
  expect not are_resolved(flagged, "Wet 1 Across", "Wet 7 Across")
  expect not are_resolved(flagged, "Damp 3 Across", "Damp 1 Across")
  expect not are_resolved(flagged, "Wet 3 Across ", "Wet 1 Across ")
  expect not are_resolved(flagged, "Wet 3 Across (5)", "Wet 1 Across (5)")
  expect not are_resolved(flagged, each("Wet 3 Down", flagged), "Wet 1 Across")
}

test "every flag has to be resolved, each in its own spot" {
  flagged = "[1?]- and [2?]-Down"
  expect are_resolved(flagged, "30- and 4-Down", "1- and 2-Down")
  expect not are_resolved(flagged, "30- and 4-Down", "2- and 1-Down")
  expect not are_resolved(flagged, "30- and [2?]-Down", "1- and 2-Down")
}

test "the other mentions have to match the revised text, and not the draft's" {
  flagged = "10 Down, é [2?] Down"
  expect are_resolved(flagged, "10 Down, é 4 Down", "1 Across, é 2 Down")
  expect not are_resolved(flagged, "11 Down, é 4 Down", "10 Down, é 2 Down")
}

test "only the draft's number is compared, and not its direction" {
  expect are_resolved("[1?] Across", "3 Across", "1 Down")
}

test "a flag is resolved even if its number is no mention in the draft" {
  expect are_resolved("[2?] or [3?]%", "2 or 3%", "2 or 3%")
}

test "part of a longer number, or of another flag, isn't a plain number" {
  expect not are_resolved(each("1[2?]", "[1?]2", "[1?][2?]"), "12", "12")
  expect not are_resolved("[[1?]?]", "[1?]", "[1?]")
}

expect not has_flag("[0?] [01?] [?] [1] [1? 1?] [99999999999999999999?]")

test "a text has a flag exactly when check would find one" (tokens: List<samples.Token>) {
  text = clue_of(tokens) + each("", "?]")
  expect has_flag(text) == mentions.parse(text).any(piece => {
    piece is :mention(mention) and mention.members.any(member => member.standing is :flagged)
  })
}

test "the flags from answers that left are resolved when all of them are back" (
  tokens: List<samples.Token>,
) {
  original = clue_of(tokens)
  var gone = Moves(), back = Moves()
  for number in 1..=3 {
    for direction in Direction.all {
      gone[Label { number, direction }] = none
      back[Label { number, direction }] = Label { number: number.pow(4), direction }
    }
  }

  flagged = update_text(update_text(original, gone), gone)
  revised = update_text(original, back)
  expect are_resolved(flagged, revised, original) == not revised.contains("?]")
}
