import ./puzzle { About }
import ./samples { clued, drafts_of, grid_of, puzzle_of }

// Lists the offers for the title, the notes and each clue, with - for a place that has none.
fn offered(puzzles: [Puzzle], rows: Str) -> Text {
  grid = grid_of(rows)
  chosen = choose(drafts_of(puzzles), grid)
  clued(grid)
    .texts()
    .map(((place, _)) => chosen.get(place).map(offer => "{offer.draft_name} {offer.text}") else "-")
    .join("; ")
}

test "a draft of any size offers its texts as a revision would leave them" {
  about = About { title: "Apollo 1", author: "Ann", notes: "Start at 2 Across" }
  draft = puzzle_of("CAT#DOG#EMU", ["Foe of 2 Across", "Not 3 Across", "Bird"], about)
  expect offered([draft], "DOG ### CAT")
    == "d0 Apollo [1?]; d0 Start at 1 Across; d0 Not [3?] Across; d0 Foe of 1 Across"
}

test "a repeated answer has an offer only in the same squares" {
  draft = puzzle_of("AT#AT", ["First", "Second"])
  expect offered([draft], "ON#AT") == "-; -; -; d0 Second"
  expect offered([draft], "ON#AT#") == "-; -; -; -"
}

test "a blank text is no offer, and doesn't hide an earlier one" {
  blank = each("", " ", "\u{200b}")
  early = puzzle_of("AT#ON", ["Near [9?]", blank], About { title: "Old" })
  late = puzzle_of("AT#ON", [blank, blank], About { title: blank, notes: blank })
  expect offered([early, late], "AT#ON") == "d0 Old; -; d0 Near [9?]; -"
}

test "the last draft with no flag wins, or else the last of all" {
  first = puzzle_of("AT#ON#UP", ["A", "A", "A [9?]"], About { title: "A" })
  second = puzzle_of("AT#ON#UP", ["B [9?]", "B", "B [9?]"], About { title: "B [9?]" })
  third = puzzle_of("AT#ON#UP", ["C", "C [9?]", "C [9?]"], About { title: "C [9?]" })
  expect offered([first, second, third], "AT#ON#UP") == "d0 A; -; d2 C; d1 B; d2 C [9?]"
}

test "a flag that only the revision adds doesn't count against a draft" {
  early = puzzle_of("AT", ["Near"])
  late = puzzle_of("AT#ON", ["Not 2 Across", "Lit"])
  expect offered([early, late], "AT") == "-; -; d1 Not [2?] Across"
}
