import ./grid { Entry }
import ./samples { Sketch, TileChange, grid_of }

test "clues and mentions follow their answers when a black square moves" {
  about = About { title: "For 3-Across", author: "3 Across", notes: "See 2 Down" }
  before = Puzzle(about, grid_of("CAT A## BOW"), ["Pet", "Ride for 1-Across", "Knot"])
  after = revise(before, grid_of("CAT A#O BOW")).puzzle
  expect after.clues == ["Pet", "Ride for 1-Across", "", "Knot"]

  back = revise(
    Puzzle(about, after.grid, ["Not 3 Across", "Taxi", "Pull", "Not 2 Down"]),
    before.grid,
  ).puzzle
  expect back.clues == ["Not 2 Across", "Taxi", "Not [2?] Down"]
  expect back.about == About { title: "For 2-Across", author: "3 Across", notes: "See [2?] Down" }
}

test "a flag outlasts a revision that brings its number back" {
  before = Puzzle(About {}, grid_of("CAT#DOG"), ["Foe of 2 Across", "Pooch"])
  shorter = revise(before, grid_of("CAT####")).puzzle
  expect revise(shorter, grid_of("CAT#EMU")).puzzle.clues == ["Foe of [2?] Across", ""]
}

// The slow and obvious way to find an entry in the new grid.
fn model_match(entry: Entry, before: Grid, after: Grid) -> Entry? {
  candidates = after.entries.filter(other => other.answer == entry.answer)
  if candidates.size == 1 and before.entries.count(other => other.answer == entry.answer) == 1 {
    return candidates[0]
  }

  if (before.width, before.height) != (after.width, after.height) { return none }
  candidates.first_where(other => {
    (other.row, other.column, other.label.direction)
      == (entry.row, entry.column, entry.label.direction)
  })
}

// Each clue names its own old place, and mentions the next answer.
fn compare_with_model(before: Grid, after: Grid) {
  var clues = List<Text>(), expected = List.filled(after.entries.size, Text())
  for at, entry in before.entries {
    target = before.entries[(at + 1) % before.entries.size]
    clues.push("Clue N{at}; not {target.label}")

    found = model_match(entry, before, after) else continue
    mention = match model_match(target, before, after) {
      some(moved) => "{moved.label}"
      none => "[{target.label.number}?] {target.label.direction.title}"
    }

    expected[after.entries.find(found) else panic("it came from there")] =
      "Clue N{at}; not {mention}"
  }

  expect revise(Puzzle(About {}, before, clues), after).puzzle.clues == expected
}

test "any new grid gets the clues that a model gives it" (before: Sketch, after: Sketch) {
  compare_with_model(before.grid(), after.grid())
}

test "so does a grid with a few squares changed" (before: Sketch, changes: [TileChange; 2]) {
  compare_with_model(before.grid(), before.changed(changes).grid())
}

// Returns the entry that has the clue with this number, and what that clue mentions.
fn find_clue(puzzle: Puzzle, number: Int) -> (Entry, Text)? {
  prefix = "Clue N{number}; not "
  expect puzzle.clues.count(clue => clue.starts_with(prefix)) <= 1
  at = try puzzle.clues.find_where(clue => clue.starts_with(prefix))
  (puzzle.grid.entries[at], puzzle.clues[at].trim_prefix(prefix))
}

test "over many revisions, a clue keeps its answer, and a mention its target or its flag" (
  start: Sketch,
  changes: [TileChange; 6],
) {
  first = start.grid()
  count = first.entries.size
  clues = List.filled_by(count, at => "Clue N{at}; not {first.entries[(at + 1) % count].label}")
  var puzzle = Puzzle(About {}, first, clues)
  for made in 1..=changes.size {
    revised = revise(puzzle, start.changed(changes[..made]).grid()).puzzle
    for number in 0..count {
      (entry, mention) = find_clue(revised, number) else continue
      (_, earlier) = find_clue(puzzle, number) else panic("a clue came back from nowhere")
      expect entry.answer == first.entries[number].answer
      expect mention == match find_clue(revised, (number + 1) % count) {
        some((target, _)) => "{target.label}"
        none if earlier.starts_with("[") => earlier
        none => "[" + earlier.replace(" ", "?] ")
      }
    }

    puzzle = revised
  }
}
