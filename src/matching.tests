import ./samples { Sketch, grid_of }

fn moves(old_rows: Str, new_rows: Str) -> Text {
  before = grid_of(old_rows)
  after = grid_of(new_rows)
  var listed = List<Text>()
  for from, successor in successors(before, after) {
    if successor is some(to) {
      listed.push("{before.entries[from].label} to {after.entries[to].label}")
    }
  }

  listed.join(", ")
}

test "an answer that each grid has once is followed wherever it goes" {
  expect moves("CAT#DOG", "DOG#CAT") == "1 Across to 2 Across, 2 Across to 1 Across"
  expect moves("CAT", "C A T") == "1 Across to 1 Down"
  expect moves("(C)AT#", "##[CA]T") == "1 Across to 1 Across"
}

test "a changed answer has no match, even in the same place" {
  expect moves("CAT#", each("COT#", "CATS", "CA##", "####")) == ""
}

test "a repeated answer is matched only where it hasn't moved" {
  expect moves("AT#AT#", "AT#AT#") == "1 Across to 1 Across, 2 Across to 2 Across"
  expect moves("AT#AT#", "AT##AT") == "1 Across to 1 Across"
  expect moves("###AT", "AT#AT") == "1 Across to 2 Across"
  expect moves("AT#AT", "###AT") == "2 Across to 1 Across"
  expect moves("AT#AT", "#AT##") == "" and moves("#AT##", "AT#AT") == ""
  expect moves("AT T#", "AT ##") == "1 Across to 1 Across"
}

test "in a grid of another size, a repeated answer is never matched" {
  expect moves("AT#AT", "AT#AT#ON") == ""
}

test "a grid matches itself in full" (sketch: Sketch) {
  grid = sketch.grid()
  for from, successor in successors(grid, grid) { expect successor == from }
}
