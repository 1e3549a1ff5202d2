import ./attention
import ./grid { Label }
import ./puzzle { About, Place }
import ./renumbering
import ./samples { Sketch, Token, clue_of, puzzle_of }

fn for_cat(clue: Str) -> Puzzle { puzzle_of("CAT", [clue]) }

test "each clue gets its own answer's length, as it's spelled out" {
  rows = "BO[WEL]S ###(O) R2-D ###A"
  about = About { title: "Depths", author: "Ann", copyright: "Bo", notes: "See 1 Across" }
  expect add(puzzle_of(rows, ["Depths", "See 1 Across", "Droid, nearly"], about))
    == puzzle_of(rows, ["Depths (6)", "See 1 Across (4)", "Droid, nearly (4)"], about)
}

test "a clue that ends with a length stays as it is, right or wrong" {
  length = each("(3)", "(1,2)", "(4-2)", "( 1, 2 )", "(1\u{2013}2)", "(1588)", "()", "(-)")
  puzzle = for_cat(each("Pet ", "Pet", "") + length + each("", "  ", "\u{a0}\u{200b}", "\n"))
  expect add(puzzle) == puzzle
}

test "other endings aren't lengths, and nothing is trimmed" {
  clue = "Pet " + each("", "(abbr.)", "(3) too", "(3).", "(3 wds.)", "([3?])", "(3", "3)", "(٣)")
  expect add(for_cat(clue)) == for_cat(clue + " (3)")
}

test "a blank clue stays blank" {
  puzzle = for_cat(each("", "  ", "\u{a0}\u{200b}", "\u{1}"))
  expect add(puzzle) == puzzle
}

const endings: List<Text> = ["", " ", "(", ")", " (2)", "(1,", " (x)"]

// Gives the clues these texts in turn.
fn filled(sketch: Sketch, texts: [(List<Token>, u8); 5]) -> Puzzle {
  grid = sketch.grid()
  clues = List.filled_by(grid.entries.size, at => {
    (tokens, ending) = texts[at % 5]
    clue_of(tokens) + endings[Int(ending) % endings.size]
  })

  Puzzle(About {}, grid, clues)
}

fn faults(puzzle: Puzzle) -> List<(Place, List<attention.Fault>)> {
  attention.concerns(puzzle).map(concern => (concern.place, concern.faults))
}

test "adding lengths changes nothing twice, and nothing that needs attention" (
  sketch: Sketch,
  texts: [(List<Token>, u8); 5],
) {
  before = filled(sketch, texts)
  after = add(before)
  expect add(after) == after
  expect faults(after) == faults(before)
}

test "a revision leaves an added length alone, and treats the rest of the clue as before" (
  tokens: List<Token>,
  other: Text,
) {
  // 1 Across turns, and 2 Down and 3 Across are gone.
  moves: renumbering.Moves = Map.of_pairs([
    (Label { number: 1, direction: :across }, some(Label { number: 7, direction: :down })),
    (Label { number: 2, direction: :down }, none),
    (Label { number: 3, direction: :across }, none),
  ])

  clue = other + clue_of(tokens)
  added = with_length(clue, "CAT")
  expect renumbering.update_text(added, moves)
    == renumbering.update_text(clue, moves) + added[clue.size..]
}

test "a length is right if its numbers add up to the answer's" {
  length = each("(6)", "(4-2)", "(3,3)", "(1, 2-3)", "( 3 3 ) ", "(4\u{2013}2)", "(0,6,)", "(006)")
  expect not has_wrong_length("Top 10 (2) {length}", "BOWELS")
  expect has_wrong_length("Top 10 (2) {length}", each("BOWEL", "BOWELED"))
}

test "brackets with no number or a huge one are a wrong length" {
  length = each(
    "()",
    "(-)",
    "(8-2)",
    "(18446744073709551622)",
    "(6,99999999999999999999)",
    "(9223372036854775807,9223372036854775807,8)",
  )
  expect has_wrong_length("Depths {length}", "BOWELS")
}

test "a clue with no length has no wrong one" {
  expect not has_wrong_length(each("", "Top 10", "Depths (4) below", "Depths (4 wds.)"), "BOWELS")
}

test "a length may be split in any way" (words: List<(u8, Bool)>, slip: u8) {
  length = words.map(((size, is_joined)) => "{size}{if is_joined { "-" } else { ", " }}").join("")
  answer = "A".repeat(words.sum(word => Int(word.0)) + slip % 2)
  expect has_wrong_length("Clue ({length})", answer) == (slip % 2 == 1)
}
