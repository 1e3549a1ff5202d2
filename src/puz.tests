import ./samples { Sketch, clued, grid_of }

fn sample() -> File { from_puzzle(clued(grid_of("[HEART](S) (ONE)# [HEART]#"))) }

fn with_section(at: Int, body: [u8]) -> File {
  var file = sample()
  file.sections[at].body = body
  file
}

test "circles and rebuses go in their sections" {
  file = sample()
  expect file.solution == "HSO.H.".bytes and file.progress == "---.-.".bytes
  expect file.sections == [
    Section { name: rebus_keys_name, body: [1, 0, 2, 0, 1, 0] },
    Section { name: rebus_table_name, body: " 0:HEART; 1:ONE;".bytes },
    Section { name: flags_name, body: [0, 0x80, 0x80, 0, 0, 0] },
  ]
  expect from_puzzle(clued(grid_of("AB"))).sections.is_empty()
}

test "a saved puzzle reads back the same" (sketch: Sketch) {
  about = About { title: "T", author: "A", copyright: "©", notes: "N" }
  puzzle = Puzzle(about, sketch.grid(), clued(sketch.grid()).clues)
  expect to_puzzle(puz_file.decode(puz_file.encode(from_puzzle(puzzle)))) == puzzle
}

test "other programs' keys, small letters and flags are understood" {
  expect to_puzzle(with_section(1, "01:one;00:Heart;7:UNUSED")) == to_puzzle(sample())
  expect to_puzzle(with_section(2, [0x40, 0x90, 0x80, 0x80, 0x20, 0])) == to_puzzle(sample())
}

test "a file whose parts don't fit together is refused" {
  expect to_puzzle(File { ..sample(), clues: ["a"] }) fails Problem.wrong_clue_count(1, 2)
  expect to_puzzle(File { ..sample(), clues: ["a", "b", "c"] }) fails Problem.wrong_clue_count(3, 2)
  expect to_puzzle(File { ..sample(), solution: "H O.H.".bytes }) fails Problem.bad_square(0, 1)
  expect to_puzzle(with_section(each(0, 2), [0])) fails Problem.wrong_section_size
  expect to_puzzle(
    with_section(1, each("0:A;", "0:A;1;", "0:A;x:B;", "0:A;1:B;1:C;"))
  ) fails Problem.bad_rebus_table
}

test "a file holds 255 different rebuses, and no more" {
  row = List.filled_by(255, at => "[R{at}]").join("")
  most = clued(grid_of(row))
  expect to_puzzle(from_puzzle(most)) == most
  expect from_puzzle(clued(grid_of("{row} [MORE]{"#".repeat(254)}"))) fails Problem.too_many_rebuses
}

// This has every part that a puzzle can have. Its title decides the file's version.
fn full_puzzle(title: Str) -> Puzzle {
  about = About { title, author: "Ann", copyright: "2027", notes: "" }
  Puzzle(about, grid_of("(C)AT A#O BO[WEL]"), ["Pet", "Taxi", "Dryer", "Gut"])
}

fn read_back(bytes: [u8]) -> Puzzle? {
  to_puzzle(puz_file.decode(bytes)) catch _ { return none }
}

// Tries every value in every byte, and returns where one was read as a different puzzle.
fn unnoticed_damage(puzzle: Puzzle) -> List<Int> {
  bytes = puz_file.encode(from_puzzle(puzzle))
  expect read_back(bytes) == puzzle

  var places = List<Int>()
  for at in 0..bytes.size {
    var damaged = copy bytes
    for byte in 0..256 {
      damaged[at] = u8(byte)
      if read_back(damaged) is some(found) and found != puzzle { places.push_unique(at) }
    }
  }

  places
}

test "a file with one wrong byte is refused, or is still the same puzzle" {
  set_time_limit(120s)
  expect unnoticed_damage(full_puzzle("Café")).is_empty()
}

test "in a UTF-8 file, only a wrong version goes unnoticed, since no checksum covers it" {
  set_time_limit(120s)
  expect unnoticed_damage(full_puzzle("♥")) == [0x18]
}

test "a cut goes unnoticed only just before the rebuses or the circles" {
  bytes = puz_file.encode(from_puzzle(full_puzzle("Café")))
  for size in 0..bytes.size {
    expect (read_back(bytes[..size]) is not none)
      == (bytes[size..].starts_with("GRBS") or bytes[size..].starts_with("GEXT"))
  }
}

test "a table of rebuses is refused if nothing says where they go" {
  var file = sample()
  file.sections.remove(0)
  expect to_puzzle(file) fails Problem.unplaced_rebuses

  // An empty table has nothing to lose.
  file.sections[0].body = []
  expect to_puzzle(file) == clued(grid_of("H(S) (O)# H#"))
}

test "an unknown section isn't taken for damaged circles without cause" {
  name: [u8; 4] = ['T', 'E', 'X', 'T']
  plain = from_puzzle(clued(grid_of("AB")))
  expect to_puzzle(File { ..plain, sections: [Section { name, body: [1, 2, 3] }] }) succeeds
  expect to_puzzle(File {
    ..plain,
    sections: [Section { name: ['T', 'E', 'S', 'T'], body: [1, 2] }],
  }) succeeds

  var circled = sample()
  circled.sections.insert(0, Section { name, body: [1, 2, 3, 4, 5, 6] })
  expect to_puzzle(circled) == to_puzzle(sample())
}

test "a file's rebuses may spell out a million letters, and no more" {
  most = clued(grid_of("[{"A".repeat(50_000)}]".repeat(20) + "#"))
  var file = from_puzzle(most)
  expect to_puzzle(file) == most
  file.solution[20] = 'B'
  expect to_puzzle(file) fails TooManyLetters {}
}

test "rebuses that don't fit in their section aren't written" {
  fits = clued(grid_of("[{"A".repeat(65_531)}]B"))
  expect read_back(puz_file.encode(from_puzzle(fits))) == fits
  expect puz_file.encode(
    from_puzzle(clued(grid_of("[{"A".repeat(65_532)}]B")))
  ) fails puz_file.WriteError.section_too_long
}

test "circles whose name was overwritten with zeros aren't dropped" {
  bytes = puz_file.encode(from_puzzle(full_puzzle("Café")))
  expect read_back(bytes.replace("GEXT", "\u{0}".repeat(4))) is none
}

test "a run of zeros goes unnoticed only where it leaves a sound file with no rebuses or circles" {
  puzzle = full_puzzle("Café")
  bytes = puz_file.encode(from_puzzle(puzzle))
  for start in 0..bytes.size {
    var damaged = copy bytes
    for end in start..bytes.size {
      damaged[end] = 0
      if read_back(damaged) is some(found) and found != puzzle {
        expect ["GRBS", "GEXT"].any(
          name => is_wiped(damaged, bytes.find_bytes(name) else panic("it has both"))
        )
      }
    }
  }
}

// The section of a 3 by 3 grid is zero to the file's end, which passes for padding. Or its checksum
// and body are both zero, and so agree.
fn is_wiped(bytes: [u8], section_start: Size) -> Bool {
  section = bytes[section_start..]
  section.all(byte => byte == 0)
    or (section[..4].all(byte => byte.is_letter()) and section[6..17].all(byte => byte == 0))
}
