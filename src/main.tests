// These tests run the real main on a simulated machine. Here are the puzzles and helpers that they
// share, and the rules that several commands keep. Each command's own tests are in commands/.
import server/scenarios {
  CommandResult, check_all_or_nothing, check_concurrent, read_file, read_file_bytes, run_command,
  start_command, write_file,
}
import ./puz_file

pub const typed = """
  Title: Café

  Grid:
  (C)AT
  A#O
  BO[WEL]

  Across:
  1 CAT: Pet
  3 BOWEL: Gut

  Down:
  1 CAB: Taxi
  2 TOWEL: Dryer for a wet 1-Across

  """

// A title and notes that have mentions, and credits that only seem to.
pub const about_lines =
  "Title: For 3-Across\nAuthor: Ann, 3 Across\nCopyright: © 2 Down\nNotes: See 2 Down\n"

// The grid of examples/small.txt.
pub const small_grid = "CAT#ON\nA#O##(E)\nBO[WEL]S#T\n"

// This has the same answers, under other numbers.
pub const moved_grid = "ON#CAT#\n#(E)#A#O#\n#T#BO[WEL]S\n"

pub const finished = "Finished: every answer has a clue, and no mention is flagged.\n"

// Runs a test's commands on a machine that has a.txt, and a.puz built from it.
pub fn with_puzzle(scene: fn()) {
  scenarios.run(
    main,
    autostart: false,
    files: [("a.txt", typed), ("blank.txt", "Grid:\nAB")],
    () => {
      expect run_command("build a.txt -o a.puz").exit_code == 0
      scene()
    },
  )
}

// Builds c.puz from this text, and writes that grid to moved.txt.
pub fn build_for_moving(text: Str) {
  write_file("c.txt", text)
  write_file("moved.txt", moved_grid)
  expect run_command("build c.txt -o c.puz") == CommandResult { stdout: finished }
}

const turns_text = "Title: Turns\nNotes: Link 1A and D\nGrid:\nCAT\nA#(O)\nBO[WEL]\n"
  + "Across:\n1. Pet, unlike 3 Across\n3. Gut\nDown:\n1. Taxi\n2. Dryer for a wet 1-Across\n"

// Runs a test's commands on a machine that has s.puz, whose notes mention both of square 1's
// answers. None of them may change that file.
pub fn with_turns(scene: fn()) {
  scenarios.run(main, autostart: false, files: [("s.txt", turns_text)], () => {
    expect run_command("build s.txt -o s.puz") == CommandResult { stdout: finished }
    built = read_file_bytes("s.puz")
    scene()
    expect read_file_bytes("s.puz") == built
  })
}

// The first draft, one.puz, has every clue and no flag.
const finished_draft = """
  Title: Apollo 5
  Notes: Start at 3 Across
  Grid:
  {small_grid}
  Across:
  1. Mouser
  3. Not off
  5. Depths
  Down:
  1. Taxi for a 1 Across
  2. Dryer for a wet 1 Across
  4. See 3 Across
  """

// In the second, two.puz, CAT and ON are gone, and the mentions of CAT are flagged.
const flagged_draft = """
  Title: Apollo [5?]
  Grid:
  CATS#N
  A#O##(E)
  BO[WEL]S#T
  Across:
  1. Mousers
  4. Innards of 1 Across
  Down:
  1. Taxi for a [1?] Across
  2. Dryer for a wet [1?] Across
  3. See 1 Across
  """

// In now.puz those answers are back, but some clues are blank and others are still flagged.
const puzzle_with_gaps = """
  Title: Apollo [5?]
  Grid:
  {moved_grid}
  Across:
  1. Lit
  Down:
  2. See [1?] Across
  4. Dryer for a wet [1?] Across
  """

fn build_drafts() {
  write_file("one.txt", finished_draft)
  write_file("two.txt", flagged_draft)
  expect run_command("build one.txt -o one.puz") == CommandResult { stdout: finished }
  expect run_command("build two.txt -o two.puz").exit_code == 1
}

// Runs a test's commands on a machine that has now.puz, and its drafts one.puz and two.puz.
pub fn with_drafts(scene: fn()) {
  scenarios.run(main, autostart: false, files: [("now.txt", puzzle_with_gaps)], () => {
    build_drafts()
    expect run_command("build now.txt -o now.puz").exit_code == 1
    scene()
  })
}

pub fn refusal(message: Str) -> CommandResult {
  CommandResult { exit_code: 2, stderr: "xword: {message}\n" }
}

fn bytes_of(path: Str) -> List<u8> { read_file_bytes(path) else panic("it's missing") }

pub fn stored(path: Str) -> puz_file.File { puz_file.decode(bytes_of(path)) }

// Saves a file as a solver's app would, with one letter filled in and a section for the timer,
// which xword doesn't know.
pub fn save_with_progress(path: Str, edit file: puz_file.File) {
  file.progress[0] = file.solution[0]
  file.sections.push(puz_file.Section { name: ['L', 'T', 'I', 'M'], body: "8,1".bytes })
  write_file(path, puz_file.encode(file))
}

// Changes the first byte of `part` in a.puz, and returns the file's new bytes.
pub fn damage(part: Str, byte: u8) -> List<u8> {
  var bytes = bytes_of("a.puz")
  bytes[bytes.find_bytes(part) else panic("the file has no such part")] = byte
  write_file("a.puz", bytes)
  bytes
}

// --- Damaged files ---

table Reader | arguments: Str {
  print      | "print a.puz"
  check      | "check a.puz"
  revise     | "revise a.puz --set r2c2=# -o b.puz"
  replace    | "revise a.puz --set r2c2=# -o blank.txt --replace"
  clue       | "clue a.puz 1D Hack"
  recall     | "recall a.puz a.puz"
  lengths    | "lengths a.puz"
}

fn expect_refused(reader: Reader, damaged: [u8], reason: Str) {
  expect run_command(reader.arguments) == refusal("a.puz: {reason}")
  expect read_file_bytes("a.puz") == damaged
  expect read_file_bytes("b.puz") is none and read_file("blank.txt") == "Grid:\nAB"
}

test "every command refuses a damaged grid, clue or rebus, and saves nothing" with scenarios {
  with_puzzle(
    () => expect_refused(
      each(Reader.all),
      damage(each("CAT", "Gut", "WEL;"), 'H'),
      "a checksum is wrong, so the file may be damaged (--ignore-checksums reads it anyway)",
    )
  )
}

test "every command refuses a file whose rebuses or circles have lost their name" with scenarios {
  (name, reason) = each(
    ("GRBS", "it lists rebuses, but the section that says where they go is missing or damaged"),
    ("RTBL", "its table of rebus squares is damaged"),
    ("GEXT", "the name of the section that holds its circles is damaged"),
  )

  with_puzzle(() => expect_refused(each(Reader.all), damage(name, 'H'), reason))
}

test "every command refuses a file with a clue too few, and saves nothing" with scenarios {
  with_puzzle(() => {
    var file = stored("a.puz")
    file.clues.remove(0)
    bytes = puz_file.encode(file)
    write_file("a.puz", bytes)
    expect_refused(
      each(Reader.all),
      bytes,
      "it has 3 clues for 4 answers, so there's no telling which goes with which",
    )
  })
}

test "a wrong checksum is refused unless it's ignored" with scenarios {
  with_puzzle(() => {
    var bytes = bytes_of("a.puz")
    bytes[0] ^= 1
    write_file("b.puz", bytes)
    expect run_command("print b.puz").stderr.contains("a checksum is wrong")
    expect run_command("print b.puz --ignore-checksums") == CommandResult { stdout: typed }
  })
}

test "every command reads a damaged clue when it's asked to" with scenarios {
  with_puzzle(() => {
    _ = damage("Gut", 'H')
    expect run_command("{each(Reader.all).arguments} --ignore-checksums").exit_code == 0
  })
}

// --- Bytes before the header ---

const has_preamble = "it has other data before the puzzle's header, which saving would destroy"

test "an archive that ends with a puzzle is never saved over" with scenarios {
  command = each("clue one.tar 1A Pet", "lengths one.tar", "recall one.tar one.puz")
  with_drafts(() => {
    puzzle = bytes_of("now.puz")
    archive = concat(["notes.txt\u{0}My notes\n\u{0}now.puz\u{0}", puzzle, "\u{0}".repeat(512)])
    write_file("one.tar", archive)
    expect run_command(command + each("", " --ignore-checksums"))
      == refusal("one.tar: {has_preamble}")
    expect read_file_bytes("one.tar") == archive
    expect run_command("check one.tar") == run_command("check now.puz")
  })
}

test "one byte before the header is enough to refuse clue, even with the same text" with scenarios {
  with_puzzle(() => {
    bytes = concat([each("\u{0}", "\n"), bytes_of("a.puz")])
    write_file("a.puz", bytes)
    expect run_command("clue a.puz 1A Pet") == refusal("a.puz: {has_preamble}")
    expect read_file_bytes("a.puz") == bytes
  })
}

test "a puzzle in an archive can still be revised, or recalled from" with scenarios {
  with_puzzle(() => {
    write_file("one.tar", concat(["notes", bytes_of("a.puz")]))
    expect run_command("revise one.tar --set r2c2=# -o b.puz").exit_code == 0
    expect read_file_bytes("b.puz") == read_file_bytes("a.puz")
    expect run_command("clue b.puz 1A ' '").exit_code == 1
    expect run_command("recall b.puz one.tar").exit_code == 0
  })
}

// --- Races, crashes and lost output ---

// Every command that saves. The first recall names its own puzzle among the drafts, and `redraft`
// changes the clue that it takes.
table Writer | arguments: Str {
  build      | "build a.txt -o b.puz --replace"
  rebuild    | "build blank.txt -o a.puz --replace"
  revise     | "revise a.puz --set r2c2=X -o b.puz --replace"
  across     | "clue a.puz 1A Tom"
  down       | "clue a.puz 1D Hack"
  redraft    | "clue one.puz 1A Tom"
  recall     | "recall a.puz one.puz ./a.puz --take 1A"
  recall_two | "recall a.puz one.puz two.puz --take 1D"
  lengths    | "lengths a.puz"
}

fn with_writers_files(scene: fn()) {
  with_puzzle(() => {
    build_drafts()
    scene()
  })
}

test "each writer saves a change, so the next two tests have something to see" with scenarios {
  with_writers_files(() => {
    names = ["a.puz", "b.puz", "one.puz"]
    before = names.map(name => read_file_bytes(name))
    expect run_command(each(Writer.all).arguments).exit_code <= 1
    expect names.map(name => read_file_bytes(name)) != before
  })
}

test "two commands at once act as if one ran after the other" with scenarios {
  (first, second) = (each(Writer.all), each(Writer.all))
  with_writers_files(() => check_concurrent(first.arguments, second.arguments))
}

test "whatever fails, a file is the old one or the new one" with scenarios {
  with_writers_files(() => check_all_or_nothing(each(Writer.all).arguments))
}

test "a reader that goes away ends the tool with 141" with scenarios {
  with_puzzle(() => {
    process = start_command("print a.puz")
    process.close_output()
    expect process.wait_for_exit(1m) == 141
  })
}
