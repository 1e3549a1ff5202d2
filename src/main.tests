// These tests run the real main on a simulated machine.
import server/scenarios {
  CommandResult, check_all_or_nothing, check_concurrent, read_file, read_file_bytes, run_command,
  start_command, write_file,
}
import ./puz_file

const typed = """
  Title: Café

  Grid:
  (C)AT
  A#O
  BO[WEL]

  Across:
  1 CAT: Pet
  3 BOWEL: Gut

  Down:
  1 CAB: Taxi
  2 TOWEL: Dryer for a wet 1-Across

  """

// The grid of examples/small.txt.
const small_grid = "CAT#ON\nA#O##(E)\nBO[WEL]S#T\n"

// This has the same answers, under other numbers.
const moved_grid = "ON#CAT#\n#(E)#A#O#\n#T#BO[WEL]S\n"

// Runs a test's commands on a machine that has a.txt, and a.puz built from it.
fn with_puzzle(scene: fn()) {
  scenarios.run(
    main,
    autostart: false,
    files: [("a.txt", typed), ("blank.txt", "Grid:\nAB")],
    () => {
      expect run_command("build a.txt -o a.puz").exit_code == 0
      scene()
    },
  )
}

fn refusal(message: Str) -> CommandResult {
  CommandResult { exit_code: 2, stderr: "xword: {message}\n" }
}

test "print gives back what was built" with scenarios {
  with_puzzle(() => {
    expect run_command("print a.puz") == CommandResult { stdout: typed }
    expect run_command("print a.puz --grid") == CommandResult { stdout: "(C)AT\nA#O\nBO[WEL]\n" }
  })
}

test "print can draw the grid with its numbers" with scenarios {
  boxes = """
    +---+---+-----+
    |1  |   |2    |
    |(C)| A | T   |
    +---+---+-----+
    |   |###|     |
    | A |###| O   |
    +---+---+-----+
    |3  |   |     |
    | B | O | WEL |
    +---+---+-----+

    """
  with_puzzle(() => {
    expect run_command("print a.puz --grid --boxes") == CommandResult { stdout: boxes }
    expect run_command("print a.puz --boxes")
      == CommandResult { stdout: typed.replace("Grid:\n(C)AT\nA#O\nBO[WEL]\n", boxes) }
  })
}

const finished = "Finished: every answer has a clue, and no mention is flagged.\n"

test "build and check say whether a puzzle is finished" with scenarios {
  with_puzzle(() => {
    expect run_command("check a.puz") == CommandResult { stdout: finished }
    draft = CommandResult {
      exit_code: 1,
      stdout: "Needs attention:\n  1 Across AB:\n    needs a clue\n",
    }

    expect run_command("build blank.txt -o b.puz") == draft
    expect run_command("check b.puz") == draft
  })
}

test "build overwrites a file only when asked, and never its input" with scenarios {
  with_puzzle(() => {
    expect run_command("build blank.txt -o a.puz")
      == refusal("a.puz: it already exists (--replace overwrites it)")
    expect run_command("print a.puz").stdout == typed
    expect run_command("build a.txt -o ./a.txt --replace")
      == refusal("./a.txt: this is an input, so choose another name for the output")
    expect read_file("a.txt") == typed
    _ = run_command("build blank.txt -o a.puz --replace")
    expect run_command("print a.puz --grid").stdout == "AB\n"
  })
}

test "bad input is refused, and nothing is written" with scenarios {
  with_puzzle(() => {
    write_file("bad.txt", "Grid:\nAB\nC")
    expect run_command("build bad.txt -o b.puz")
      == refusal("bad.txt: line 3: this row has 1 square, but the first has 2")
    write_file("zero.txt", "Grid:\nAB\nAcross:\n1. " + `\u{0}`)
    expect run_command("build zero.txt -o b.puz")
      == refusal("b.puz: a .puz file can't hold text with a zero byte in it")
    expect read_file_bytes("b.puz") is none
    expect run_command("print a.txt") == refusal("a.txt: this isn't a .puz crossword")
    expect run_command("print x") == refusal("x: no such file or folder")
  })
}

test "a wrong checksum is refused unless it's ignored" with scenarios {
  with_puzzle(() => {
    var bytes = bytes_of("a.puz")
    bytes[0] ^= 1
    write_file("b.puz", bytes)
    expect run_command("print b.puz").stderr.contains("a checksum is wrong")
    expect run_command("print b.puz --ignore-checksums") == CommandResult { stdout: typed }
  })
}

table Reader | arguments: Str {
  print      | "print a.puz"
  check      | "check a.puz"
  revise     | "revise a.puz --set r2c2=# -o b.puz"
  replace    | "revise a.puz --set r2c2=# -o blank.txt --replace"
  clue       | "clue a.puz 1D Hack"
  recall     | "recall a.puz a.puz"
  lengths    | "lengths a.puz"
}

// Changes the first byte of `part` in a.puz, and returns the file's new bytes.
fn damage(part: Str, byte: u8) -> List<u8> {
  var bytes = bytes_of("a.puz")
  bytes[bytes.find_bytes(part) else panic("the file has no such part")] = byte
  write_file("a.puz", bytes)
  bytes
}

fn expect_refused(reader: Reader, damaged: [u8], reason: Str) {
  expect run_command(reader.arguments) == refusal("a.puz: {reason}")
  expect read_file_bytes("a.puz") == damaged
  expect read_file_bytes("b.puz") is none and read_file("blank.txt") == "Grid:\nAB"
}

test "every command refuses a damaged grid, clue or rebus, and saves nothing" with scenarios {
  with_puzzle(
    () => expect_refused(
      each(Reader.all),
      damage(each("CAT", "Gut", "WEL;"), 'H'),
      "a checksum is wrong, so the file may be damaged (--ignore-checksums reads it anyway)",
    )
  )
}

test "every command refuses a file whose rebuses or circles have lost their name" with scenarios {
  (name, reason) = each(
    ("GRBS", "it lists rebuses, but the section that says where they go is missing or damaged"),
    ("RTBL", "its table of rebus squares is damaged"),
    ("GEXT", "the name of the section that holds its circles is damaged"),
  )

  with_puzzle(() => expect_refused(each(Reader.all), damage(name, 'H'), reason))
}

test "every command reads a damaged clue when it's asked to" with scenarios {
  with_puzzle(() => {
    _ = damage("Gut", 'H')
    expect run_command("{each(Reader.all).arguments} --ignore-checksums").exit_code == 0
  })
}

test "revise writes the new puzzle, and accounts for every clue" with scenarios {
  with_puzzle(() => {
    expect run_command("revise a.puz --set r1c1=# -o b.puz") == CommandResult {
      exit_code: 1,
      stdout: """
        Kept 2 of 4 clues.

        Mentions changed:
          2 Down TOWEL: Dryer for a wet [1?]-Across

        Set aside, from these places in the old grid:
          1 Across CAT: Pet
            this answer is no longer in the grid
          1 Down CAB: Taxi
            this answer is no longer in the grid

        Needs attention:
          1 Across AT:
            needs a clue
          2 Down TOWEL: Dryer for a wet [1?]-Across
            [1?]-Across is flagged, so check what it should point to
          3 Down AB:
            needs a clue

        """,
    }

    expect run_command("print b.puz").stdout.contains("4 BOWEL: Gut")
    expect run_command("print a.puz").stdout == typed
  })
}

// The grid of a.puz, with Across and Down swapped.
const flipped_grid = "(C)AB\nA#O\nTO[WEL]"

// A title and notes that have mentions, and credits that only seem to.
const about_lines =
  "Title: For 3-Across\nAuthor: Ann, 3 Across\nCopyright: © 2 Down\nNotes: See 2 Down\n"

test "revise keeps the credits, circles and rebuses, and updates the title and notes"
    with scenarios {
  with_puzzle(() => {
    write_file("c.txt", typed.replace("Title: Café\n", about_lines))
    write_file("grid", flipped_grid)
    _ = run_command("build c.txt -o c.puz")
    expect run_command("revise c.puz --grid grid -o b.puz").stdout
      .contains("Mentions changed:\n  Title: For 2-Down\n  Notes: See 3 Across\n")
    expect run_command("print b.puz").stdout.starts_with(
      "Title: For 2-Down\nAuthor: Ann, 3 Across\nCopyright: © 2 Down\nNotes: See 3 Across\n"
        + "\nGrid:\n{flipped_grid}\n"
    )
  })
}

test "clue changes one text and nothing else, and shows what it replaced" with scenarios {
  (place, name, was) = each(
    ("title", "Title", "For 3-Across"),
    ("notes", "Notes", "See 2 Down"),
    ("1A", "1 Across CAT", "Pet"),
    ("1D", "1 Down CAB", "Taxi"),
  )

  with_puzzle(() => {
    text = typed.replace("Title: Café\n", about_lines)
    write_file("c.txt", text)
    _ = run_command("build c.txt -o c.puz")
    expect run_command("clue c.puz {place} New")
      == CommandResult { stdout: "Replaced:\n  {name}: {was}\n\n" + finished }
    expect run_command("print c.puz").stdout == text.replace(": {was}\n", ": New\n")
  })
}

test "a flipped grid is still finished" with scenarios {
  with_puzzle(() => {
    write_file("grid", flipped_grid)
    expect run_command("revise a.puz --grid grid -o b.puz") == CommandResult {
      stdout: "Kept 4 of 4 clues.\n\nMentions changed:\n  3 Across TOWEL: Dryer for a wet 1-Down\n\n"
        + finished,
    }
  })
}

test "a clue with no clear match is set aside with its mentions updated" with scenarios {
  with_puzzle(() => {
    write_file("grid", "TOWEL#TOWEL#DOG")
    result =
      run_command("revise a.puz --grid grid --set r1c13=C --set r1c14=A --set r1c15=T -o b.puz")
    expect result.stdout.contains(
      "  2 Down TOWEL: Dryer for a wet 3-Across\n    this answer is repeated, so its match is unclear\n"
    )
  })
}

test "revise never overwrites what it reads, and refuses a wrong change" with scenarios {
  with_puzzle(() => {
    write_file("grid", "AB")
    input = each("a.puz", "grid")
    expect run_command("revise a.puz --grid grid -o {input} --replace")
      == refusal("{input}: this is an input, so choose another name for the output")
    expect run_command("revise a.puz --set r4c1=A -o b.puz")
      == refusal("--set r4c1=A is outside the grid, which ends at r3c3")
    expect run_command("revise a.puz --grid a.txt -o b.puz")
      == refusal("a.txt: line 1: square 6 should look like A, #, [HEART] or (A)")
    expect run_command("revise a.puz -o b.puz").stderr.contains("revise needs --grid or --set")
    expect run_command("print a.puz").stdout == typed and read_file_bytes("b.puz") is none
  })
}

test "writing the missing and flagged clues finishes a revision" with scenarios {
  with_puzzle(() => {
    _ = run_command("revise a.puz --set r1c1=# -o b.puz")
    expect run_command("clue b.puz 1a Near").exit_code == 1
    expect run_command("clue b.puz '3 Down' '-solute start'").exit_code == 1
    expect run_command("clue b.puz 2-Down 'Dryer ♥'") == CommandResult {
      stdout: "Replaced:\n  2 Down TOWEL: Dryer for a wet [1?]-Across\n\n" + finished,
    }

    expect run_command("clue b.puz title 'See 9 Down'").exit_code == 1
    expect run_command(`clue b.puz notes 'a\nb'`).exit_code == 1
    expect run_command("print b.puz").stdout
      == "Title: See 9 Down\nNotes: a\\nb\n\nGrid:\n#AT\nA#O\nBO[WEL]\n\nAcross:\n1 AT: Near\n4 BOWEL: Gut\n"
        + "\nDown:\n2 TOWEL: Dryer ♥\n3 AB: -solute start\n"
  })
}

test "clue refuses a place or a file that isn't there" with scenarios {
  with_puzzle(() => {
    expect run_command("clue a.puz 2A x") == refusal("a.puz: it has no clue called 2A")
    expect run_command("clue a.txt 1A x") == refusal("a.txt: this isn't a .puz crossword")
    expect run_command("clue b.puz 1A x") == refusal("b.puz: no such file or folder")
    expect run_command("print a.puz").stdout == typed and read_file_bytes("b.puz") is none
  })
}

fn bytes_of(path: Str) -> List<u8> { read_file_bytes(path) else panic("it's missing") }

// Saves a file as a solver's app would, with one letter filled in and a section for the timer,
// which xword doesn't know.
fn save_with_progress(path: Str, edit file: puz_file.File) {
  file.progress[0] = file.solution[0]
  file.sections.push(puz_file.Section { name: ['L', 'T', 'I', 'M'], body: "8,1".bytes })
  write_file(path, puz_file.encode(file))
}

fn stored(path: Str) -> puz_file.File { puz_file.decode(bytes_of(path)) }

test "every command refuses a file with a clue too few, and saves nothing" with scenarios {
  with_puzzle(() => {
    var file = stored("a.puz")
    file.clues.remove(0)
    bytes = puz_file.encode(file)
    write_file("a.puz", bytes)
    expect_refused(
      each(Reader.all),
      bytes,
      "it has 3 clues for 4 answers, so there's no telling which goes with which",
    )
  })
}

test "clue keeps a solver's progress and sections that it doesn't know" with scenarios {
  with_puzzle(() => {
    var file = stored("a.puz")
    save_with_progress("a.puz", edit file)
    expect run_command("clue a.puz 1D Hack").exit_code == 0
    file.clues[1] = "Hack"
    expect stored("a.puz") == file
  })
}

// Every command that saves. The first recall names its own puzzle among the drafts, and `redraft`
// changes the clue that it takes.
table Writer | arguments: Str {
  build      | "build a.txt -o b.puz --replace"
  rebuild    | "build blank.txt -o a.puz --replace"
  revise     | "revise a.puz --set r2c2=X -o b.puz --replace"
  across     | "clue a.puz 1A Tom"
  down       | "clue a.puz 1D Hack"
  redraft    | "clue one.puz 1A Tom"
  recall     | "recall a.puz one.puz ./a.puz --take 1A"
  recall_two | "recall a.puz one.puz two.puz --take 1D"
  lengths    | "lengths a.puz"
}

fn with_writers_files(scene: fn()) {
  with_puzzle(() => {
    build_drafts()
    scene()
  })
}

test "each writer saves a change, so the next two tests have something to see" with scenarios {
  with_writers_files(() => {
    names = ["a.puz", "b.puz", "one.puz"]
    before = names.map(name => read_file_bytes(name))
    expect run_command(each(Writer.all).arguments).exit_code <= 1
    expect names.map(name => read_file_bytes(name)) != before
  })
}

test "two commands at once act as if one ran after the other" with scenarios {
  (first, second) = (each(Writer.all), each(Writer.all))
  with_writers_files(() => check_concurrent(first.arguments, second.arguments))
}

test "whatever fails, a file is the old one or the new one" with scenarios {
  with_writers_files(() => check_all_or_nothing(each(Writer.all).arguments))
}

test "a reader that goes away ends the tool with 141" with scenarios {
  with_puzzle(() => {
    process = start_command("print a.puz")
    process.close_output()
    expect process.wait_for_exit(1m) == 141
  })
}

// Builds c.puz from this text, and writes that grid to moved.txt.
fn build_for_moving(text: Str) {
  write_file("c.txt", text)
  write_file("moved.txt", moved_grid)
  expect run_command("build c.txt -o c.puz") == CommandResult { stdout: finished }
}

test "revise flags and lists bare numbers whose answers have moved" with scenarios {
  with_puzzle(() => {
    build_for_moving(
      "Title: Apollo 3\nNotes: Start at 3-Acr.\nGrid:\n{small_grid}"
        + "Across:\n1. With 3, a phrase\n3. See also 5\n5. See 3, 4 Down\n"
        + "Down:\n1. 2's ride (3)\n2. Neither 1 nor 4 Down\n4. Catch-22\n"
    )
    expect run_command("revise c.puz --grid moved.txt -o b.puz") == CommandResult {
      exit_code: 1,
      stdout: """
        Kept 6 of 6 clues.

        Mentions changed:
          Title: Apollo [3?]
          Notes: Start at [3?]-Acr.
          3 Across CAT: With [3?], a phrase
          3 Down CAB: [2?]'s ride (3)
          4 Down TOWEL: Neither [1?] nor 2 Down
          5 Across BOWELS: See [3?], 2 Down

        Needs attention:
          Title: Apollo [3?]
            [3?] is flagged, so check what it should point to
          Notes: Start at [3?]-Acr.
            [3?] is flagged, so check what it should point to
          3 Across CAT: With [3?], a phrase
            [3?] is flagged, so check what it should point to
          3 Down CAB: [2?]'s ride (3)
            [2?] is flagged, so check what it should point to
          4 Down TOWEL: Neither [1?] nor 2 Down
            [1?] is flagged, so check what it should point to
          5 Across BOWELS: See [3?], 2 Down
            [3?], 2 Down is flagged, so check what it should point to

        """,
    }
  })
}

test "thousands before a mention don't stop a puzzle being finished" with scenarios {
  with_puzzle(() => {
    amount = each("1,500", "$1,500", "1,000,500")
    expect run_command("clue a.puz 1A 'Like {amount} or 3-Across'")
      == CommandResult { stdout: "Replaced:\n  1 Across CAT: Pet\n\n" + finished }
  })
}

test "a mention of nothing is caught when the next words begin like a direction" with scenarios {
  with_puzzle(() => {
    clue = "With 4-Across, {each("AC/DC hit", "Down Under greeting")}"
    expect run_command("clue a.puz 1A '{clue}'") == CommandResult {
      exit_code: 1,
      stdout: "Replaced:\n  1 Across CAT: Pet\n\n"
        + "Needs attention:\n  1 Across CAT: {clue}\n    the grid has no 4 Across\n",
    }
  })
}

// The answers of `small_grid` with more circles, and clues whose numbers no revision should flag.
const circles_and_plain_numbers = "Title: 3D Special\nGrid:\nCAT#ON\n(A)#O##(E)\nBO(WEL)S#T\n"
  + "Across:\n1. U2's 3rd mouser (3)\n3. Not 4% off (1,1)\n5. Depths of 2,000 leagues (4-2)\n"
  + "Down:\n1. Ride for $4 at 3:10 (3)\n2. Dryer, 2.5 feet long, for 003\n4. Trap for 5 (1, 2)\n"

test "--set keeps the circle under a new letter" with scenarios {
  with_puzzle(() => {
    build_for_moving(circles_and_plain_numbers)
    changes = "--set r2c6=U --set 'r3c3=[WEL]' --set r2c1=# --set 'r1c1=(C)'"
    expect run_command("revise c.puz {changes} -o b.puz") == CommandResult {
      exit_code: 1,
      stdout: """
        Kept 4 of 6 clues.

        Set aside, from these places in the old grid:
          1 Down CAB: Ride for $4 at 3:10 (3)
            this answer is no longer in the grid
          4 Down NET: Trap for 5 (1, 2)
            this answer is no longer in the grid

        Needs attention:
          4 Down NUT:
            needs a clue

        """,
    }

    expect run_command("print b.puz --grid")
      == CommandResult { stdout: "(C)AT#ON\n##O##(U)\nBO(WEL)S#T\n" }
  })
}

test "--set goes by the circles of --grid, and ordinary numbers stay as they are" with scenarios {
  with_puzzle(() => {
    build_for_moving(circles_and_plain_numbers)
    expect run_command("revise c.puz --grid moved.txt --set r2c2=E --set r2c6=O -o b.puz")
      == CommandResult { stdout: "Kept 6 of 6 clues.\n\n" + finished }
    expect run_command("print b.puz --grid") == CommandResult { stdout: moved_grid }
  })
}

// The first draft, one.puz, has every clue and no flag.
const finished_draft = """
  Title: Apollo 5
  Notes: Start at 3 Across
  Grid:
  {small_grid}
  Across:
  1. Mouser
  3. Not off
  5. Depths
  Down:
  1. Taxi for a 1 Across
  2. Dryer for a wet 1 Across
  4. See 3 Across
  """

// In the second, two.puz, CAT and ON are gone, and the mentions of CAT are flagged.
const flagged_draft = """
  Title: Apollo [5?]
  Grid:
  CATS#N
  A#O##(E)
  BO[WEL]S#T
  Across:
  1. Mousers
  4. Innards of 1 Across
  Down:
  1. Taxi for a [1?] Across
  2. Dryer for a wet [1?] Across
  3. See 1 Across
  """

// In now.puz those answers are back, but some clues are blank and others are still flagged.
const puzzle_with_gaps = """
  Title: Apollo [5?]
  Grid:
  {moved_grid}
  Across:
  1. Lit
  Down:
  2. See [1?] Across
  4. Dryer for a wet [1?] Across
  """

fn build_drafts() {
  write_file("one.txt", finished_draft)
  write_file("two.txt", flagged_draft)
  expect run_command("build one.txt -o one.puz") == CommandResult { stdout: finished }
  expect run_command("build two.txt -o two.puz").exit_code == 1
}

// Runs a test's commands on a machine that has now.puz, and its drafts one.puz and two.puz.
fn with_drafts(scene: fn()) {
  scenarios.run(main, autostart: false, files: [("now.txt", puzzle_with_gaps)], () => {
    build_drafts()
    expect run_command("build now.txt -o now.puz").exit_code == 1
    scene()
  })
}

test "recall fills blanks and resolves flags, shows the other offers, and takes them if asked"
    with scenarios {
  with_drafts(() => {
    drafts = ["one.puz", "two.puz"].map(name => read_file_bytes(name))
    expect run_command("recall now.puz one.puz two.puz") == CommandResult {
      exit_code: 1,
      stdout: """
        Recalled:
          Title: Apollo 5
            from one.puz
          3 Across CAT: Mouser
            from one.puz
          3 Down CAB: Taxi for a 3 Across
            from one.puz
          4 Down TOWEL: Dryer for a wet 3 Across
            from one.puz
          5 Across BOWELS: Innards of [1?] Across
            from two.puz

        Replaced:
          Title: Apollo [5?]
          4 Down TOWEL: Dryer for a wet [1?] Across

        Needs attention:
          2 Down NET: See [1?] Across
            [1?] Across is flagged, so check what it should point to
          5 Across BOWELS: Innards of [1?] Across
            [1?] Across is flagged, so check what it should point to

        """,
    }

    expect run_command("recall now.puz two.puz one.puz") == CommandResult {
      exit_code: 1,
      stdout: """
        Nothing to recall.

        Not used:
          2 Down NET: See 1 Across
            from one.puz
          5 Across BOWELS: Depths
            from one.puz

        Needs attention:
          2 Down NET: See [1?] Across
            [1?] Across is flagged, so check what it should point to
          5 Across BOWELS: Innards of [1?] Across
            [1?] Across is flagged, so check what it should point to

        """,
    }

    expect run_command(
      "recall now.puz one.puz ./now.puz --take 5A --take 2D --take notes --take 1A --take 3A"
    )
      == CommandResult {
        exit_code: 0,
        stdout: """
          Recalled:
            Notes: Start at 1 Across
              from one.puz
            1 Across ON: Not off
              from one.puz
            2 Down NET: See 1 Across
              from one.puz
            5 Across BOWELS: Depths
              from one.puz

          Replaced:
            1 Across ON: Lit
            2 Down NET: See [1?] Across
            5 Across BOWELS: Innards of [1?] Across

          Finished: every answer has a clue, and no mention is flagged.

          """,
      }

    expect run_command("check now.puz") == CommandResult { stdout: finished }
    expect ["one.puz", "two.puz"].map(name => read_file_bytes(name)) == drafts
  })
}

test "recall refuses a missing file, a wrong place or a place with no offer" with scenarios {
  (arguments, message) = each(
    ("now.puz gone.puz one.puz two.puz", "gone.puz: no such file or folder"),
    ("./gone.puz one.puz", "./gone.puz: no such file or folder"),
    ("now.puz ./one.txt one.puz", "./one.txt: this isn't a .puz crossword"),
    ("now.puz one.puz --take 1A --take 9-down", "now.puz: it has no clue called 9-down"),
    ("now.puz two.puz now.puz --take 1A", "now.puz: no draft has anything to offer for 1A"),
    ("now.puz two.puz --take NOTES", "now.puz: no draft has anything to offer for NOTES"),
  )

  with_drafts(() => {
    bytes = read_file_bytes("now.puz")
    expect run_command("recall {arguments}") == refusal(message)
    expect read_file_bytes("now.puz") == bytes and read_file_bytes("gone.puz") is none
  })
}

test "recall needs a draft to be named, even if it's only the puzzle" with scenarios {
  with_puzzle(() => {
    result = run_command("recall a.puz")
    expect result.exit_code == 2 and result.stderr.contains("recall needs at least one draft")
    expect run_command("recall a.puz ./a.puz")
      == CommandResult { stdout: "Nothing to recall.\n\n" + finished }
  })
}

test "recall refuses a damaged draft that it doesn't need, unless checksums are ignored"
    with scenarios {
  with_puzzle(() => {
    _ = run_command("build a.txt -o c.puz")
    _ = damage("Gut", 'H')
    expect run_command("recall c.puz a.puz") == refusal("a.puz: {puz_file.ReadError.bad_checksum}")
    expect run_command("recall c.puz a.puz --take 3A --ignore-checksums").stdout
      .starts_with("Recalled:\n  3 Across BOWEL: Hut\n    from a.puz\n")
  })
}

test "recall keeps the grid, the credits, a solver's progress and unknown sections" with scenarios {
  with_drafts(() => {
    var file = stored("now.puz")
    file.author = "Ann [1?]"
    file.copyright = "© 1 Across"
    save_with_progress("now.puz", edit file)
    expect run_command("recall now.puz two.puz").exit_code == 1
    file.clues[3] = "Taxi for a [1?] Across"
    file.clues[5] = "Innards of [1?] Across"
    expect stored("now.puz") == file
  })
}

test "a recall that changes no text leaves every byte" with scenarios {
  with_puzzle(() => {
    _ = run_command("build a.txt -o c.puz")
    bytes = concat(["preamble", damage("Gut", 'H'), "\r\n"])
    write_file("a.puz", bytes)
    expect run_command("recall a.puz c.puz --take 1A --ignore-checksums")
      == CommandResult { stdout: "Nothing to recall.\n\n" + finished }
    expect read_file_bytes("a.puz") == bytes
  })
}

test "lengths adds each missing length once, and a revision keeps them" with scenarios {
  with_puzzle(() => {
    build_for_moving(
      "Title: Small Change\nNotes: Start at 3 Across\nGrid:\n{small_grid}"
        + "Across:\n1. Mouser\n3. Not off (1,1)\n5. Depths\n"
        + "Down:\n1. Taxi (abbr.)\n2. Dryer (3) for a wet 1 Across\n4. See 5 Across\n"
    )
    expect run_command("lengths c.puz")
      == CommandResult { stdout: "Lengths added: 5.\n\n" + finished }
    expect run_command("lengths c.puz")
      == CommandResult { stdout: "Lengths added: 0.\n\n" + finished }
    expect run_command("print c.puz") == CommandResult {
      stdout: """
        Title: Small Change
        Notes: Start at 3 Across

        Grid:
        {small_grid}
        Across:
        1 CAT: Mouser (3)
        3 ON: Not off (1,1)
        5 BOWELS: Depths (6)

        Down:
        1 CAB: Taxi (abbr.) (3)
        2 TOWEL: Dryer (3) for a wet 1 Across (5)
        4 NET: See 5 Across (3)

        """,
    }

    expect run_command("revise c.puz --grid moved.txt -o c2.puz") == CommandResult {
      exit_code: 1,
      stdout: """
        Kept 6 of 6 clues.

        Mentions changed:
          Notes: Start at 1 Across
          4 Down TOWEL: Dryer ([3?]) for a wet 3 Across (5)

        Needs attention:
          4 Down TOWEL: Dryer ([3?]) for a wet 3 Across (5)
            [3?] is flagged, so check what it should point to

        """,
    }
  })
}

test "lengths lists those that don't add up, and then gives the verdict" with scenarios {
  with_puzzle(() => {
    write_file(
      "d.txt",
      "Grid:\n{small_grid}Across:\n1. Mouser(3)\n3. Not off since the Armada (1588)\n5. Depths (4)\n"
        + "Down:\n1. Taxi (1-2)\n2. Dryer for a wet [1?] Across\n4. Trap (1, 3)\n",
    )
    expect run_command("build d.txt -o d.puz") == CommandResult {
      exit_code: 1,
      stdout: "Needs attention:\n  2 Down TOWEL: Dryer for a wet [1?] Across\n"
        + "    [1?] Across is flagged, so check what it should point to\n",
    }

    expect run_command("lengths d.puz") == CommandResult {
      exit_code: 1,
      stdout: """
        Lengths added: 1.

        Check these lengths:
          3 Across ON: Not off since the Armada (1588)
            the answer's length is 2
          4 Down NET: Trap (1, 3)
            the answer's length is 3
          5 Across BOWELS: Depths (4)
            the answer's length is 6

        Needs attention:
          2 Down TOWEL: Dryer for a wet [1?] Across (5)
            [1?] Across is flagged, so check what it should point to

        """,
    }

    expect run_command("lengths d.txt") == refusal("d.txt: this isn't a .puz crossword")
    expect run_command("lengths e.puz") == refusal("e.puz: no such file or folder")
    expect read_file_bytes("e.puz") is none
  })
}

test "a wrong length doesn't stop a puzzle being finished" with scenarios {
  with_puzzle(() => {
    _ = run_command("clue a.puz 1A 'Pet (4)'")
    expect run_command("lengths a.puz") == CommandResult {
      stdout: "Lengths added: 3.\n\nCheck these lengths:\n  1 Across CAT: Pet (4)\n"
        + "    the answer's length is 3\n\n{finished}",
    }
  })
}

test "after lengths, a blank clue still needs writing, and can still be recalled" with scenarios {
  with_puzzle(() => {
    _ = run_command("build a.txt -o c.puz")
    _ = run_command("clue a.puz 1A ' '")
    expect run_command("lengths a.puz") == CommandResult {
      exit_code: 1,
      stdout: "Lengths added: 3.\n\nNeeds attention:\n  1 Across CAT:\n    needs a clue\n",
    }

    expect run_command("recall a.puz c.puz")
      == CommandResult { stdout: "Recalled:\n  1 Across CAT: Pet\n    from c.puz\n\n" + finished }
  })
}

test "lengths changes nothing in the file but its clues" with scenarios {
  with_puzzle(() => {
    var file = stored("a.puz")
    file.author = "Ann"
    file.copyright = "© Bo"
    file.notes = "Easy"
    save_with_progress("a.puz", edit file)
    expect run_command("lengths a.puz").exit_code == 0
    file.clues = ["Pet (3)", "Taxi (3)", "Dryer for a wet 1-Across (5)", "Gut (5)"]
    expect stored("a.puz") == file
  })
}

test "lengths leaves every byte if no clue changes" with scenarios {
  with_puzzle(() => {
    _ = run_command("lengths a.puz")
    bytes = concat(["preamble", damage("Gut", 'H'), "\r\n"])
    write_file("a.puz", bytes)
    expect run_command("lengths a.puz --ignore-checksums")
      == CommandResult { stdout: "Lengths added: 0.\n\n" + finished }
    expect read_file_bytes("a.puz") == bytes
  })
}

const has_preamble = "it has other data before the puzzle's header, which saving would destroy"

test "an archive that ends with a puzzle is never saved over" with scenarios {
  command = each("clue one.tar 1A Pet", "lengths one.tar", "recall one.tar one.puz")
  with_drafts(() => {
    puzzle = bytes_of("now.puz")
    archive = concat(["notes.txt\u{0}My notes\n\u{0}now.puz\u{0}", puzzle, "\u{0}".repeat(512)])
    write_file("one.tar", archive)
    expect run_command(command + each("", " --ignore-checksums"))
      == refusal("one.tar: {has_preamble}")
    expect read_file_bytes("one.tar") == archive
    expect run_command("check one.tar") == run_command("check now.puz")
  })
}

test "one byte before the header is enough to refuse clue, even with the same text" with scenarios {
  with_puzzle(() => {
    bytes = concat([each("\u{0}", "\n"), bytes_of("a.puz")])
    write_file("a.puz", bytes)
    expect run_command("clue a.puz 1A Pet") == refusal("a.puz: {has_preamble}")
    expect read_file_bytes("a.puz") == bytes
  })
}

test "a puzzle in an archive can still be revised, or recalled from" with scenarios {
  with_puzzle(() => {
    write_file("one.tar", concat(["notes", bytes_of("a.puz")]))
    expect run_command("revise one.tar --set r2c2=# -o b.puz").exit_code == 0
    expect read_file_bytes("b.puz") == read_file_bytes("a.puz")
    expect run_command("clue b.puz 1A ' '").exit_code == 1
    expect run_command("recall b.puz one.tar").exit_code == 0
  })
}

test "numbers that only look like mentions are flagged, there and back" with scenarios {
  with_puzzle(() => {
    build_for_moving(
      "Notes: Prize puzzle No. 3\\n\\nAcross clues each have a misprint\nGrid:\n{small_grid}"
        + "Across:\n1. With 3-Across, AC/DC hit\n3. U\u{2011}2 or 4-Down, e.g.\n5. With 4 - a phrase\n"
        + "Down:\n1. Like 1,500 or 3-Across\n2. With 1-Across, Down Under greeting\n4. See 1-Across, -Down\n"
    )
    expect run_command("revise c.puz --grid moved.txt -o c2.puz") == CommandResult {
      exit_code: 1,
      stdout: """
        Kept 6 of 6 clues.

        Mentions changed:
          Notes: Prize puzzle No. [3?]\\n\\nAcross clues each have a misprint
          3 Across CAT: With 1-Across, AC/DC hit
          3 Down CAB: Like [1?],500 or 1-Across
          4 Down TOWEL: With 3-Across, Down Under greeting
          1 Across ON: U\u{2011}[2?] or 2-Down, e.g.
          2 Down NET: See [1?]-Across, -Down
          5 Across BOWELS: With [4?] - a phrase

        Needs attention:
          Notes: Prize puzzle No. [3?]\\n\\nAcross clues each have a misprint
            [3?] is flagged, so check what it should point to
          1 Across ON: U\u{2011}[2?] or 2-Down, e.g.
            [2?] or 2-Down is flagged, so check what it should point to
          2 Down NET: See [1?]-Across, -Down
            [1?]-Across, -Down is flagged, so check what it should point to
          3 Down CAB: Like [1?],500 or 1-Across
            [1?],500 or 1-Across is flagged, so check what it should point to
          5 Across BOWELS: With [4?] - a phrase
            [4?] is flagged, so check what it should point to

        """,
    }

    write_file("first.txt", small_grid)
    expect run_command("revise c2.puz --grid first.txt -o c3.puz") == CommandResult {
      exit_code: 1,
      stdout: """
        Kept 6 of 6 clues.

        Mentions changed:
          3 Across ON: U\u{2011}[2?] or 4-Down, e.g.
          1 Across CAT: With 3-Across, AC/DC hit
          1 Down CAB: Like [1?],500 or 3-Across
          2 Down TOWEL: With 1-Across, Down Under greeting

        Needs attention:
          Notes: Prize puzzle No. [3?]\\n\\nAcross clues each have a misprint
            [3?] is flagged, so check what it should point to
          1 Down CAB: Like [1?],500 or 3-Across
            [1?],500 or 3-Across is flagged, so check what it should point to
          3 Across ON: U\u{2011}[2?] or 4-Down, e.g.
            [2?] or 4-Down is flagged, so check what it should point to
          4 Down NET: See [1?]-Across, -Down
            [1?]-Across, -Down is flagged, so check what it should point to
          5 Across BOWELS: With [4?] - a phrase
            [4?] is flagged, so check what it should point to

        """,
    }
  })
}

test "only real mentions have to name an answer" with scenarios {
  with_puzzle(() => {
    write_file("moved.txt", moved_grid)
    write_file(
      "f.txt",
      "Notes: Prize puzzle No. 412\\nAcross clues are plain\nGrid:\n{small_grid}"
        + "Across:\n1. With 4-Across, AC/DC hit\n3. $1,500 or 3-Across\n5. With 99-Across, Down Under greeting\n"
        + "Down:\n1. Like 1,000 or 3-Across\n2. Catch\u{2013}22 or 4-Down\n4. Size 4-A\n",
    )
    expect run_command("build f.txt -o f.puz") == CommandResult {
      exit_code: 1,
      stdout: """
        Needs attention:
          1 Across CAT: With 4-Across, AC/DC hit
            the grid has no 4 Across
          5 Across BOWELS: With 99-Across, Down Under greeting
            the grid has no 99 Across

        """,
    }

    expect run_command("revise f.puz --grid moved.txt -o f2.puz") == CommandResult {
      exit_code: 1,
      stdout: """
        Kept 6 of 6 clues.

        Mentions changed:
          3 Across CAT: With [4?]-Across, AC/DC hit
          3 Down CAB: Like 1,000 or 1-Across
          4 Down TOWEL: Catch\u{2013}22 or 2-Down
          1 Across ON: $1,500 or 1-Across
          5 Across BOWELS: With [99?]-Across, Down Under greeting

        Needs attention:
          3 Across CAT: With [4?]-Across, AC/DC hit
            [4?]-Across is flagged, so check what it should point to
          5 Across BOWELS: With [99?]-Across, Down Under greeting
            [99?]-Across is flagged, so check what it should point to

        """,
    }
  })
}

test "a list is renumbered, but not a number with two directions or none" with scenarios {
  with_puzzle(() => {
    build_for_moving(
      "Notes: Start at 3\\nAcross\nGrid:\n{small_grid}"
        + "Across:\n1. Mouser\n3. See 1 Across, Down\n5. Depths\n"
        + "Down:\n1. Like 1 and 3-Across\n2. B\u{2010}2 or 4-Down\n4. See 1 Across and Down\n"
    )
    expect run_command("revise c.puz --grid moved.txt -o c2.puz") == CommandResult {
      exit_code: 1,
      stdout: """
        Kept 6 of 6 clues.

        Mentions changed:
          Notes: Start at [3?]\\nAcross
          3 Down CAB: Like 3 and 1-Across
          4 Down TOWEL: B\u{2010}[2?] or 2-Down
          1 Across ON: See [1?] Across, Down
          2 Down NET: See [1?] Across and Down

        Needs attention:
          Notes: Start at [3?]\\nAcross
            [3?] is flagged, so check what it should point to
          1 Across ON: See [1?] Across, Down
            [1?] Across, Down is flagged, so check what it should point to
          2 Down NET: See [1?] Across and Down
            [1?] Across and Down is flagged, so check what it should point to
          4 Down TOWEL: B\u{2010}[2?] or 2-Down
            [2?] or 2-Down is flagged, so check what it should point to

        """,
    }
  })
}

const turns_text = "Title: Turns\nNotes: Link 1A and D\nGrid:\nCAT\nA#(O)\nBO[WEL]\n"
  + "Across:\n1. Pet, unlike 3 Across\n3. Gut\nDown:\n1. Taxi\n2. Dryer for a wet 1-Across\n"

// Runs a test's commands on a machine that has s.puz, whose notes mention both of square 1's
// answers. None of them may change that file.
fn with_turns(scene: fn()) {
  scenarios.run(main, autostart: false, files: [("s.txt", turns_text)], () => {
    expect run_command("build s.txt -o s.puz") == CommandResult { stdout: finished }
    built = read_file_bytes("s.puz")
    scene()
    expect read_file_bytes("s.puz") == built
  })
}

test "--replace doesn't let --set overwrite the original" with scenarios {
  with_turns(() => {
    expect run_command("revise s.puz --set r2c1=O -o s.puz --replace")
      == refusal("s.puz: this is an input, so choose another name for the output")
  })
}

test "print puts the boxes between the notes and the clues" with scenarios {
  with_turns(() => {
    expect run_command("print s.puz --boxes") == CommandResult {
      stdout: """
        Title: Turns
        Notes: Link 1A and D

        +---+---+-----+
        |1  |   |2    |
        | C | A | T   |
        +---+---+-----+
        |   |###|     |
        | A |###|(O)  |
        +---+---+-----+
        |3  |   |     |
        | B | O | WEL |
        +---+---+-----+

        Across:
        1 CAT: Pet, unlike 3 Across
        3 BOWEL: Gut

        Down:
        1 CAB: Taxi
        2 TOWEL: Dryer for a wet 1-Across

        """,
    }
  })
}

test "a turned grid turns each mention, but flags one that has both directions" with scenarios {
  with_turns(() => {
    write_file("flip.txt", "CAB\nA#O\nT(O)[WEL]\n")
    expect run_command("revise s.puz --grid flip.txt -o flip.puz") == CommandResult {
      exit_code: 1,
      stdout: """
        Kept 4 of 4 clues.

        Mentions changed:
          Notes: Link [1?]A and D
          1 Down CAT: Pet, unlike 2 Down
          3 Across TOWEL: Dryer for a wet 1-Down

        Needs attention:
          Notes: Link [1?]A and D
            [1?]A and D is flagged, so check what it should point to

        """,
    }
  })
}

test "an answer that's now repeated loses its clue, and a mention of it is flagged" with scenarios {
  with_turns(() => {
    write_file("twice.txt", "CAT#CAT#BOWEL\n")
    expect run_command("revise s.puz --grid twice.txt -o twice.puz") == CommandResult {
      exit_code: 1,
      stdout: """
        Kept 1 of 4 clues.

        Mentions changed:
          Notes: Link [1?]A and D

        Set aside, from these places in the old grid:
          1 Across CAT: Pet, unlike 3 Across
            this answer is repeated, so its match is unclear
          1 Down CAB: Taxi
            this answer is no longer in the grid
          2 Down TOWEL: Dryer for a wet [1?]-Across
            this answer is no longer in the grid

        Needs attention:
          Notes: Link [1?]A and D
            [1?]A and D is flagged, so check what it should point to
          1 Across CAT:
            needs a clue
          2 Across CAT:
            needs a clue

        """,
    }
  })
}

test "clue can replace a flag with a mention of nothing, which check then lists" with scenarios {
  with_turns(() => {
    expect run_command("revise s.puz --set r2c1=O -o cob.puz") == CommandResult {
      exit_code: 1,
      stdout: """
        Kept 3 of 4 clues.

        Mentions changed:
          Notes: Link [1?]A and D

        Set aside, from these places in the old grid:
          1 Down CAB: Taxi
            this answer is no longer in the grid

        Needs attention:
          Notes: Link [1?]A and D
            [1?]A and D is flagged, so check what it should point to
          1 Down COB:
            needs a clue

        """,
    }

    concerns = """
      Needs attention:
        Notes: Start at 2 Across
          the grid has no 2 Across
        1 Down COB:
          needs a clue

      """
    expect run_command("clue cob.puz notes 'Start at 2 Across'") == CommandResult {
      exit_code: 1,
      stdout: "Replaced:\n  Notes: Link [1?]A and D\n\n" + concerns,
    }

    expect run_command("check cob.puz") == CommandResult { exit_code: 1, stdout: concerns }
  })
}
