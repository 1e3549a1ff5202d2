// The tests of build, and print and check, which read back what it wrote.
import server/scenarios { CommandResult, read_file, read_file_bytes, run_command, write_file }
import ../main { finished, refusal, typed, with_puzzle, with_turns }

test "print gives back what was built" with scenarios {
  with_puzzle(() => {
    expect run_command("print a.puz") == CommandResult { stdout: typed }
    expect run_command("print a.puz --grid") == CommandResult { stdout: "(C)AT\nA#O\nBO[WEL]\n" }
  })
}

test "print can draw the grid with its numbers" with scenarios {
  boxes = """
    +---+---+-----+
    |1  |   |2    |
    |(C)| A | T   |
    +---+---+-----+
    |   |###|     |
    | A |###| O   |
    +---+---+-----+
    |3  |   |     |
    | B | O | WEL |
    +---+---+-----+

    """
  with_puzzle(() => {
    expect run_command("print a.puz --grid --boxes") == CommandResult { stdout: boxes }
    expect run_command("print a.puz --boxes")
      == CommandResult { stdout: typed.replace("Grid:\n(C)AT\nA#O\nBO[WEL]\n", boxes) }
  })
}

test "print puts the boxes between the notes and the clues" with scenarios {
  with_turns(() => {
    expect run_command("print s.puz --boxes") == CommandResult {
      stdout: """
        Title: Turns
        Notes: Link 1A and D

        +---+---+-----+
        |1  |   |2    |
        | C | A | T   |
        +---+---+-----+
        |   |###|     |
        | A |###|(O)  |
        +---+---+-----+
        |3  |   |     |
        | B | O | WEL |
        +---+---+-----+

        Across:
        1 CAT: Pet, unlike 3 Across
        3 BOWEL: Gut

        Down:
        1 CAB: Taxi
        2 TOWEL: Dryer for a wet 1-Across

        """,
    }
  })
}

test "build and check say whether a puzzle is finished" with scenarios {
  with_puzzle(() => {
    expect run_command("check a.puz") == CommandResult { stdout: finished }
    draft = CommandResult {
      exit_code: 1,
      stdout: "Needs attention:\n  1 Across AB:\n    needs a clue\n",
    }

    expect run_command("build blank.txt -o b.puz") == draft
    expect run_command("check b.puz") == draft
  })
}

test "build overwrites a file only when asked, and never its input" with scenarios {
  with_puzzle(() => {
    expect run_command("build blank.txt -o a.puz")
      == refusal("a.puz: it already exists (--replace overwrites it)")
    expect run_command("print a.puz").stdout == typed
    expect run_command("build a.txt -o ./a.txt --replace")
      == refusal("./a.txt: this is an input, so choose another name for the output")
    expect read_file("a.txt") == typed
    _ = run_command("build blank.txt -o a.puz --replace")
    expect run_command("print a.puz --grid").stdout == "AB\n"
  })
}

test "bad input is refused, and nothing is written" with scenarios {
  with_puzzle(() => {
    write_file("bad.txt", "Grid:\nAB\nC")
    expect run_command("build bad.txt -o b.puz")
      == refusal("bad.txt: line 3: this row has 1 square, but the first has 2")
    write_file("zero.txt", "Grid:\nAB\nAcross:\n1. " + `\u{0}`)
    expect run_command("build zero.txt -o b.puz")
      == refusal("b.puz: a .puz file can't hold text with a zero byte in it")
    expect read_file_bytes("b.puz") is none
    expect run_command("print a.txt") == refusal("a.txt: this isn't a .puz crossword")
    expect run_command("print x") == refusal("x: no such file or folder")
  })
}
