// The tests of clue.
import server/scenarios { CommandResult, read_file_bytes, run_command, write_file }
import ../main {
  about_lines, finished, refusal, save_with_progress, stored, typed, with_puzzle, with_turns,
}

test "clue changes one text and nothing else, and shows what it replaced" with scenarios {
  (place, name, was) = each(
    ("title", "Title", "For 3-Across"),
    ("notes", "Notes", "See 2 Down"),
    ("1A", "1 Across CAT", "Pet"),
    ("1D", "1 Down CAB", "Taxi"),
  )

  with_puzzle(() => {
    text = typed.replace("Title: Café\n", about_lines)
    write_file("c.txt", text)
    _ = run_command("build c.txt -o c.puz")
    expect run_command("clue c.puz {place} New")
      == CommandResult { stdout: "Replaced:\n  {name}: {was}\n\n" + finished }
    expect run_command("print c.puz").stdout == text.replace(": {was}\n", ": New\n")
  })
}

test "writing the missing and flagged clues finishes a revision" with scenarios {
  with_puzzle(() => {
    _ = run_command("revise a.puz --set r1c1=# -o b.puz")
    expect run_command("clue b.puz 1a Near").exit_code == 1
    expect run_command("clue b.puz '3 Down' '-solute start'").exit_code == 1
    expect run_command("clue b.puz 2-Down 'Dryer ♥'") == CommandResult {
      stdout: "Replaced:\n  2 Down TOWEL: Dryer for a wet [1?]-Across\n\n" + finished,
    }

    expect run_command("clue b.puz title 'See 9 Down'").exit_code == 1
    expect run_command(`clue b.puz notes 'a\nb'`).exit_code == 1
    expect run_command("print b.puz").stdout
      == "Title: See 9 Down\nNotes: a\\nb\n\nGrid:\n#AT\nA#O\nBO[WEL]\n\nAcross:\n1 AT: Near\n4 BOWEL: Gut\n"
        + "\nDown:\n2 TOWEL: Dryer ♥\n3 AB: -solute start\n"
  })
}

test "clue can replace a flag with a mention of nothing, which check then lists" with scenarios {
  with_turns(() => {
    expect run_command("revise s.puz --set r2c1=O -o cob.puz") == CommandResult {
      exit_code: 1,
      stdout: """
        Kept 3 of 4 clues.

        Mentions changed:
          Notes: Link [1?]A and D

        Set aside, from these places in the old grid:
          1 Down CAB: Taxi
            this answer is no longer in the grid

        Needs attention:
          Notes: Link [1?]A and D
            [1?]A and D is flagged, so check what it should point to
          1 Down COB:
            needs a clue

        """,
    }

    concerns = """
      Needs attention:
        Notes: Start at 2 Across
          the grid has no 2 Across
        1 Down COB:
          needs a clue

      """
    expect run_command("clue cob.puz notes 'Start at 2 Across'") == CommandResult {
      exit_code: 1,
      stdout: "Replaced:\n  Notes: Link [1?]A and D\n\n" + concerns,
    }

    expect run_command("check cob.puz") == CommandResult { exit_code: 1, stdout: concerns }
  })
}

test "thousands before a mention don't stop a puzzle being finished" with scenarios {
  with_puzzle(() => {
    amount = each("1,500", "$1,500", "1,000,500")
    expect run_command("clue a.puz 1A 'Like {amount} or 3-Across'")
      == CommandResult { stdout: "Replaced:\n  1 Across CAT: Pet\n\n" + finished }
  })
}

test "a mention of nothing is caught when the next words begin like a direction" with scenarios {
  with_puzzle(() => {
    clue = "With 4-Across, {each("AC/DC hit", "Down Under greeting")}"
    expect run_command("clue a.puz 1A '{clue}'") == CommandResult {
      exit_code: 1,
      stdout: "Replaced:\n  1 Across CAT: Pet\n\n"
        + "Needs attention:\n  1 Across CAT: {clue}\n    the grid has no 4 Across\n",
    }
  })
}

test "clue keeps a solver's progress and sections that it doesn't know" with scenarios {
  with_puzzle(() => {
    var file = stored("a.puz")
    save_with_progress("a.puz", edit file)
    expect run_command("clue a.puz 1D Hack").exit_code == 0
    file.clues[1] = "Hack"
    expect stored("a.puz") == file
  })
}

test "clue refuses a place or a file that isn't there" with scenarios {
  with_puzzle(() => {
    expect run_command("clue a.puz 2A x") == refusal("a.puz: it has no clue called 2A")
    expect run_command("clue a.txt 1A x") == refusal("a.txt: this isn't a .puz crossword")
    expect run_command("clue b.puz 1A x") == refusal("b.puz: no such file or folder")
    expect run_command("print a.puz").stdout == typed and read_file_bytes("b.puz") is none
  })
}
