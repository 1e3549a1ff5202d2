// The tests of lengths.
import server/scenarios { CommandResult, read_file_bytes, run_command, write_file }
import ../main {
  build_for_moving, damage, finished, refusal, save_with_progress, small_grid, stored, with_puzzle,
}

test "lengths adds each missing length once, and a revision keeps them" with scenarios {
  with_puzzle(() => {
    build_for_moving(
      "Title: Small Change\nNotes: Start at 3 Across\nGrid:\n{small_grid}"
        + "Across:\n1. Mouser\n3. Not off (1,1)\n5. Depths\n"
        + "Down:\n1. Taxi (abbr.)\n2. Dryer (3) for a wet 1 Across\n4. See 5 Across\n"
    )
    expect run_command("lengths c.puz")
      == CommandResult { stdout: "Lengths added: 5.\n\n" + finished }
    expect run_command("lengths c.puz")
      == CommandResult { stdout: "Lengths added: 0.\n\n" + finished }
    expect run_command("print c.puz") == CommandResult {
      stdout: """
        Title: Small Change
        Notes: Start at 3 Across

        Grid:
        {small_grid}
        Across:
        1 CAT: Mouser (3)
        3 ON: Not off (1,1)
        5 BOWELS: Depths (6)

        Down:
        1 CAB: Taxi (abbr.) (3)
        2 TOWEL: Dryer (3) for a wet 1 Across (5)
        4 NET: See 5 Across (3)

        """,
    }

    expect run_command("revise c.puz --grid moved.txt -o c2.puz") == CommandResult {
      exit_code: 1,
      stdout: """
        Kept 6 of 6 clues.

        Mentions changed:
          Notes: Start at 1 Across
          4 Down TOWEL: Dryer ([3?]) for a wet 3 Across (5)

        Needs attention:
          4 Down TOWEL: Dryer ([3?]) for a wet 3 Across (5)
            [3?] is flagged, so check what it should point to

        """,
    }
  })
}

test "lengths lists those that don't add up, and then gives the verdict" with scenarios {
  with_puzzle(() => {
    write_file(
      "d.txt",
      "Grid:\n{small_grid}Across:\n1. Mouser(3)\n3. Not off since the Armada (1588)\n5. Depths (4)\n"
        + "Down:\n1. Taxi (1-2)\n2. Dryer for a wet [1?] Across\n4. Trap (1, 3)\n",
    )
    expect run_command("build d.txt -o d.puz") == CommandResult {
      exit_code: 1,
      stdout: "Needs attention:\n  2 Down TOWEL: Dryer for a wet [1?] Across\n"
        + "    [1?] Across is flagged, so check what it should point to\n",
    }

    expect run_command("lengths d.puz") == CommandResult {
      exit_code: 1,
      stdout: """
        Lengths added: 1.

        Check these lengths:
          3 Across ON: Not off since the Armada (1588)
            the answer's length is 2
          4 Down NET: Trap (1, 3)
            the answer's length is 3
          5 Across BOWELS: Depths (4)
            the answer's length is 6

        Needs attention:
          2 Down TOWEL: Dryer for a wet [1?] Across (5)
            [1?] Across is flagged, so check what it should point to

        """,
    }

    expect run_command("lengths d.txt") == refusal("d.txt: this isn't a .puz crossword")
    expect run_command("lengths e.puz") == refusal("e.puz: no such file or folder")
    expect read_file_bytes("e.puz") is none
  })
}

test "a wrong length doesn't stop a puzzle being finished" with scenarios {
  with_puzzle(() => {
    _ = run_command("clue a.puz 1A 'Pet (4)'")
    expect run_command("lengths a.puz") == CommandResult {
      stdout: "Lengths added: 3.\n\nCheck these lengths:\n  1 Across CAT: Pet (4)\n"
        + "    the answer's length is 3\n\n{finished}",
    }
  })
}

test "after lengths, a blank clue still needs writing, and can still be recalled" with scenarios {
  with_puzzle(() => {
    _ = run_command("build a.txt -o c.puz")
    _ = run_command("clue a.puz 1A ' '")
    expect run_command("lengths a.puz") == CommandResult {
      exit_code: 1,
      stdout: "Lengths added: 3.\n\nNeeds attention:\n  1 Across CAT:\n    needs a clue\n",
    }

    expect run_command("recall a.puz c.puz")
      == CommandResult { stdout: "Recalled:\n  1 Across CAT: Pet\n    from c.puz\n\n" + finished }
  })
}

test "lengths changes nothing in the file but its clues" with scenarios {
  with_puzzle(() => {
    var file = stored("a.puz")
    file.author = "Ann"
    file.copyright = "© Bo"
    file.notes = "Easy"
    save_with_progress("a.puz", edit file)
    expect run_command("lengths a.puz").exit_code == 0
    file.clues = ["Pet (3)", "Taxi (3)", "Dryer for a wet 1-Across (5)", "Gut (5)"]
    expect stored("a.puz") == file
  })
}

test "lengths leaves every byte if no clue changes" with scenarios {
  with_puzzle(() => {
    _ = run_command("lengths a.puz")
    bytes = concat(["preamble", damage("Gut", 'H'), "\r\n"])
    write_file("a.puz", bytes)
    expect run_command("lengths a.puz --ignore-checksums")
      == CommandResult { stdout: "Lengths added: 0.\n\n" + finished }
    expect read_file_bytes("a.puz") == bytes
  })
}
