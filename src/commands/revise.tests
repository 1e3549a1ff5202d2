// The tests of revise: which clues it keeps, what it reports and what it refuses.
import server/scenarios { CommandResult, read_file_bytes, run_command, write_file }
import ../main {
  about_lines, build_for_moving, finished, moved_grid, refusal, typed, with_puzzle, with_turns,
}

test "revise writes the new puzzle, and accounts for every clue" with scenarios {
  with_puzzle(() => {
    expect run_command("revise a.puz --set r1c1=# -o b.puz") == CommandResult {
      exit_code: 1,
      stdout: """
        Kept 2 of 4 clues.

        Mentions changed:
          2 Down TOWEL: Dryer for a wet [1?]-Across

        Set aside, from these places in the old grid:
          1 Across CAT: Pet
            this answer is no longer in the grid
          1 Down CAB: Taxi
            this answer is no longer in the grid

        Needs attention:
          1 Across AT:
            needs a clue
          2 Down TOWEL: Dryer for a wet [1?]-Across
            [1?]-Across is flagged, so check what it should point to
          3 Down AB:
            needs a clue

        """,
    }

    expect run_command("print b.puz").stdout.contains("4 BOWEL: Gut")
    expect run_command("print a.puz").stdout == typed
  })
}

// The grid of a.puz, with Across and Down swapped.
const flipped_grid = "(C)AB\nA#O\nTO[WEL]"

test "revise keeps the credits, circles and rebuses, and updates the title and notes"
    with scenarios {
  with_puzzle(() => {
    write_file("c.txt", typed.replace("Title: Café\n", about_lines))
    write_file("grid", flipped_grid)
    _ = run_command("build c.txt -o c.puz")
    expect run_command("revise c.puz --grid grid -o b.puz").stdout
      .contains("Mentions changed:\n  Title: For 2-Down\n  Notes: See 3 Across\n")
    expect run_command("print b.puz").stdout.starts_with(
      "Title: For 2-Down\nAuthor: Ann, 3 Across\nCopyright: © 2 Down\nNotes: See 3 Across\n"
        + "\nGrid:\n{flipped_grid}\n"
    )
  })
}

test "a flipped grid is still finished" with scenarios {
  with_puzzle(() => {
    write_file("grid", flipped_grid)
    expect run_command("revise a.puz --grid grid -o b.puz") == CommandResult {
      stdout: "Kept 4 of 4 clues.\n\nMentions changed:\n  3 Across TOWEL: Dryer for a wet 1-Down\n\n"
        + finished,
    }
  })
}

test "a turned grid turns each mention, but flags one that has both directions" with scenarios {
  with_turns(() => {
    write_file("flip.txt", "CAB\nA#O\nT(O)[WEL]\n")
    expect run_command("revise s.puz --grid flip.txt -o flip.puz") == CommandResult {
      exit_code: 1,
      stdout: """
        Kept 4 of 4 clues.

        Mentions changed:
          Notes: Link [1?]A and D
          1 Down CAT: Pet, unlike 2 Down
          3 Across TOWEL: Dryer for a wet 1-Down

        Needs attention:
          Notes: Link [1?]A and D
            [1?]A and D is flagged, so check what it should point to

        """,
    }
  })
}

test "a clue with no clear match is set aside with its mentions updated" with scenarios {
  with_puzzle(() => {
    write_file("grid", "TOWEL#TOWEL#DOG")
    result =
      run_command("revise a.puz --grid grid --set r1c13=C --set r1c14=A --set r1c15=T -o b.puz")
    expect result.stdout.contains(
      "  2 Down TOWEL: Dryer for a wet 3-Across\n    this answer is repeated, so its match is unclear\n"
    )
  })
}

test "an answer that's now repeated loses its clue, and a mention of it is flagged" with scenarios {
  with_turns(() => {
    write_file("twice.txt", "CAT#CAT#BOWEL\n")
    expect run_command("revise s.puz --grid twice.txt -o twice.puz") == CommandResult {
      exit_code: 1,
      stdout: """
        Kept 1 of 4 clues.

        Mentions changed:
          Notes: Link [1?]A and D

        Set aside, from these places in the old grid:
          1 Across CAT: Pet, unlike 3 Across
            this answer is repeated, so its match is unclear
          1 Down CAB: Taxi
            this answer is no longer in the grid
          2 Down TOWEL: Dryer for a wet [1?]-Across
            this answer is no longer in the grid

        Needs attention:
          Notes: Link [1?]A and D
            [1?]A and D is flagged, so check what it should point to
          1 Across CAT:
            needs a clue
          2 Across CAT:
            needs a clue

        """,
    }
  })
}

// The answers of `small_grid` with more circles, and clues whose numbers no revision should flag.
const circles_and_plain_numbers = "Title: 3D Special\nGrid:\nCAT#ON\n(A)#O##(E)\nBO(WEL)S#T\n"
  + "Across:\n1. U2's 3rd mouser (3)\n3. Not 4% off (1,1)\n5. Depths of 2,000 leagues (4-2)\n"
  + "Down:\n1. Ride for $4 at 3:10 (3)\n2. Dryer, 2.5 feet long, for 003\n4. Trap for 5 (1, 2)\n"

test "--set keeps the circle under a new letter" with scenarios {
  with_puzzle(() => {
    build_for_moving(circles_and_plain_numbers)
    changes = "--set r2c6=U --set 'r3c3=[WEL]' --set r2c1=# --set 'r1c1=(C)'"
    expect run_command("revise c.puz {changes} -o b.puz") == CommandResult {
      exit_code: 1,
      stdout: """
        Kept 4 of 6 clues.

        Set aside, from these places in the old grid:
          1 Down CAB: Ride for $4 at 3:10 (3)
            this answer is no longer in the grid
          4 Down NET: Trap for 5 (1, 2)
            this answer is no longer in the grid

        Needs attention:
          4 Down NUT:
            needs a clue

        """,
    }

    expect run_command("print b.puz --grid")
      == CommandResult { stdout: "(C)AT#ON\n##O##(U)\nBO(WEL)S#T\n" }
  })
}

test "--set goes by the circles of --grid, and ordinary numbers stay as they are" with scenarios {
  with_puzzle(() => {
    build_for_moving(circles_and_plain_numbers)
    expect run_command("revise c.puz --grid moved.txt --set r2c2=E --set r2c6=O -o b.puz")
      == CommandResult { stdout: "Kept 6 of 6 clues.\n\n" + finished }
    expect run_command("print b.puz --grid") == CommandResult { stdout: moved_grid }
  })
}

test "revise never overwrites what it reads, and refuses a wrong change" with scenarios {
  with_puzzle(() => {
    write_file("grid", "AB")
    input = each("a.puz", "grid")
    expect run_command("revise a.puz --grid grid -o {input} --replace")
      == refusal("{input}: this is an input, so choose another name for the output")
    expect run_command("revise a.puz --set r4c1=A -o b.puz")
      == refusal("--set r4c1=A is outside the grid, which ends at r3c3")
    expect run_command("revise a.puz --grid a.txt -o b.puz")
      == refusal("a.txt: line 1: square 6 should look like A, #, [HEART] or (A)")
    expect run_command("revise a.puz -o b.puz").stderr.contains("revise needs --grid or --set")
    expect run_command("print a.puz").stdout == typed and read_file_bytes("b.puz") is none
  })
}

test "--replace doesn't let --set overwrite the original" with scenarios {
  with_turns(() => {
    expect run_command("revise s.puz --set r2c1=O -o s.puz --replace")
      == refusal("s.puz: this is an input, so choose another name for the output")
  })
}
