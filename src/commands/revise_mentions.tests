// The tests of revise, on clues whose numbers may or may not be mentions.
import server/scenarios { CommandResult, run_command, write_file }
import ../main { build_for_moving, moved_grid, small_grid, with_puzzle }

test "revise flags and lists bare numbers whose answers have moved" with scenarios {
  with_puzzle(() => {
    build_for_moving(
      "Title: Apollo 3\nNotes: Start at 3-Acr.\nGrid:\n{small_grid}"
        + "Across:\n1. With 3, a phrase\n3. See also 5\n5. See 3, 4 Down\n"
        + "Down:\n1. 2's ride (3)\n2. Neither 1 nor 4 Down\n4. Catch-22\n"
    )
    expect run_command("revise c.puz --grid moved.txt -o b.puz") == CommandResult {
      exit_code: 1,
      stdout: """
        Kept 6 of 6 clues.

        Mentions changed:
          Title: Apollo [3?]
          Notes: Start at [3?]-Acr.
          3 Across CAT: With [3?], a phrase
          3 Down CAB: [2?]'s ride (3)
          4 Down TOWEL: Neither [1?] nor 2 Down
          5 Across BOWELS: See [3?], 2 Down

        Needs attention:
          Title: Apollo [3?]
            [3?] is flagged, so check what it should point to
          Notes: Start at [3?]-Acr.
            [3?] is flagged, so check what it should point to
          3 Across CAT: With [3?], a phrase
            [3?] is flagged, so check what it should point to
          3 Down CAB: [2?]'s ride (3)
            [2?] is flagged, so check what it should point to
          4 Down TOWEL: Neither [1?] nor 2 Down
            [1?] is flagged, so check what it should point to
          5 Across BOWELS: See [3?], 2 Down
            [3?], 2 Down is flagged, so check what it should point to

        """,
    }
  })
}

test "numbers that only look like mentions are flagged, there and back" with scenarios {
  with_puzzle(() => {
    build_for_moving(
      "Notes: Prize puzzle No. 3\\n\\nAcross clues each have a misprint\nGrid:\n{small_grid}"
        + "Across:\n1. With 3-Across, AC/DC hit\n3. U\u{2011}2 or 4-Down, e.g.\n5. With 4 - a phrase\n"
        + "Down:\n1. Like 1,500 or 3-Across\n2. With 1-Across, Down Under greeting\n4. See 1-Across, -Down\n"
    )
    expect run_command("revise c.puz --grid moved.txt -o c2.puz") == CommandResult {
      exit_code: 1,
      stdout: """
        Kept 6 of 6 clues.

        Mentions changed:
          Notes: Prize puzzle No. [3?]\\n\\nAcross clues each have a misprint
          3 Across CAT: With 1-Across, AC/DC hit
          3 Down CAB: Like [1?],500 or 1-Across
          4 Down TOWEL: With 3-Across, Down Under greeting
          1 Across ON: U\u{2011}[2?] or 2-Down, e.g.
          2 Down NET: See [1?]-Across, -Down
          5 Across BOWELS: With [4?] - a phrase

        Needs attention:
          Notes: Prize puzzle No. [3?]\\n\\nAcross clues each have a misprint
            [3?] is flagged, so check what it should point to
          1 Across ON: U\u{2011}[2?] or 2-Down, e.g.
            [2?] or 2-Down is flagged, so check what it should point to
          2 Down NET: See [1?]-Across, -Down
            [1?]-Across, -Down is flagged, so check what it should point to
          3 Down CAB: Like [1?],500 or 1-Across
            [1?],500 or 1-Across is flagged, so check what it should point to
          5 Across BOWELS: With [4?] - a phrase
            [4?] is flagged, so check what it should point to

        """,
    }

    write_file("first.txt", small_grid)
    expect run_command("revise c2.puz --grid first.txt -o c3.puz") == CommandResult {
      exit_code: 1,
      stdout: """
        Kept 6 of 6 clues.

        Mentions changed:
          3 Across ON: U\u{2011}[2?] or 4-Down, e.g.
          1 Across CAT: With 3-Across, AC/DC hit
          1 Down CAB: Like [1?],500 or 3-Across
          2 Down TOWEL: With 1-Across, Down Under greeting

        Needs attention:
          Notes: Prize puzzle No. [3?]\\n\\nAcross clues each have a misprint
            [3?] is flagged, so check what it should point to
          1 Down CAB: Like [1?],500 or 3-Across
            [1?],500 or 3-Across is flagged, so check what it should point to
          3 Across ON: U\u{2011}[2?] or 4-Down, e.g.
            [2?] or 4-Down is flagged, so check what it should point to
          4 Down NET: See [1?]-Across, -Down
            [1?]-Across, -Down is flagged, so check what it should point to
          5 Across BOWELS: With [4?] - a phrase
            [4?] is flagged, so check what it should point to

        """,
    }
  })
}

test "only real mentions have to name an answer" with scenarios {
  with_puzzle(() => {
    write_file("moved.txt", moved_grid)
    write_file(
      "f.txt",
      "Notes: Prize puzzle No. 412\\nAcross clues are plain\nGrid:\n{small_grid}"
        + "Across:\n1. With 4-Across, AC/DC hit\n3. $1,500 or 3-Across\n5. With 99-Across, Down Under greeting\n"
        + "Down:\n1. Like 1,000 or 3-Across\n2. Catch\u{2013}22 or 4-Down\n4. Size 4-A\n",
    )
    expect run_command("build f.txt -o f.puz") == CommandResult {
      exit_code: 1,
      stdout: """
        Needs attention:
          1 Across CAT: With 4-Across, AC/DC hit
            the grid has no 4 Across
          5 Across BOWELS: With 99-Across, Down Under greeting
            the grid has no 99 Across

        """,
    }

    expect run_command("revise f.puz --grid moved.txt -o f2.puz") == CommandResult {
      exit_code: 1,
      stdout: """
        Kept 6 of 6 clues.

        Mentions changed:
          3 Across CAT: With [4?]-Across, AC/DC hit
          3 Down CAB: Like 1,000 or 1-Across
          4 Down TOWEL: Catch\u{2013}22 or 2-Down
          1 Across ON: $1,500 or 1-Across
          5 Across BOWELS: With [99?]-Across, Down Under greeting

        Needs attention:
          3 Across CAT: With [4?]-Across, AC/DC hit
            [4?]-Across is flagged, so check what it should point to
          5 Across BOWELS: With [99?]-Across, Down Under greeting
            [99?]-Across is flagged, so check what it should point to

        """,
    }
  })
}

test "a list is renumbered, but not a number with two directions or none" with scenarios {
  with_puzzle(() => {
    build_for_moving(
      "Notes: Start at 3\\nAcross\nGrid:\n{small_grid}"
        + "Across:\n1. Mouser\n3. See 1 Across, Down\n5. Depths\n"
        + "Down:\n1. Like 1 and 3-Across\n2. B\u{2010}2 or 4-Down\n4. See 1 Across and Down\n"
    )
    expect run_command("revise c.puz --grid moved.txt -o c2.puz") == CommandResult {
      exit_code: 1,
      stdout: """
        Kept 6 of 6 clues.

        Mentions changed:
          Notes: Start at [3?]\\nAcross
          3 Down CAB: Like 3 and 1-Across
          4 Down TOWEL: B\u{2010}[2?] or 2-Down
          1 Across ON: See [1?] Across, Down
          2 Down NET: See [1?] Across and Down

        Needs attention:
          Notes: Start at [3?]\\nAcross
            [3?] is flagged, so check what it should point to
          1 Across ON: See [1?] Across, Down
            [1?] Across, Down is flagged, so check what it should point to
          2 Down NET: See [1?] Across and Down
            [1?] Across and Down is flagged, so check what it should point to
          4 Down TOWEL: B\u{2010}[2?] or 2-Down
            [2?] or 2-Down is flagged, so check what it should point to

        """,
    }
  })
}
