// The tests of recall.
import server/scenarios { CommandResult, read_file_bytes, run_command, write_file }
import ../main { damage, finished, refusal, save_with_progress, stored, with_drafts, with_puzzle }
import ../puz_file

test "recall fills blanks and resolves flags, shows the other offers, and takes them if asked"
    with scenarios {
  with_drafts(() => {
    drafts = ["one.puz", "two.puz"].map(name => read_file_bytes(name))
    expect run_command("recall now.puz one.puz two.puz") == CommandResult {
      exit_code: 1,
      stdout: """
        Recalled:
          Title: Apollo 5
            from one.puz
          3 Across CAT: Mouser
            from one.puz
          3 Down CAB: Taxi for a 3 Across
            from one.puz
          4 Down TOWEL: Dryer for a wet 3 Across
            from one.puz
          5 Across BOWELS: Innards of [1?] Across
            from two.puz

        Replaced:
          Title: Apollo [5?]
          4 Down TOWEL: Dryer for a wet [1?] Across

        Needs attention:
          2 Down NET: See [1?] Across
            [1?] Across is flagged, so check what it should point to
          5 Across BOWELS: Innards of [1?] Across
            [1?] Across is flagged, so check what it should point to

        """,
    }

    expect run_command("recall now.puz two.puz one.puz") == CommandResult {
      exit_code: 1,
      stdout: """
        Nothing to recall.

        Not used:
          2 Down NET: See 1 Across
            from one.puz
          5 Across BOWELS: Depths
            from one.puz

        Needs attention:
          2 Down NET: See [1?] Across
            [1?] Across is flagged, so check what it should point to
          5 Across BOWELS: Innards of [1?] Across
            [1?] Across is flagged, so check what it should point to

        """,
    }

    expect run_command(
      "recall now.puz one.puz ./now.puz --take 5A --take 2D --take notes --take 1A --take 3A"
    )
      == CommandResult {
        exit_code: 0,
        stdout: """
          Recalled:
            Notes: Start at 1 Across
              from one.puz
            1 Across ON: Not off
              from one.puz
            2 Down NET: See 1 Across
              from one.puz
            5 Across BOWELS: Depths
              from one.puz

          Replaced:
            1 Across ON: Lit
            2 Down NET: See [1?] Across
            5 Across BOWELS: Innards of [1?] Across

          Finished: every answer has a clue, and no mention is flagged.

          """,
      }

    expect run_command("check now.puz") == CommandResult { stdout: finished }
    expect ["one.puz", "two.puz"].map(name => read_file_bytes(name)) == drafts
  })
}

test "recall refuses a missing file, a wrong place or a place with no offer" with scenarios {
  (arguments, message) = each(
    ("now.puz gone.puz one.puz two.puz", "gone.puz: no such file or folder"),
    ("./gone.puz one.puz", "./gone.puz: no such file or folder"),
    ("now.puz ./one.txt one.puz", "./one.txt: this isn't a .puz crossword"),
    ("now.puz one.puz --take 1A --take 9-down", "now.puz: it has no clue called 9-down"),
    ("now.puz two.puz now.puz --take 1A", "now.puz: no draft has anything to offer for 1A"),
    ("now.puz two.puz --take NOTES", "now.puz: no draft has anything to offer for NOTES"),
  )

  with_drafts(() => {
    bytes = read_file_bytes("now.puz")
    expect run_command("recall {arguments}") == refusal(message)
    expect read_file_bytes("now.puz") == bytes and read_file_bytes("gone.puz") is none
  })
}

test "recall needs a draft to be named, even if it's only the puzzle" with scenarios {
  with_puzzle(() => {
    result = run_command("recall a.puz")
    expect result.exit_code == 2 and result.stderr.contains("recall needs at least one draft")
    expect run_command("recall a.puz ./a.puz")
      == CommandResult { stdout: "Nothing to recall.\n\n" + finished }
  })
}

test "recall refuses a damaged draft that it doesn't need, unless checksums are ignored"
    with scenarios {
  with_puzzle(() => {
    _ = run_command("build a.txt -o c.puz")
    _ = damage("Gut", 'H')
    expect run_command("recall c.puz a.puz") == refusal("a.puz: {puz_file.ReadError.bad_checksum}")
    expect run_command("recall c.puz a.puz --take 3A --ignore-checksums").stdout
      .starts_with("Recalled:\n  3 Across BOWEL: Hut\n    from a.puz\n")
  })
}

test "recall keeps the grid, the credits, a solver's progress and unknown sections" with scenarios {
  with_drafts(() => {
    var file = stored("now.puz")
    file.author = "Ann [1?]"
    file.copyright = "© 1 Across"
    save_with_progress("now.puz", edit file)
    expect run_command("recall now.puz two.puz").exit_code == 1
    file.clues[3] = "Taxi for a [1?] Across"
    file.clues[5] = "Innards of [1?] Across"
    expect stored("now.puz") == file
  })
}

test "a recall that changes no text leaves every byte" with scenarios {
  with_puzzle(() => {
    _ = run_command("build a.txt -o c.puz")
    bytes = concat(["preamble", damage("Gut", 'H'), "\r\n"])
    write_file("a.puz", bytes)
    expect run_command("recall a.puz c.puz --take 1A --ignore-checksums")
      == CommandResult { stdout: "Nothing to recall.\n\n" + finished }
    expect read_file_bytes("a.puz") == bytes
  })
}
