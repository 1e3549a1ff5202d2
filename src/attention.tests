import ./puzzle { About }
import ./report
import ./samples { grid_of }

fn checked(clue: Str, about: About = About {}) -> Text {
  report.of_concerns(concerns(Puzzle(about, grid_of("AT N#"), ["Near", clue])))
}

test "a puzzle with every clue and no broken mention is finished" {
  expect checked(each("Article", "Not 1-Across", "3D word", "9 down, 1 to go", "Apollo 13"))
    .starts_with("Finished")
}

test "a blank clue is no clue" {
  expect checked(each("", "  ")) == "Needs attention:\n  1 Down AN:\n    needs a clue\n"
  expect checked("\u{a0}").contains("needs a clue")
}

test "flags and mentions of nothing are listed, wherever they are" {
  expect checked("See [1?]-, 1- and 7-Across", About { title: "[3?]D", notes: "See 2 Down" }) == """
    Needs attention:
      Title: [3?]D
        [3?]D is flagged, so check what it should point to
      Notes: See 2 Down
        the grid has no 2 Down
      1 Down AN: See [1?]-, 1- and 7-Across
        [1?]-, 1- and 7-Across is flagged, so check what it should point to
        the grid has no 7 Across

    """
}

test "a flag in the title or the notes alone keeps a puzzle unfinished" {
  about = each(About { title: "Like [12?]" }, About { notes: "Like [12?]" })
  expect checked("Article", about).contains("[12?] is flagged")
}

test "the credits have no mentions" {
  expect checked("Article", About { author: "9 Across", copyright: "[9?] Down" })
    .starts_with("Finished")
}

test "a clue that can't be seen is no clue" {
  expect checked(each("\u{200b}", " \u{feff}", "\u{1}")).contains("needs a clue")
}
