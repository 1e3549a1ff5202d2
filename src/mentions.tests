import ./directions { Spelling }
import ./samples { Token, clue_of }

// Lists each number with a letter for its direction, and ~ if it's doubtful or ! if it's flagged.
fn found(text: Str) -> Text {
  var listed = List<Text>()
  for piece in parse(text) {
    :mention(mention) = piece else continue
    letter = match mention.direction {
      some(:across) => "A"
      some(:down) => "D"
      none => ""
    }

    for member in mention.members {
      mark = match member.standing {
        :certain => ""
        :doubtful => "~"
        :flagged => "!"
      }

      listed.push("{member.number}{letter}{mark}")
    }
  }

  listed.join(" ")
}

test "the usual ways to write a mention are certain" {
  expect found(
    each("12 Across", "See 12-Across.", "(12-across's)", "12 ACROSS", "12 across", "12Across")
  ) == "12A"
  expect found(
    each("12\u{a0}Across", "12\u{2011}Across", "12\tAcross", "Some 12-Acrosses", "“12–Across”")
  ) == "12A"
  expect found(each("3 Down", "3-down", "See 3 down", "Two 3-Downs")) == "3D"
  expect found("12 Across, 3-Down and 4 Across/5 Down") == "12A 3D 4A 5D"
}

test "a list shares its direction" {
  expect found(each("17-, 23- and 45-Across", "Theme of 17, 23, and 45 Across", "17/23/45 Across"))
    == "17A 23A 45A"
  expect found(each("Apollo 1- or 2-Down", "1 & 2 Down", "1-/2-Down", "With 1-, 2-Down")) == "1D 2D"
}

test "only the numbers on a direction's own line have it" {
  expect found("12{each("\n", "-\n", "\n-", " \r\n ")}Across") == "12~"
  expect found(each("17-, 23-\nand 45- or 50-Across", "17,\n23,\n45 and 50 Across"))
    == "17~ 23~ 45A 50A"
  expect found(each("12 Across\nand Down", "12 Across,\nDown")) == "12A"
}

test "a line break changes nothing else" {
  expect found("See\n12,\n50%") == "12~ 50~"
  expect found("Route 66 across\nthe U.S.") == "66A~"
}

test "what might be ordinary words is doubtful" {
  expect found(each("3D movie", "3-D", "3dn", "3 downs")) == "3D~"
  expect found("3 down, 1 to go") == "3D~ 1~"
  expect found(each("At 13, 5 Across won", "Apollo 13 and 5 Across", "Catch-13 or 5-Across"))
    == "13A~ 5A"
  expect found(each("1 through 5 Down", "1-5 Down")) == "1D~ 5D"
  expect found(each("See 12", "12 Across and Down", "12-Down/-Across")) == "12~"
}

test "a small across is certain where it can't lead on to more words" {
  expect found(
    each("Like 12 across (5)", "12 across, say", "12 across's", "See 12 across now", "12-across is")
  ) == "12A"
  expect found(each("12 - Across is", "12 - across")) == "12A" and found("12 across is") == "12A~"
  expect found("See 12 - a pun") == "12~" and found("12 - D") == "12~"
}

test "a lone A or D is a direction only with no space before it" {
  expect found(each("4A", "4-A", "4\u{2011}a")) == "4A~"
  expect found(each("4 A", "4- A", "4 -A", "4 - a")) == "4~"
}

test "a second lone direction still counts after a space, so neither answer goes stale" {
  expect found(each("4A and D", "4-D, A")) == "4~"
}

test "a long dash may be a pause, so it never makes a mention certain" {
  expect found(each("12—Down", "12--Down", "Age 12 — Down Under")) == "12D~"
  expect found("See 12—a pun") == "12~" and found("It's 12—a dozen") == "12~"
}

test "a long dash doesn't join a number to the next word" {
  expect found(each("See 12, 13—both puns", "See 12, 13--both puns")) == "12~ 13~"
  expect found("17--but not 23-Across") == "17~ 23A"
}

test "a number whose dash waits for a later direction isn't missed" {
  expect found(each("17- but not 23-Across", "17- vs. 23-Across", "17-; 23-Across")) == "17~ 23A"
  expect found(each("2- or 3-pointer", "Across a 2- or 3-")) == "2~ 3~"
  expect found("3-pointer, down low") == "3~"
  expect found("2- or 3% of 1-Across") == "2~ 3~ 1A" and found("Across a 2- or 3%") == "2~"
}

test "a bare number is doubtful, and has no direction" {
  expect found("10 Downing Street") == "10~" and found("1 2") == "1~ 2~"
  expect found(each("Is 12 a prime?", "[12] Down")) == "12~"
}

test "other numbers aren't mentions" {
  expect found(each("U2 down", "$5 Down", "2.5 across")) == ""
  expect found(each("Pets (3,4)", "1,000 Down", "99999999999999999999 Down")) == ""
}

test "a longer word that begins like a direction isn't one" {
  expect found("12 {each("Down", "Acrosses")}{each("x", "é", "𐐀").repeat(each(1, 2, 20))}") == "12~"
}

test "a flag is found wherever it is" {
  expect found("[17?]- and 23-Across") == "17A! 23A"
  expect found("x[3?]D") == "3D!"
  expect found("Like [12?]") == "12!"
}

test "the pieces of a clue make up all of it" (tokens: List<Token>, other: Text) {
  text = clue_of(tokens) + other
  expect format(parse(text)) == text
}

test "every hyphen is read as the ASCII one, wherever it stands" (
  lead: List<Token>,
  rest: List<Token>,
) {
  middle = each("", "-1 and 2 Across", "-See 1 down", "1- and 2-Down", "1-Across, -Down", " (1-2)")
  text = clue_of(lead) + middle + clue_of(rest)
  expect found(text.replace("-", each("\u{2010}", "\u{2011}", "\u{2013}"))) == found(text)
}

test "no direction on a later line changes how a line's numbers are read" (tokens: List<Token>) {
  line = clue_of(tokens) + each("", " 1", " 1-", " é1-", " 1 Across", " 1 Across and", " 1-Across,")
  next = each("Down", "-Down", "and Down", "; Across")
  expect found("{line}\n{next}") == found("{line}\nx")
}

test "two directions are read as both, however each is spelled and they're joined" {
  (one, other) = each(("Across", "Down"), ("Down", "Across"), ("Acrosses", "Dn"), ("Dn", "Ac"))
  first = each(one, one.lower_ascii(), one.upper_ascii())
  second = each(other, other.lower_ascii(), other.upper_ascii())
  joiner = each(" and ", "/", " & -", "-and-", ", and ", " (or ", "—and/or ")
  expect found("12-{first}{joiner}{second}") == "12~"
  expect found("12-{first}{each(", ", ", -")}{other}") == "12~"
}

test "other words after a direction don't make a second one" {
  rest = each(" and a cat", " down", ", down the hall", " (down under)", " and Downton", " Down")
  expect found("Put 12-Across{rest}") == "12A"
}

test "after a comma alone, words that begin with a direction are read like any others" (
  lead: List<Token>,
  rest: List<Token>,
) {
  mention = "{clue_of(lead)} {each("12-Across", "1 and 12 Down", "12D")}{each(",", ", ")}"
  word = each(Spelling.all).word(each(Direction.all))
  more = each("/DC", " Under", "-home", "\u{a0}é") + clue_of(rest)
  expect found(mention + each(word, word.upper_ascii()) + more) == found("{mention}Rock{more}")
}

test "a second direction still counts after more than a comma, or if no word follows straight on" {
  joiner = each(", -", ", \u{2011}", ", - ", ", —", ", (", " and ", ", or ", "/")
  expect found("12-Across{joiner}Down Under") == "12~"
  rest = each("", " (5)", ", e.g.", ". Under", "'s partner", " - a pun", "—a pun", "\nUnder")
  expect found("12 Across, Down{rest}") == "12~"
}
