import ./samples { Token, chars_with, clue_of }

fn across(number: Int) -> Label { Label { number, direction: :across } }
fn down(number: Int) -> Label { Label { number, direction: :down } }

// An old label, and what a revision has made of it.
type Move = (Label, Label?)

const example_moves: List<Move> = [
  (across(1), across(1)),
  (across(2), across(3)),
  (across(3), across(2)),
  (across(4), none),
  (across(5), down(50)),
  (across(6), down(60)),
  (down(1), down(1)),
  (down(3), across(10)),
]

fn updated(text: Str, moves: List<Move> = example_moves) -> Text {
  update_text(text, Map.of_pairs(moves))
}

// The tests often follow 47, since no Token can put that in a clue.
fn with_47_moved(text: Str) -> Text {
  updated(text, [(across(47), across(58)), (down(47), down(58))])
}

// This reads the text as a solver would.
fn expect_current_or_flagged(text: Str) {
  expect not with_47_moved(text).replace("[47?]", "").contains("47")
}

// What a revision may do to a label. An unused one named no answer in the old grid.
type Fate = unused | kept | renumbered | turned | unmatched

fn Fate.moves(self, label: Label) -> List<Move> {
  match self {
    :unused => []
    :kept => [(label, label)]
    :renumbered => [(label, Label { ..label, number: 58 })]
    :turned => [(label, Label { ..label, direction: label.direction.opposite() })]
    :unmatched => [(label, none)]
  }
}

// What a revision does to the two labels that have one number.
data Fates { across: Fate, down: Fate }

fn Fates.moves(self, number: Int) -> List<Move> {
  @across.moves(across(number)) + @down.moves(down(number))
}

fn Fates.disturb_either(self) -> Bool {
  @across is not :unused | :kept or @down is not :unused | :kept
}

fn shown(number: Int, is_flagged: Bool) -> Text {
  if is_flagged { "[{number}?]" } else { "{number}" }
}

// --- Mentions that are followed ---

test "a mention follows its target, and keeps its spelling" {
  expect updated("2 Across, not 3-across or 1 DOWN") == "3 Across, not 2-across or 1 DOWN"
  expect updated("See 1-, 2- and 3-Across.") == "See 1-, 3- and 2-Across."
}

test "every mention of a long clue is updated" {
  expect updated("2 Across; 4 Across; 3D; ".repeat(500))
    == "3 Across; [4?] Across; [3?]D; ".repeat(500)
}

test "a mention turns with its target" {
  expect updated("5 Across, 6-ACROSS, 3-downs") == "50 Down, 60-DOWN, 10-acrosses"
  expect updated("5- and 6-Across") == "50- and 60-Down"
}

test "a target that leaves its list's direction is flagged" {
  expect updated("2- and 5-Across") == "3- and [5?]-Across"
  expect updated("4- and 5-Across") == "[4?]- and [5?]-Across"
}

test "a target that's gone, or never was, is flagged" {
  expect updated("4 Across and 10 Across") == "[4?] Across and [10?] Across"
}

test "a flag stays, though its number names an answer" {
  expect updated("[1?] Across, [2?] Across") == "[1?] Across, [2?] Across"
}

test "a mention is renumbered when the clue's next words begin like a direction" {
  rest = each("AC/DC hit", "Down Under greeting")
  expect updated("With 3-Across, {rest}") == "With 2-Across, {rest}"
}

test "a mention that's typeset with another space or dash doesn't go stale" {
  expect updated("2\u{2007}Across, 2\u{200b} Across") == "3\u{2007}Across, 3\u{200b} Across"
  expect updated("2—Across, 2−Across") == "[2?]—Across, [2?]−Across"
}

test "no space, dash or invisible character hides a mention" {
  for gap in chars_with(each("White_Space", "Dash", "Default_Ignorable_Code_Point")) {
    expect_current_or_flagged("47{gap}Across")
    expect_current_or_flagged("47-{gap}Down")
    expect_current_or_flagged("47{gap} and 1{gap}{gap}Across")
  }
}

// --- Numbers that may be ordinary words ---

test "a doubtful mention is flagged if it would be stale, and otherwise left" {
  expect updated("3D, 1D, 9D, 3 down") == "[3?]D, 1D, 9D, [3?] down"
  expect updated("At 2, 3 Across won") == "At [2?], 2 Across won"
  expect updated("See 1; see 2; see 9; 3 Across/Down") == "See 1; see [2?]; see 9; [3?] Across/Down"
}

test "a number in ordinary words isn't rewritten" {
  expect updated("Route 2 across the U.S.") == "Route [2?] across the U.S."
  expect updated("Lost by 3 – down and out") == "Lost by [3?] – down and out"
  expect updated("He was 2 - and 1 Across") == "He was [2?] - and 1 Across"
  expect updated("Symphony No. 2 and 1-Across") == "Symphony No. [2?] and 1-Across"
  expect updated("£3 Down") == "£3 Down"
}

test "a number isn't changed if its direction may be a word of the sentence" (word: Text) {
  next = "{each(" ", "-", " – ", " “")}{each("the", "Oregon", "é")}{word}"
  text = "Route 47{each(" ", "\u{a0}", " - ", " – ", "—")}{each("across", "down")}{next}"
  expect with_47_moved(text).starts_with("Route [47?]")
}

test "a number isn't changed if it may belong to the words before a list" {
  lead = each("He was ", "Op. ", "No.", "Hit #", "Catch-", "£")
  joiner = each(" and ", ", and ", " - and ", " – or ", "—and ", "/")
  expect with_47_moved("{lead}47{joiner}1-Across").contains("47")
}

test "a number in a name isn't renumbered, whichever hyphen joins it on" {
  hyphen = each("\u{2010}", "\u{2011}", "\u{2013}")
  expect updated("U{hyphen}2 or 3-Across, e.g.") == "U{hyphen}[2?] or 2-Across, e.g."
}

test "a price isn't changed, in any currency" {
  for sign in chars_with("Currency_Symbol") {
    expect with_47_moved("{sign}47 Down") == "{sign}47 Down"
  }
}

test "a number that follows a mention doesn't hide it" {
  expect updated("See 2, 3rd word") == "See [2?], 3rd word"
  expect updated("2- and 4th part of 1-Across") == "[2?]- and 4th part of 1-Across"
  expect updated("2- and 3-letter start of 1-Across") == "[2?]- and [3?]-letter start of 1-Across"
}

test "whatever follows, a pointer or a suspended hyphen is current or flagged" (next: List<Token>) {
  rest = each("", ", ", " and ", " to ") + each(" ", "2", "2nd", "2-", "2% ") + clue_of(next)
  expect_current_or_flagged(each("See 47 {rest}", "47- {rest} 1-Across"))
}

// --- Which directions a doubtful number is judged in ---

test "a number that has a direction is judged in that one alone" {
  text = each("2D", "2 down", "See 1, 2D")
  expect updated(text) == text
  expect updated("See 3 and 1 Across") == "See 2 and 1 Across"
  expect updated("2 and 1 down") == "[2?] and 1 down"
}

test "a number that only might share a list's direction doesn't go stale in the other one" {
  expect updated("See 2, 1 Down") == "See [2?], 1 Down"
  expect updated("Apollo 2 and 1 Down") == "Apollo [2?] and 1 Down"
}

test "a sheltered number before a list's direction is judged in that one alone" {
  expect updated("é2, 1 Down") == "é2, 1 Down"
  expect updated("é3, 1 Down") == "é[3?], 1 Down"
}

test "a number that names both directions doesn't follow just one" {
  both = each("Across and down", "ACROSS & Down", "Across/Dn", "Across (and Down)")
  expect updated("3 {both}") == "[3?] {both}"
}

// --- Bare numbers ---

test "a bare number is flagged exactly when either of its answers is disturbed" {
  fates = Fates { across: each(Fate.all), down: each(Fate.all) }
  text = "47: with 47, see also 47; see #47; Across 47; 47 (Across); 47-Acr.; <i>47</i>-Across; "
    + "47 A; Catch-47; 47's partner; 1, 47 and 47; 47-47; 47,47; (47) or 47"
  once = updated(text, fates.moves(47))
  expect once == if fates.disturb_either() { text.replace("47", "[47?]") } else { text }
  expect updated(once, fates.moves(47)) == once
}

test "whatever surrounds a number that stands apart, it's current or flagged" (
  lead: List<Token>,
  rest: List<Token>,
) {
  number =
    each(" ", "#", "-", "(", "[", "<i>", "No.") + "47" + each(" ", "'s", "-", ", ", ". ", "?")
  expect_current_or_flagged(clue_of(lead) + number + clue_of(rest))
}

test "no mark beside a number hides it, unless it makes a price or a percentage" {
  for mark in chars_with(each("P", "Sm", "Sk", "So", "White_Space", "Cc", "Cf")) {
    expect with_47_moved("x{mark}47") == "x{mark}[47?]"
    if mark != '%' { expect with_47_moved("47{mark}x") == "[47?]{mark}x" }
  }
}

test "a bare number in a word, an amount or an answer's length is left alone" {
  text = each(
    "U47, 47th, é47, 47é, e\u{301}47, 47and 1, 1 to47, 047",
    "$47, 47¢, 47€, $.47, 47%, 1 or 47%, $47,470.47",
    ".47, 47.47, Colt .47 (.47), 47:47",
    "47,000, 47,470,470 and 1,047",
    "Pets (47)",
    "Pets(47,47)  ",
    "Pets ( 47-47, 47\u{2011}1 )\u{a0}",
  )
  expect with_47_moved(text) == text
  expect with_47_moved("With 47; {text}") == "With [47?]; {text}"
}

test "a number that only comes close to one of those is flagged" {
  text = each(
    "U-47, 47's, l'47, 47-letter, 47 th",
    "$1-47, $ 47, 47 %, %47, 47-50%",
    "No.47, ...47, 1. 47, 47. 1, 1: 47, 47: 1",
    "47,00; 47,0000; 47, 000; 1,47; 47,000,1; 1,47,100; 1,000,47",
    "Pets (47).",
    "Pets (47) (4)",
    "Pets (47 words)",
    "Pets (47/1)",
    "Pets [47]",
    "Pets 47)",
    "Pets (47",
  )
  expect with_47_moved(text) == text.replace("47", "[47?]")
}

// --- A lone A or D ---

test "a number before a spaced hyphen and the word a doesn't go stale" {
  expect updated("With 4 - a phrase", [(down(4), down(2))]) == "With [4?] - a phrase"
}

test "a number that a space parts from a lone A or D is treated as a bare one" (
  lead: List<Token>,
  dashes: [Bool; 2],
  rest: List<Token>,
  fates: Fates,
) {
  (before, after) = (if dashes[0] { "-" } else { "" }, if dashes[1] { "–" } else { "" })
  gap = before + each(" ", "\u{a0}", "\t", " \u{200b}") + after
  text = "{clue_of(lead)} 47{gap}{each("a", "A", "d", "D")} {clue_of(rest)}"
  expect updated(text, fates.moves(47))
    .contains(" {shown(47, is_flagged: fates.disturb_either())}{gap}")
}

// --- Line breaks ---

test "a number that ends a line isn't renumbered by the direction that starts the next" {
  expect updated("Prize puzzle No. 3\n\nAcross clues") == "Prize puzzle No. [3?]\n\nAcross clues"
  text = "Prize puzzle No. 412\nAcross clues"
  expect updated(text) == text
}

const line_breaks = ["\n", "\r\n", "\r", "\u{b}", "\u{c}", "\u{85}", "\u{2028}", "\u{2029}"]

// Each line is drawn, so the break may fall anywhere in a list.
test "a number whose only direction is on a later line is treated as a bare one" (
  rest_of_line: List<Token>,
  next_line: List<Token>,
  fates: Fates,
) {
  numbers = each("47", "47-", "47 and", "47- or 1", "47, 1 and 2")
  ending = each("Across", " -Down", "D", "1 Across", "and 1-Down", "1- and\n2-Across")
  undirected = rest_of_line.filter(token => token is :one | :dash | :comma | :conjunction | :space)
  text = "With {numbers} {clue_of(undirected)}{each(line_breaks)}{clue_of(next_line)}{ending}"
  expect updated(text, fates.moves(47))
    .starts_with("With {shown(47, is_flagged: fates.disturb_either())}")
}

// --- Thousands ---

test "every group of thousands is left alone, unless it's part of a mention" {
  moves: List<Move> = [(across(470), none)]
  expect updated("470,470,470; 1,470; 1000,470", moves) == "470,470,470; 1,470; 1000,[470?]"
  expect updated("See 470,000,470; see 1, 470%", moves) == "See [470?],000,470; see 1, [470?]%"
}

test "a group of thousands before a direction is judged in both" {
  expect updated("Pay 2,500 down; pay 3,500 down") == "Pay [2?],500 down; pay [3?],500 down"
}

test "thousands before a mention are flagged, or left alone if they can't be a list" {
  expect updated("Like 2,500 or 3-Across") == "Like [2?],500 or 2-Across"
  expect updated("Like [2?],500 or 3-Across") == "Like [2?],500 or 2-Across"
  amount = each("1,500", "2,000", "$2,500")
  expect updated("Like {amount} or 3-Across") == "Like {amount} or 2-Across"
}

// One group of some thousands, and what a revision does to the answers that have its number.
data Group { is_flagged: Bool, fates: Fates }

test "each group of thousands in a list is treated as a bare number, whatever is flagged" (
  lead: List<Token>,
  groups: [Group; 3],
  rest: List<Token>,
) {
  numbers: List<Int> = each([4, 500], [47, 500, 600], [470, 500])
  var moves = List<Move>(), before = List<Text>(), after = List<Text>()
  for at, number in numbers {
    group = groups[at]
    moves.append(group.fates.moves(number))
    before.push(shown(number, group.is_flagged))
    after.push(shown(number, group.is_flagged or group.fates.disturb_either()))
  }

  ending =
    each(" Across", "-Down", "D", " down", " or 1-Across", "- and 1 Down", ", 1 and 2 Across")
  text = "{clue_of(lead)} {before.join(",")}{ending} {clue_of(rest)}"
  expect updated(text, moves).contains(" {after.join(",")}{ending[..1]}")
}

test "thousands that can't be a list are left alone, wherever a direction follows" (
  lead: List<Token>,
  fate: Fate,
  rest: List<Token>,
) {
  amount = each("$4,500", "€4,500,500", "4,000", "4,050,500", "4,500,000")
  ending = each(" Across", "D", " or 1-Across", " or [1?]-Across", "- and 1 Down")
  fates = Fates { across: fate, down: fate }
  moves = fates.moves(4) + fates.moves(500)
  expect updated("{clue_of(lead)} pay {amount}{ending} {clue_of(rest)}", moves)
    .contains(" pay {amount}{ending[..1]}")
}

test "a list that a revision turns into thousands doesn't go stale in the next" {
  expect updated("See 1,99 Across", [(across(99), across(100))]) == "See 1,100 Across"
  expect updated("See 1,100 Across", [(down(1), down(2))]) == "See [1?],100 Across"
}

test "a mention after an amount is flagged only where its new number could join that" {
  moves: List<Move> = [(across(98), across(99)), (across(99), each(across(100), down(100)))]
  expect updated("$5,98 Across; $5,99 Across", moves) == "$5,99 Across; $5,[99?] Across"
  expect updated("$5, 99 Across", moves).starts_with("$5, 100 ")
}

// One of a grid's five answers in this direction, once their numbers have been passed along this
// far.
fn shifted_label(direction: Direction, answer: Int, shifts: [Int; 2]) -> Label {
  numbers = if direction is :across { [4, 99, 100, 101, 1000] } else { [6, 98, 200, 201, 2000] }
  Label { number: numbers[(answer + shifts[Int(direction)]) % 5], direction }
}

// This follows each answer itself, with no help from `mentions.parse`.
test "a list with bare commas stays current or flagged as its numbers change size" {
  lead = each("See ", "At ", "U2,", "$5,", "5,000,", "007,")
  (ending, leading) = each(
    (" or 7-Across", Direction.across),
    ("- and 7 Across", Direction.across),
    (" Across", Direction.across),
    (" Across", Direction.down),  // Only the last number of this list is sure to be an Across one.
  )

  var listed = List.filled_by(each(0..3), at => (leading, if at == 0 { each(0..5) } else { 2 }))
  listed.push((:across, each(0..5)))
  var shifts = [0, 0]
  typed = listed.map(((direction, answer)) => shifted_label(direction, answer, shifts).number)

  // After an amount, groups of three digits are more of it, which README.md leaves alone.
  if lead is "$5," | "5,000," | "007," and typed.all(number => 100 <= number <= 999) { return }

  var text = lead + typed.map(number => "{number}").join(",") + ending
  for (shifted, step) in [(Direction.across, each(1..5)), (:down, 1), (:across, 1)] {
    was = shifts
    shifts[Int(shifted)] += step
    var moves: List<Move> = [(across(7), across(7))]
    for direction in Direction.all {
      for answer in 0..5 {
        moves.push(
          (shifted_label(direction, answer, was), shifted_label(direction, answer, shifts))
        )
      }
    }

    text = updated(text, moves)
    numbers = text[lead.size..text.size - ending.size].split(',').list()
    for at, (direction, answer) in listed {
      current = shifted_label(direction, answer, shifts).number
      expect numbers[at].ends_with("?]") or numbers[at] == "{current}"
    }
  }
}

// --- What the next revision reads ---

test "updating a mention doesn't change how the words around it are read" {
  expect updated("3-Down and -Down") == "[3?]-Down and -Down"
  expect updated("See 2.3 Across, see 3rd base") == "See 2.3 Across, see 3rd base"
}

type Number = Int where 1 <= it <= 3
data Target { number: Number, direction: Direction }

fn Target.label(self) -> Label { Label { number: @number, direction: @direction } }

// Each number that's mentioned and wanted, with where it starts, its direction and whether it's
// flagged.
fn numbers(
  pieces: [Piece],
  is_wanted: fn(Int, Mention, Member) -> Bool,
) -> List<(Int, Int, Direction?, Bool)> {
  var found = List<(Int, Int, Direction?, Bool)>()
  for at, piece in pieces {
    :mention(mention) = piece else continue
    var start = mentions.format(pieces[..at]).size
    for member in mention.members {
      if is_wanted(start, mention, member) {
        found.push((start, member.number, mention.direction, member.standing is :flagged))
      }

      start += Mention { members: [member], direction: none, word: "" }.format().size
    }
  }

  found
}

// The claims are about mentions, and the next revision has only the text to go by.
test "updated text reads back as the updated mentions" (
  tokens: List<Token>,
  pairs: List<(Target, Target?)>,
) {
  moves = Map.of(pairs, ((from, to)) => (from.label(), to?.label()))
  text = clue_of(tokens)
  var pieces = mentions.parse(text)
  for edit piece in pieces {
    if edit piece is :mention(mention) { mention = update(mention, moves) }
  }

  expected = numbers(pieces, (_, _, _) => true)
  read_back = numbers(mentions.parse(update_text(text, moves)), (start, mention, member) => {
    expected.any(number => number.0 == start) or not is_listed_with_flag(mention, member)
  })

  expect read_back == expected
}

// A flag makes a mention of its whole list, even of a number that was left alone until then.
fn is_listed_with_flag(mention: Mention, member: Member) -> Bool {
  mention.direction is none
    and member.standing is :doubtful
    and mention.members.any(other => other.standing is :flagged)
}

test "a number that's listed with a flag is a mention in the next revision" {
  expect updated("é3, 3") == "é3, [3?]" and updated("é3, [3?]") == "é[3?], [3?]"
  expect updated("2 or 3%") == "[2?] or 3%" and updated("[2?] or 3%") == "[2?] or [3?]%"
}

// This reads the text as a solver would, with no help from `mentions.parse`.
test "whatever surrounds a mention, it's current or flagged after each of two revisions" (
  lead: List<Token>,
  rest: List<Token>,
  turns: Bool,
) {
  (word, turned) = each((" Across", " Down"), ("-across", "-down"), ("A", "D"))
  second = if turns { down(58) } else { across(58) }
  once = updated("{clue_of(lead)} 47{word} {clue_of(rest)}", [(across(47), second)])
  twice = updated(once, [(second, across(69))])

  if once.contains("47") {
    expect once.contains(" [47?]{word} ") and twice.contains(" [47?]{word} ")
  } else {
    expect once.contains(" 58{if turns { turned } else { word }} ")
    expect twice.contains(" 69{word} ") or twice.contains(" [58?]")
  }
}
