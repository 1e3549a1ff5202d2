// Brings the mentions in a clue up to date after a revision.
import ./directions
import ./grid { Direction, Label }
import ./mentions { Member, Mention, Piece }

// What each label of the old grid has become. It's none if that answer has no match.
pub type Moves = Map<Label, Label?>

pub fn update_text(text: Str, moves: Moves) -> Text {
  claim result == mentions.format(update_pieces(mentions.parse(text), moves))

  mentions.format(update_pieces(mentions.parse(text), moves))
}

fn update_pieces(pieces: [Piece], moves: Moves) -> List<Piece> {
  // Every mention goes through `update`, and the words between them stay as they are.
  claim result.size == pieces.size
  claim every at, piece in pieces {
    match piece {
      :words(_) => result[at] == piece
      :mention(mention) => result[at] == :mention(update(mention, moves))
    }
  }

  pieces.map(piece => match piece {
    :words(words) => Piece.words(words)
    :mention(mention) => :mention(update(mention, moves))
  })
}

fn update(mention: Mention, moves: Moves) -> Mention {
  claim result.members.size == mention.members.size

  // A number that isn't flagged is the current one of every answer that it used to name.
  claim every at, was in mention.members {
    every direction: Direction {
      if result.members[at].standing is not :flagged and may_name(mention, at, direction) {
        if moves.get(Label { number: was.number, direction }) is some(now) {
          now == Label {
            number: result.members[at].number,
            direction: if result.direction == mention.direction {
              direction
            } else {
              direction.opposite()
            },
          }
        }
      }
    }
  }

  // A flag is never cleared, and only a certain mention ever has its number changed.
  claim every at, was in mention.members {
    if was.standing is :flagged { result.members[at] == was }
  }

  claim every at, was in mention.members {
    if was.standing is :doubtful { result.members[at].number == was.number }
  }

  // A certain mention of nothing is flagged, so that it can't come to name some new answer. One
  // whose target is matched isn't flagged, unless that has turned and the rest of its list hasn't,
  // or its new number would pass for part of an amount.
  claim every at, was in mention.members {
    if was.standing is :certain and mention.direction is some(direction) {
      (result.members[at].standing is :certain)
        == (moves.get(Label { number: was.number, direction }) is some(some(now))
          and result.direction == now.direction
          and not was.setting.would_join_amount(was.number, now.number))
    }
  }

  // A doubtful number is flagged only if an answer that it may name has moved or gone.
  claim every at, was in mention.members {
    if was.standing is :doubtful and result.members[at] != was {
      result.members[at].standing is :flagged and Direction.all.any(direction => {
        label = Label { number: was.number, direction }
        may_name(mention, at, direction) and moves.get(label) is some(now) and now != label
      })
    }
  }

  // A certain number never ends up merely doubtful, where the check would pass over it.
  claim every at, was in mention.members {
    if was.standing is :certain { result.members[at].standing is not :doubtful }
  }

  // The reader sees the word, so that turns exactly when the direction does. The gaps stay.
  claim if result.direction == mention.direction {
    result.word == mention.word
  } else {
    mention.direction is some(direction)
      and result.direction == direction.opposite()
      and directions.opposite_word(mention.word) == result.word
  }

  claim every at, was in mention.members { result.members[at].gap == was.gap }

  var now = mention.direction, word = mention.word
  if mention.direction is some(direction) and have_all_turned(mention.members, direction, moves) {
    now = direction.opposite()
    word = directions.opposite_word(word) else panic("a mention's direction is read from its word")
  }

  members = List.filled_by(mention.members.size, at => {
    member = mention.members[at]
    match (member.standing, mention.direction) {
      (:flagged, _) => member
      (:certain, some(direction)) => renumber(member, direction, now, moves)
      else => flag_if_disturbed(member, sole_direction(mention, at), moves)
    }
  })

  Mention { members, direction: now, word }
}

// A number may mean either direction, unless it's certain, is sheltered or has its own. A group of
// thousands always may. The claims use this to judge `sole_direction`, so keep the two separate.
spec fn may_name(mention: Mention, at: Int, direction: Direction) -> Bool {
  mention.direction is none
    or mention.direction == direction
    or (mention.members.get(at) is some(member)
      and member.standing is not :certain
      and (member.setting.is_thousands
        or (at < mention.members.size - 1 and not member.setting.is_sheltered)))
}

// A list has one word for its direction, so that can change only if it suits every number.
fn have_all_turned(members: [Member], direction: Direction, moves: Moves) -> Bool {
  members.all(member => {
    member.standing is :certain
      and new_label(member, direction, moves) is some(now)
      and now.direction != direction
  })
}

// Returns what a certain number should now say, or none if it has to be flagged.
fn new_label(member: Member, direction: Direction, moves: Moves) -> Label? {
  some(some(now)) = moves.get(Label { number: member.number, direction }) else return none
  if member.setting.would_join_amount(member.number, now.number) { none } else { now }
}

// The mention's direction was `direction`, and is now `new_direction`.
fn renumber(
  member: Member,
  direction: Direction,
  new_direction: Direction?,
  moves: Moves,
) -> Member {
  match new_label(member, direction, moves) {
    some(now) if now.direction == new_direction => Member { ..member, number: now.number }
    else => flag(member)
  }
}

// Returns the one direction that a doubtful number is judged in, or none if it's judged in both.
fn sole_direction(mention: Mention, at: Size) -> Direction? {
  setting = mention.members[at].setting
  is_last = at + 1 == mention.members.size

  // The 3 may be an Across answer in "3,500 down" or "See 3, 4 Down", but not in "é3, 4 Down".
  if setting.is_thousands { return none }
  if is_last or setting.is_sheltered { mention.direction } else { none }
}

fn flag_if_disturbed(member: Member, sole: Direction?, moves: Moves) -> Member {
  is_current = Direction.all.all(direction => {
    is_judged = sole is none or sole == direction
    not is_judged or is_undisturbed(Label { number: member.number, direction }, moves)
  })

  if is_current { member } else { flag(member) }
}

// The label names the same answer as before, or it named none.
fn is_undisturbed(label: Label, moves: Moves) -> Bool {
  now = moves.get(label) else return true
  now == label
}

fn flag(member: Member) -> Member { Member { ..member, standing: :flagged } }
