// Finds the cross-references in a clue, such as "12 Across" or "17-, 23- and 45-Down", and the bare
// numbers that might be ones. `numbers` finds the numbers, `lists` joins them up, and `directions`
// reads what follows a list. This module decides which of those make a mention.
import ./directions { Ending, Lookahead, is_spelled, read_ending }
import ./grid { Direction }
import ./lists { NumberList, is_list_in, read_list }
import ./numbers { Number, Setting, written_number }
import ./scanning { word_at, word_before }

pub type Piece = words(Text) | mention(Mention)

// One or more numbers that share a direction. `word` is the direction as it was typed. There's no
// one direction in "See 12", "Apollo 13" or "12 Across and Down".
pub data Mention { members: List<Member>, direction: Direction?, word: Text }

// `gap` is the text between this number and the next one, or the direction.
pub data Member { number: Int, standing: Standing, setting: Setting, gap: Text }

pub type Standing =
  | certain
  | doubtful  // It may be no reference at all, as in "3D movie", so its number is never changed.
  | flagged   // It's written [12?]. The flag is in the text so that it lasts, and shows in any app.

// How pieces are written, byte for byte.
pub spec fn written(pieces: [Piece]) -> [u8] { pieces.flat_map(piece => written_piece(piece)) }

spec fn written_piece(piece: Piece) -> [u8] {
  match piece {
    :words(words) => words.bytes
    :mention(mention) => written_members(mention.members) + mention.word.bytes
  }
}

spec fn written_members(members: [Member]) -> [u8] {
  members.flat_map(each => written_number(each.number, each.standing is :flagged) + each.gap.bytes)
}

pub fn format(pieces: [Piece]) -> Text {
  claim result.bytes == written(pieces)

  pieces
    .map(piece => match piece {
      :words(words) => words
      :mention(mention) => mention.format()
    })
    .join("")
}

pub fn Mention.format(self) -> Text {
  claim result.bytes == written_members(@members) + @word.bytes

  @members
      .map(member => {
        if member.standing is :flagged {
          "[{member.number}?]{member.gap}"
        } else {
          "{member.number}{member.gap}"
        }
      })
      .join("")
    + @word
}

pub fn parse(text: Str) -> List<Piece> {
  // The pieces make up the whole text, so none of it is lost, and each number is one that it shows.
  claim written(result) == text.bytes
  claim every piece in result {
    if piece is :mention(mention) { is_spelled(mention.direction, mention.word) }
  }

  all = numbers.find(text)
  var pieces = List<Piece>(), lookahead = Lookahead()
  var done = 0    // The pieces hold this many of the text's bytes.
  var listed = 0  // This many numbers have been read as part of a list, so none is read twice.
  for at, number in all {
    invariant 0 <= done <= text.size and written(pieces) == text.bytes[..done]

    if number.start < done or number.is_rest_of_amount() { continue }

    var found: Found? = none
    if at >= listed {
      list = read_list(text, all[at..])
      listed = at + list.numbers.size
      found = read_mention(text, list, edit lookahead)
    }

    // If a list makes no mention, its numbers are bare, and each stands alone.
    if found is none and not number.setting.is_sheltered { found = bare_mention(number) }

    Found { mention, end } = take found else continue
    pieces.push(:words(text[done..number.start]))
    pieces.push(:mention(mention))
    done = end
  }

  pieces.push(:words(text[done..]))
  pieces
}

// A mention, and where it ends in the text.
data Found { mention: Mention, end: Size }

fn bare_mention(number: Number) -> Found {
  members: List<Member> = [member(number, is_certain: false, gap: "")]
  Found { mention: Mention { members, direction: none, word: "" }, end: number.end }
}

// Returns the mention that a list of numbers makes, if it makes one.
fn read_mention(text: Str, list: NumberList, edit lookahead: Lookahead) -> Found? {
  proved require is_list_in(text, list)
  claim if result is some(found) { is_spelled(found.mention.direction, found.mention.word) }
  claim if result is some(found) {
    list.numbers[0].start <= found.end <= text.size
      and written_members(found.mention.members) + found.mention.word.bytes
        == text.bytes[list.numbers[0].start..found.end]
  }

  first = list.numbers[0]
  last = list.numbers[list.links.size]
  lead = word_before(text[..first.start])
  ending = read_ending(text, last.end, follows_see: lead == "see") else {
    has_flag = list.numbers.any(number => number.is_flagged)

    // "See 12" is a mention, but "See 3rd base" isn't.
    is_pointer = lead == "see" and word_at(text, first.end).is_empty()
    is_waiting = lookahead.has_direction_after(text, last.end) and list.has_loose_dash(text)
    if not (has_flag or is_pointer or is_waiting) { return none }
    Ending { direction: none, is_certain: false, start: last.end, end: last.end }
  }

  var members = List<Member>()
  for at in 0..list.links.size {
    invariant first.start <= list.numbers[at].start <= text.size
      and written_members(members) == text.bytes[first.start..list.numbers[at].start]

    number = list.numbers[at]
    is_certain = ending.is_certain and list.shares_direction(at, lead)
    members.push(member(number, is_certain, text[number.end..list.numbers[at + 1].start]))
  }

  members.push(member(last, ending.is_certain, text[last.end..ending.start]))
  word = text[ending.start..ending.end]
  Found { mention: Mention { members, direction: ending.direction, word }, end: ending.end }
}

fn member(number: Number, is_certain: Bool, gap: Str) -> Member {
  standing: Standing = if number.is_flagged {
    :flagged
  } else if is_certain and not number.setting.is_thousands {
    :certain
  } else {
    :doubtful
  }

  Member { number: number.value, standing, setting: number.setting, gap }
}
