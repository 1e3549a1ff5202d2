// Finds the cross-references in a clue, such as "12 Across" or "17-, 23- and 45-Down", and the bare
// numbers that might be ones.
import ./characters { has_line_break, is_dash, is_hyphen }
import ./directions { Ending, Lookahead, is_direction, is_spelled, read_ending }
import ./grid { Direction }
import ./numbers { Number, Setting, is_in, written_number }
import ./scanning { accept, conjunctions, read_gap, skip_one, word_at, word_before }

pub type Piece = words(Text) | mention(Mention)

// One or more numbers that share a direction. `word` is the direction as it was typed. There's no
// one direction in "See 12", "Apollo 13" or "12 Across and Down".
pub data Mention { members: List<Member>, direction: Direction?, word: Text }

// `gap` is the text between this number and the next one, or the direction.
pub data Member { number: Int, standing: Standing, setting: Setting, gap: Text }

pub type Standing =
  | certain
  | doubtful  // It may be no reference at all, as in "3D movie", so its number is never changed.
  | flagged   // It's written [12?]. The flag is in the text so that it lasts, and shows in any app.

// How pieces are written, byte for byte.
pub spec fn written(pieces: [Piece]) -> [u8] { pieces.flat_map(piece => written_piece(piece)) }

spec fn written_piece(piece: Piece) -> [u8] {
  match piece {
    :words(words) => words.bytes
    :mention(mention) => written_members(mention.members) + mention.word.bytes
  }
}

spec fn written_members(members: [Member]) -> [u8] {
  members.flat_map(each => written_number(each.number, each.standing is :flagged) + each.gap.bytes)
}

pub fn format(pieces: [Piece]) -> Text {
  claim result.bytes == written(pieces)

  pieces
    .map(piece => match piece {
      :words(words) => words
      :mention(mention) => mention.format()
    })
    .join("")
}

pub fn Mention.format(self) -> Text {
  claim result.bytes == written_members(@members) + @word.bytes

  @members
      .map(member => {
        if member.standing is :flagged {
          "[{member.number}?]{member.gap}"
        } else {
          "{member.number}{member.gap}"
        }
      })
      .join("")
    + @word
}

pub fn parse(text: Str) -> List<Piece> {
  // The pieces make up the whole text, so none of it is lost, and each number is one that it shows.
  claim written(result) == text.bytes
  claim every piece in result {
    if piece is :mention(mention) { is_spelled(mention.direction, mention.word) }
  }

  all = numbers.find(text)
  var pieces = List<Piece>(), done = 0, list_end = 0, lookahead = Lookahead()
  for at, first in all {
    invariant 0 <= done <= text.size and written(pieces) == text.bytes[..done]

    if first.start < done { continue }

    // The 500 in $1,500 or 1,000,500 can't begin a list.
    setting = first.setting
    if setting.is_thousands and setting.follows_amount and not first.is_flagged { continue }

    // A list is read just once. If it makes no mention, its numbers are bare, and each stands
    // alone.
    var found: (Mention, Size)? = none
    if first.start >= list_end {
      (links, last) = read_list(text, first, all[at + 1..])
      list_end = last.end
      found = read_mention(text, links, last, lookahead.has_direction_after(text, last.end))
    }

    if found is none and not setting.is_sheltered {
      bare = member(first, is_certain: false, gap: "")
      found = (Mention { members: [bare], direction: none, word: "" }, first.end)
    }

    if found is some((mention, end)) {
      pieces.push(:words(text[done..first.start]))
      pieces.push(:mention(mention))
      done = end
    }
  }

  pieces.push(:words(text[done..]))
  pieces
}

// A number that's followed by another in a list.
data Link { number: Number, joiner: Joiner, has_hyphen: Bool, next_start: Size }

type Joiner = comma | conjunction | range

// Where a list's number at this position starts.
spec fn start_in(links: [Link], last: Number, at: Int) -> Int {
  if 0 <= at < links.size { links[at].number.start } else { last.start }
}

// The numbers are all in the text, and each link leads to the next one.
spec fn is_list_in(text: Str, links: [Link], last: Number) -> Bool {
  is_in(text, last) and every at, link in links {
    is_in(text, link.number)
      and link.number.end <= link.next_start
      and link.next_start == start_in(links, last, at + 1)
  }
}

// Returns the last number of the list that `first` begins, and those that lead up to it.
fn read_list(text: Str, first: Number, later: [Number]) -> (List<Link>, Number) {
  proved require is_in(text, first) and every number in later { is_in(text, number) }
  claim is_list_in(text, result.0, result.1) and start_in(result.0, result.1, 0) == first.start

  var links = List<Link>(), last = first
  for next in later {
    link = link_after(text, last) else break
    if link.next_start != next.start or begins_word(text, next) { break }
    links.push(link)
    last = next
  }

  // A direction doesn't reach back over a line break, so its own line is a separate list.
  broken = links.find_last_where(link => has_line_break(text[link.number.end..link.next_start]))
  if broken is some(at) and read_ending(text, last.end, follows_see: false) is not none {
    return (links[..at], links[at].number)
  }

  (links, last)
}

// The number is part of a word, as in "2nd" or "3-letter", so it doesn't carry on a list.
fn begins_word(text: Str, number: Number) -> Bool {
  word = word_at(text, skip_one(text, number.end, is_hyphen)).lower_ascii()
  word.get(0) is some(first)
    and not first.is_digit()
    and not is_direction(word)
    and not conjunctions.has(word)
    and not range_words.has(word)
}

const range_words: List<Text> = ["through", "thru", "to"]

fn link_after(text: Str, number: Number) -> Link? {
  claim if result is some(link) { link.number == number and number.end <= link.next_start }

  var at = number.end
  gap = read_gap(text, edit at)
  has_comma = accept(text, edit at, [","])
  joiner: Joiner = if accept(text, edit at, conjunctions) {
    :conjunction
  } else if accept(text, edit at, range_words) or (gap.has_dash() and not has_comma) {
    :range
  } else if has_comma {
    :comma
  } else {
    return none
  }

  Link { number, joiner, has_hyphen: gap is :hyphen, next_start: at }
}

// Returns the mention that a list of numbers makes, if it makes one, and where that ends.
fn read_mention(
  text: Str,
  links: [Link],
  last: Number,
  has_later_direction: Bool,
) -> (Mention, Size)? {
  proved require is_list_in(text, links, last)
  claim if result is some((mention, _)) { is_spelled(mention.direction, mention.word) }
  claim if result is some((mention, end)) {
    start_in(links, last, 0) <= end <= text.size
      and written_members(mention.members) + mention.word.bytes
        == text.bytes[start_in(links, last, 0)..end]
  }

  first = links.first()?.number else last
  start = first.start
  lead = word_before(text[..start])
  ending = read_ending(text, last.end, follows_see: lead == "see") else {
    has_flag = last.is_flagged or links.any(link => link.number.is_flagged)

    // "See 12" is a mention, but "See 3rd base" isn't.
    is_pointer = lead == "see" and word_at(text, first.end).is_empty()
    is_waiting = has_later_direction
      and (has_loose_dash(text, last) or links.any(link => has_loose_dash(text, link.number)))
    if not (has_flag or is_pointer or is_waiting) { return none }
    Ending { direction: none, is_certain: false, start: last.end, end: last.end }
  }

  var members = List<Member>()
  for at, link in links {
    invariant start <= start_in(links, last, at) <= text.size
      and written_members(members) == text.bytes[start..start_in(links, last, at)]

    is_certain = ending.is_certain and shares_direction(links, at, lead)
    members.push(member(link.number, is_certain, text[link.number.end..link.next_start]))
  }

  members.push(member(last, ending.is_certain, text[last.end..ending.start]))
  (
    Mention { members, direction: ending.direction, word: text[ending.start..ending.end] },
    ending.end,
  )
}

// The 17 in "17- but not 23-Across" has a dash that waits for a direction later in its line.
fn has_loose_dash(text: Str, number: Number) -> Bool {
  end = skip_one(text, number.end, is_dash)
  end > number.end and word_at(text, end).is_empty()
}

fn member(number: Number, is_certain: Bool, gap: Str) -> Member {
  standing: Standing = if number.is_flagged {
    :flagged
  } else if is_certain and not number.setting.is_thousands {
    :certain
  } else {
    :doubtful
  }

  Member { number: number.value, standing, setting: number.setting, gap }
}

// The words after which a number begins a list. After others it may end a name, as in "Apollo 13".
const list_leads: List<Text> = ["", "see", "with", "of", "to", "in", "for", "like", "and", "both"]

// Says whether a number in a list surely takes the direction at the list's end. It does in
// "17- and 23-Across" and "See 17 and 23 Across", but may not in "At 17, 23 Across won gold".
fn shares_direction(links: [Link], at: Size, lead: Str) -> Bool {
  if links[at].joiner is :range { return false }
  if links[at].has_hyphen { return true }
  links[links.size - 1].joiner is :conjunction and (at > 0 or list_leads.has(lead))
}
