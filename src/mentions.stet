// Finds the cross-references in a clue, such as "12 Across" or "17-, 23- and 45-Down", and the bare
// numbers that might be ones.
import unicode
import ./characters { has_line_break, is_currency_sign, is_dash, is_hyphen, is_visible_letter }
import ./directions { Ending, Lookahead, is_direction, is_spelled, read_ending }
import ./grid { Direction }
import ./lengths
import ./numerals { Numeral }
import ./scanning { accept, conjunctions, read_gap, skip_one, word_at, word_before }

pub type Piece = words(Text) | mention(Mention)

// One or more numbers that share a direction. `word` is the direction as it was typed. There's no
// one direction in "See 12", "Apollo 13" or "12 Across and Down".
pub data Mention { members: List<Member>, direction: Direction?, word: Text }

// `gap` is the text between this number and the next one, or the direction.
pub data Member { number: Int, standing: Standing, setting: Setting, gap: Text }

// What the characters around a number make of it.
pub data Setting {
  is_sheltered: Bool,    // It's part of a word, an amount or an answer's length.
  is_thousands: Bool,    // It's one of the groups in 1,500 or [1?],500.
  follows_amount: Bool,  // Commas alone join it to an earlier price, or digits that start with 0.
}

pub type Standing =
  | certain
  | doubtful  // It may be no reference at all, as in "3D movie", so its number is never changed.
  | flagged   // It's written [12?]. The flag is in the text so that it lasts, and shows in any app.

// How pieces are written, byte for byte.
pub spec fn written(pieces: [Piece]) -> [u8] { pieces.flat_map(piece => written_piece(piece)) }

spec fn written_piece(piece: Piece) -> [u8] {
  match piece {
    :words(words) => words.bytes
    :mention(mention) => written_members(mention.members) + mention.word.bytes
  }
}

spec fn written_members(members: [Member]) -> [u8] {
  members.flat_map(each => written_number(each.number, each.standing is :flagged) + each.gap.bytes)
}

spec fn written_number(number: Int, is_flagged: Bool) -> [u8] {
  if is_flagged { "[".bytes + signed_decimal(number) + "?]".bytes } else { signed_decimal(number) }
}

pub fn format(pieces: [Piece]) -> Text {
  claim result.bytes == written(pieces)

  pieces
    .map(piece => match piece {
      :words(words) => words
      :mention(mention) => mention.format()
    })
    .join("")
}

pub fn Mention.format(self) -> Text {
  claim result.bytes == written_members(@members) + @word.bytes

  @members
      .map(member => {
        if member.standing is :flagged {
          "[{member.number}?]{member.gap}"
        } else {
          "{member.number}{member.gap}"
        }
      })
      .join("")
    + @word
}

pub fn parse(text: Str) -> List<Piece> {
  // The pieces make up the whole text, so none of it is lost, and each number is one that it shows.
  claim written(result) == text.bytes
  claim every piece in result {
    if piece is :mention(mention) { is_spelled(mention.direction, mention.word) }
  }

  settings = read_settings(text)
  var pieces = List<Piece>(), done = 0, at = 0, list_end = 0, lookahead = Lookahead()
  while numerals.next(text, at) is some(numeral) {
    invariant 0 <= done <= at and done <= text.size and written(pieces) == text.bytes[..done]

    at = numeral.start
    first = number_at(text, at) else {
      at = numeral.end
      continue
    }

    // The 500 in $1,500 or 1,000,500 can't begin a list.
    setting = settings[first.start]
    if setting.is_thousands and setting.follows_amount and not first.is_flagged {
      at = first.end
      continue
    }

    // A list is read just once. If it makes no mention, its numbers are bare, and each stands
    // alone.
    var found: (Mention, Size)? = none
    if at >= list_end {
      (links, last) = read_list(text, first)
      list_end = last.end
      has_later_direction = lookahead.has_direction_after(text, last.end)
      found = read_mention(text, links, last, settings, has_later_direction)
    }

    if found is none and not setting.is_sheltered {
      bare = member(first, settings, is_certain: false, gap: "")
      found = (Mention { members: [bare], direction: none, word: "" }, first.end)
    }

    if found is some((mention, end)) {
      pieces.push(:words(text[done..at]))
      pieces.push(:mention(mention))
      done = end
    }

    at = max(done, first.end)
  }

  pieces.push(:words(text[done..]))
  pieces
}

// A number, and the bytes that it takes up.
data Number { value: Int, is_flagged: Bool, start: Size, end: Size }

// A number that's followed by another in a list.
data Link { number: Number, joiner: Joiner, has_hyphen: Bool, next_start: Size }

type Joiner = comma | conjunction | range

spec fn is_in(text: Str, number: Number) -> Bool {
  number.start < number.end <= text.size
    and text.bytes[number.start..number.end] == written_number(number.value, number.is_flagged)
}

// Where a list's number at this position starts.
spec fn start_in(links: [Link], last: Number, at: Int) -> Int {
  if 0 <= at < links.size { links[at].number.start } else { last.start }
}

// The numbers are all in the text, and each link leads to the next one.
spec fn is_list_in(text: Str, links: [Link], last: Number) -> Bool {
  is_in(text, last) and every at, link in links {
    is_in(text, link.number)
      and link.number.end <= link.next_start
      and link.next_start == start_in(links, last, at + 1)
  }
}

fn number_at(text: Str, start: Size) -> Number? {
  claim if result is some(number) { number.start == start and is_in(text, number) }

  Numeral { digits, is_flagged, end, .. } = try numerals.starting_at(text, start)
  if not is_flagged {
    if continues_token(text[..start]) { return none }
    if text[end..].bytes is ['.' | ':', '0'..='9', ..] { return none }
  }

  Number { value: try numerals.value_of(digits), is_flagged, start, end }
}

// Says whether digits after this text belong to something else, as in U2, £5 or 2.5.
fn continues_token(before: Str) -> Bool {
  match before.bytes {
    [.., '0'..='9', '.' | ':'] => true
    [.., byte] if byte.is_letter() or byte.is_digit() => true
    else => ends_with_currency(before)
  }
}

fn ends_with_currency(text: Str) -> Bool {
  not unicode.split_suffix_where(text, is_currency_sign).1.is_empty()
}

// The setting of each flag and run of digits, by where it starts.
type Settings = Map<Size, Setting>

// Unlike the numbers that `number_at` passes over, a sheltered one can still be made a mention by
// the words around it, as in "See 50%".
fn read_settings(text: Str) -> Settings {
  length_start = lengths.without_length(text).size
  var settings = Settings(), at = 0
  while numerals.next(text, at) is some(first) {
    groups = joined_groups(text, first)
    is_thousands = are_thousands(groups)
    var follows_amount = false
    for group in groups {
      is_sheltered = is_thousands
        or group.start >= length_start
        or shelters_next(text[..group.start])
        or shelters_previous(text[group.end..])
      settings[group.start] = Setting { is_sheltered, is_thousands, follows_amount }
      if group.digits[0] == '0' or ends_with_currency(text[..group.start]) { follows_amount = true }
      at = group.end
    }
  }

  settings
}

// Returns this group, and any more that follow after just a comma.
fn joined_groups(text: Str, first: Numeral) -> List<Numeral> {
  var groups: List<Numeral> = [first], end = first.end
  while text.get(end) == ',' and numerals.starting_at(text, end + 1) is some(next) {
    groups.push(next)
    end = next.end
  }

  groups
}

// They are in 20,000, but not in 3,4 or 98,99,100.
fn are_thousands(groups: [Numeral]) -> Bool {
  groups.size > 1
    and groups[0].digits.size <= 3
    and groups[1..].all(group => group.digits.size == 3)
}

// Says whether digits after this text end a word or a decimal, as in é2 or $.50, but not in No.5.
fn shelters_next(before: Str) -> Bool {
  if before.strip_suffix(".") is some(rest) {
    char = last_char(rest) else return true
    return char.is_space() or char == '(' or is_currency_sign(char)
  }

  last_char(before) is some(char) and is_visible_letter(char)
}

// Says whether digits before this text begin a word, a price or a percentage: 3rd, 50¢ or 50%.
fn shelters_previous(after: Str) -> Bool {
  (char, _) = after.bytes.decode_char(0) else return false
  is_visible_letter(char) or is_currency_sign(char) or char == '%'
}

// An accent that's stored after its letter is passed over.
fn last_char(text: Str) -> Char? {
  (rest, _) = unicode.split_suffix_where(text, char => unicode.category(char) is :nonspacing_mark)
  rest.last_bytes(4).char_list().last()
}

// Returns the last number of the list that `first` begins, and those that lead up to it.
fn read_list(text: Str, first: Number) -> (List<Link>, Number) {
  proved require is_in(text, first)
  claim is_list_in(text, result.0, result.1) and start_in(result.0, result.1, 0) == first.start

  var links = List<Link>(), last = first
  while link_after(text, last) is some(link) and number_at(text, link.next_start) is some(next) {
    if begins_word(text, next) { break }
    links.push(link)
    last = next
  }

  // A direction doesn't reach back over a line break, so its own line is a separate list.
  broken = links.find_last_where(link => has_line_break(text[link.number.end..link.next_start]))
  if broken is some(at) and read_ending(text, last.end, follows_see: false) is not none {
    return (links[..at], links[at].number)
  }

  (links, last)
}

// The number is part of a word, as in "2nd" or "3-letter", so it doesn't carry on a list.
fn begins_word(text: Str, number: Number) -> Bool {
  word = word_at(text, skip_one(text, number.end, is_hyphen)).lower_ascii()
  word.get(0) is some(first)
    and not first.is_digit()
    and not is_direction(word)
    and not conjunctions.has(word)
    and not range_words.has(word)
}

const range_words: List<Text> = ["through", "thru", "to"]

fn link_after(text: Str, number: Number) -> Link? {
  claim if result is some(link) { link.number == number and number.end <= link.next_start }

  var at = number.end
  gap = read_gap(text, edit at)
  has_comma = accept(text, edit at, [","])
  joiner: Joiner = if accept(text, edit at, conjunctions) {
    :conjunction
  } else if accept(text, edit at, range_words) or (gap.has_dash() and not has_comma) {
    :range
  } else if has_comma {
    :comma
  } else {
    return none
  }

  Link { number, joiner, has_hyphen: gap is :hyphen, next_start: at }
}

// Returns the mention that a list of numbers makes, if it makes one, and where that ends.
fn read_mention(
  text: Str,
  links: [Link],
  last: Number,
  settings: Settings,
  has_later_direction: Bool,
) -> (Mention, Size)? {
  proved require is_list_in(text, links, last)
  claim if result is some((mention, _)) { is_spelled(mention.direction, mention.word) }
  claim if result is some((mention, end)) {
    start_in(links, last, 0) <= end <= text.size
      and written_members(mention.members) + mention.word.bytes
        == text.bytes[start_in(links, last, 0)..end]
  }

  first = links.first()?.number else last
  start = first.start
  lead = word_before(text[..start])
  ending = read_ending(text, last.end, follows_see: lead == "see") else {
    has_flag = last.is_flagged or links.any(link => link.number.is_flagged)

    // "See 12" is a mention, but "See 3rd base" isn't.
    is_pointer = lead == "see" and word_at(text, first.end).is_empty()
    is_waiting = has_later_direction
      and (has_loose_dash(text, last) or links.any(link => has_loose_dash(text, link.number)))
    if not (has_flag or is_pointer or is_waiting) { return none }
    Ending { direction: none, is_certain: false, start: last.end, end: last.end }
  }

  var members = List<Member>()
  for at, link in links {
    invariant start <= start_in(links, last, at) <= text.size
      and written_members(members) == text.bytes[start..start_in(links, last, at)]

    is_certain = ending.is_certain and shares_direction(links, at, lead)
    members.push(member(link.number, settings, is_certain, text[link.number.end..link.next_start]))
  }

  members.push(member(last, settings, ending.is_certain, text[last.end..ending.start]))
  (
    Mention { members, direction: ending.direction, word: text[ending.start..ending.end] },
    ending.end,
  )
}

// The 17 in "17- but not 23-Across" has a dash that waits for a direction later in its line.
fn has_loose_dash(text: Str, number: Number) -> Bool {
  end = skip_one(text, number.end, is_dash)
  end > number.end and word_at(text, end).is_empty()
}

fn member(number: Number, settings: Settings, is_certain: Bool, gap: Str) -> Member {
  setting = settings[number.start]
  standing: Standing = if number.is_flagged {
    :flagged
  } else if is_certain and not setting.is_thousands {
    :certain
  } else {
    :doubtful
  }

  Member { number: number.value, standing, setting, gap }
}

// The words after which a number begins a list. After others it may end a name, as in "Apollo 13".
const list_leads: List<Text> = ["", "see", "with", "of", "to", "in", "for", "like", "and", "both"]

// Says whether a number in a list surely takes the direction at the list's end. It does in
// "17- and 23-Across" and "See 17 and 23 Across", but may not in "At 17, 23 Across won gold".
fn shares_direction(links: [Link], at: Size, lead: Str) -> Bool {
  if links[at].joiner is :range { return false }
  if links[at].has_hyphen { return true }
  links[links.size - 1].joiner is :conjunction and (at > 0 or list_leads.has(lead))
}
