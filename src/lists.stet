// Reads a list of numbers, such as "17-, 23- and 45" or "1 through 5". One number alone is a list
// too.
import ./characters { has_line_break, is_dash, is_hyphen }
import ./directions { is_direction, read_ending }
import ./numbers { Number }
import ./scanning { accept, conjunctions, read_gap, skip_one, word_at }

// Each link joins the number at the same position to the next one.
pub data NumberList { numbers: [Number], links: List<Link> }

pub data Link { joiner: Joiner, has_hyphen: Bool, breaks_line: Bool }

pub type Joiner = comma | conjunction | range

// The list's numbers are all in the text, one after another.
pub spec fn is_list_in(text: Str, list: NumberList) -> Bool {
  list.numbers.size == list.links.size + 1
    and (every number in list.numbers { numbers.is_in(text, number) })
    and every at in 0..list.links.size { list.numbers[at].end <= list.numbers[at + 1].start }
}

// Returns the list that begins with the first of these numbers.
pub fn read_list(text: Str, rest: [Number]) -> NumberList {
  proved require not rest.is_empty() and every number in rest { numbers.is_in(text, number) }
  claim is_list_in(text, result) and result.numbers[0] == rest[0]

  var links = List<Link>()
  while rest.get(links.size + 1) is some(next) {
    link = link_between(text, rest[links.size], next) else break
    if begins_word(text, next) { break }
    links.push(link)
  }

  // A direction doesn't reach back over a line break, so its own line is a separate list.
  if links.find_last_where(link => link.breaks_line) is some(broken)
      and read_ending(text, rest[links.size].end, follows_see: false) is not none {
    links.truncate(broken)
  }

  NumberList { numbers: rest[..links.size + 1], links }
}

const range_words: List<Text> = ["through", "thru", "to"]

fn link_between(text: Str, number: Number, next: Number) -> Link? {
  claim if result is not none { number.end <= next.start }

  var at = number.end
  gap = read_gap(text, edit at)
  has_comma = accept(text, edit at, [","])
  joiner: Joiner = if accept(text, edit at, conjunctions) {
    :conjunction
  } else if accept(text, edit at, range_words) or (gap.has_dash() and not has_comma) {
    :range
  } else if has_comma {
    :comma
  } else {
    return none
  }

  if at != next.start { return none }
  Link { joiner, has_hyphen: gap is :hyphen, breaks_line: has_line_break(text[number.end..at]) }
}

// The number is part of a word, as in "2nd" or "3-letter", so it doesn't carry on a list.
fn begins_word(text: Str, number: Number) -> Bool {
  word = word_at(text, skip_one(text, number.end, is_hyphen)).lower_ascii()
  word.get(0) is some(first)
    and not first.is_digit()
    and not is_direction(word)
    and not conjunctions.has(word)
    and not range_words.has(word)
}

// The words after which a number begins a list. After others it may end a name, as in "Apollo 13".
const list_leads: List<Text> = ["", "see", "with", "of", "to", "in", "for", "like", "and", "both"]

// Says whether a number before the last surely takes the direction at the list's end. It does in
// "17- and 23-Across" and "See 17 and 23 Across", but may not in "At 17, 23 Across won gold".
pub fn NumberList.shares_direction(self, at: Size, lead: Str) -> Bool {
  link = @links[at]
  if link.joiner is :range { return false }
  if link.has_hyphen { return true }
  @links[@links.size - 1].joiner is :conjunction and (at > 0 or list_leads.has(lead))
}

// The 17 in "17- but not 23-Across" has a dash that waits for a direction later in its line.
pub fn NumberList.has_loose_dash(self, text: Str) -> Bool {
  @numbers.any(number => {
    end = skip_one(text, number.end, is_dash)
    end > number.end and word_at(text, end).is_empty()
  })
}
