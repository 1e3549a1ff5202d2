// Reads the direction that follows a number, such as "Across", "-dn" or "Across and Down".
import ./characters { first_line, has_line_break, is_hyphen, is_spacing, is_visible_letter }
import ./grid { Direction }
import ./scanning { accept, conjunctions, read_gap, size_of_choice, skip_one, skip_spaces, word_at }

pub table Spelling | across: Str | down: Str {
  full             | "Across"    | "Down"
  plural           | "Acrosses"  | "Downs"
  short            | "Ac"        | "Dn"
  initial          | "A"         | "D"
}

pub fn Spelling.word(self, direction: Direction) -> Str {
  match direction {
    :across => @across
    :down => @down
  }
}

fn spelling_of(word: Str) -> (Spelling, Direction)? {
  for spelling in Spelling.all {
    for direction in Direction.all {
      if word.equals_no_case_ascii(spelling.word(direction)) { return (spelling, direction) }
    }
  }

  none
}

pub fn is_direction(word: Str) -> Bool { spelling_of(word) is not none }

// Turns "Across" into "Down" or "downs" into "acrosses", and so on. It's none for any other word.
pub fn opposite_word(word: Str) -> Text? {
  (spelling, direction) = try spelling_of(word)
  other = spelling.word(direction.opposite())
  if word == word.lower_ascii() { return other.lower_ascii() }
  if word == word.upper_ascii() { other.upper_ascii() } else { other }
}

// A mention's direction, if it has one, is the one that its word spells.
pub spec fn is_spelled(direction: Direction?, word: Str) -> Bool {
  if direction is some(named) {
    Spelling.all.any(spelling => word.equals_no_case_ascii(spelling.word(named)))
  }
}

// A mention's direction, and the bytes that it takes up.
pub data Ending { direction: Direction?, is_certain: Bool, start: Size, end: Size }

// Returns the direction that follows a number, if one does.
pub fn read_ending(text: Str, number_end: Size, follows_see: Bool) -> Ending? {
  claim if result is some(ending) {
    number_end <= ending.start <= ending.end <= text.size
      and is_spelled(ending.direction, text[ending.start..ending.end])
  }

  var start = number_end
  gap = read_gap(text, edit start)
  word = word_at(text, start)
  (spelling, direction) = try spelling_of(word)
  between = text[number_end..start]
  if has_line_break(between) { return none }

  // As in "Is 12 a prime?", "See 12—a pun" or "With 12 - a phrase".
  is_apart = gap is :spaces | :other_dash or between.chars.any(char => char.is_space())
  if spelling is :initial and is_apart { return none }

  end = start + word.size
  if end_of_second_direction(text, end, spelling) is some(both_end) {
    return Ending { direction: none, is_certain: false, start, end: both_end }
  }

  // As in "Age 12—Down Under", "2 down, 1 to go" or "Route 66 across the U.S."
  is_ordinary = word is "down" | "downs" or (word == "across" and sentence_goes_on(text, end))
  could_be_prose =
    gap is :other_dash or (gap is :spaces | :spaced_hyphen and is_ordinary and not follows_see)
  Ending { direction, is_certain: spelling is :full | :plural and not could_be_prose, start, end }
}

// More follows this word than punctuation, or an answer's length as in "12 across (5)".
fn sentence_goes_on(text: Str, word_end: Size) -> Bool {
  var at = word_end
  gap = read_gap(text, edit at)
  gap is not :empty and text.get(at) is some(next) and next != '('
}

// Returns the end of the "and Down" in "12 Across and Down", or the like. "12 Down and Down Under"
// counts too, or turning it would leave text that's read differently the next time.
fn end_of_second_direction(text: Str, word_end: Size, first: Spelling) -> Size? {
  var at = word_end
  _ = read_gap(text, edit at)
  has_comma = accept(text, edit at, [","])
  _ = accept(text, edit at, ["("])
  has_conjunction = accept(text, edit at, conjunctions)
  _ = read_gap(text, edit at)
  word = word_at(text, at)
  (second, _) = try spelling_of(word)
  if has_line_break(text[word_end..at]) { return none }
  if second is :initial and first is not :initial { return none }  // "12 Across and a cat"

  // As in "12-Across, AC/DC hit" or "12-Across, Down Under greeting".
  end = at + word.size
  is_comma_alone = text[word_end..at].chars.all(char => char == ',' or is_spacing(char))
  if is_comma_alone and leads_into_word(text, end) { return none }

  // A comma is enough in "12-Across, -Down", but not in "12-Across, down the hall".
  if has_conjunction or (has_comma and word != word.lower_ascii()) { end } else { none }
}

// Another word follows this one on its line, after just spaces, a slash or a hyphen.
fn leads_into_word(text: Str, word_end: Size) -> Bool {
  next = max(
    skip_spaces(text, word_end),
    skip_one(text, word_end, char => char == '/' or is_hyphen(char)),
  )
  (char, _) = text.bytes.decode_char(next) else return false
  is_visible_letter(char) and not has_line_break(text[word_end..next])
}

// Remembers where a line ends, and where its last "across" or "down" begins. Without this, each
// number would search the rest of its line again, and a long line would take minutes.
pub type Lookahead { line_end: Int, last_direction: Int }

pub fn Lookahead.new() -> Lookahead { Lookahead { line_end: 0, last_direction: 0 } }

// Says whether a direction comes later in this line. Each call has to be further on in one text.
pub fn Lookahead.has_direction_after(edit self, text: Str, at: Size) -> Bool {
  if at > @line_end {
    rest = first_line(text[at..])
    @line_end = at + rest.size
    @last_direction = at + last_direction_at(rest)
  }

  at < @last_direction
}

// Returns where the last "across" or "down" begins, or 0 if there's none.
fn last_direction_at(text: Str) -> Size {
  for at in reverse 0..text.size {
    if text[at].is_letter() and size_of_choice(text[at..], ["across", "down"]) is not none {
      return at
    }
  }

  0
}
