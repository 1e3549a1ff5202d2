// Steps over the words, spaces and dashes between a clue's numbers.
import unicode
import ./characters { is_dash, is_hyphen, is_spacing, is_visible_letter }

// These join two numbers, or two directions.
pub const conjunctions: List<Text> = ["and/or", "and", "or", "&", "/", "+"]

// Moves past one of the choices, in any case, and the spaces after it.
pub fn accept(text: Str, edit at: Size, choices: [Text]) -> Bool {
  size = size_of_choice(text[at..], choices) else return false
  at = skip_spaces(text, at + size)
  true
}

pub fn size_of_choice(text: Str, choices: [Text]) -> Size? {
  choices.first_where(choice => text.first_bytes(choice.size).equals_no_case_ascii(choice))?.size
}

pub fn skip_spaces(text: Str, start: Size) -> Size {
  start + unicode.split_prefix_where(text[start..], is_spacing).0.size
}

// Moves past the next character, if it's of this kind.
pub fn skip_one(text: Str, start: Size, is_kind: fn(Char) -> Bool) -> Size {
  (char, size) = text.bytes.decode_char(start) else return start
  if is_kind(char) { start + size } else { start }
}

// What stands between a number and the next word.
pub type Gap =
  | empty
  | spaces
  | hyphen
  | spaced_hyphen  // It has a space before it, so it may be a pause in a sentence.
  | other_dash

pub fn Gap.has_dash(self) -> Bool { self is not :empty | :spaces }

// Moves past any spaces and dashes.
pub fn read_gap(text: Str, edit at: Size) -> Gap {
  (gap, _) = unicode.split_prefix_where(text[at..], char => is_spacing(char) or is_dash(char))
  at += gap.size
  visible = gap.char_list().filter(char => not unicode.is_default_ignorable(char))
  match visible.filter(is_dash) {
    [] => if gap.is_empty() { :empty } else { :spaces }
    [dash] if is_hyphen(dash) => if visible[0] == dash { :hyphen } else { :spaced_hyphen }
    else => :other_dash
  }
}

// This is well over the longest direction, so a word that's cut to it can't be taken for one.
const max_word_bytes = 16

// A long word is cut short, or each number inside one, as in "1é2é3é", would scan all the rest.
pub fn word_at(text: Str, start: Size) -> Str {
  unicode.split_prefix_where(
    text[start..].first_bytes(max_word_bytes),
    char => is_visible_letter(char) or char.is_digit(),
  ).0
}

// Returns the last word in small letters, with any hyphen that ends it. The mark in "No. 5" or "#5"
// counts as a word, so that the number isn't taken to begin a list.
pub fn word_before(before: Str) -> Text {
  (rest, _) = unicode.split_suffix_where(before, is_spacing)
  if rest.ends_with(".") or rest.ends_with("#") { return rest.last_bytes(1) }
  (_, word) = unicode.split_suffix_where(rest, char => unicode.is_letter(char) or is_hyphen(char))
  word.lower_ascii()
}
