// Finds the numbers in a clue that could name an answer, and says which of them may be part of a
// word, an amount or an answer's length instead.
import unicode
import ./characters { is_currency_sign, is_visible_letter }
import ./lengths
import ./numerals { Numeral }

// A number, and the bytes that it takes up.
pub data Number { value: Int, is_flagged: Bool, setting: Setting, start: Size, end: Size }

// What the characters around a number make of it.
pub data Setting {
  is_sheltered: Bool,    // It's no mention unless the words around it make it one, as in "See 50%".
  is_thousands: Bool,    // It's one of the groups in 1,500 or [1?],500.
  follows_amount: Bool,  // Commas alone join it to an earlier group that `is_surely_amount`.
}

pub spec fn written_number(number: Int, is_flagged: Bool) -> [u8] {
  numerals.written(signed_decimal(number), is_flagged)
}

pub spec fn is_in(text: Str, number: Number) -> Bool {
  number.start < number.end <= text.size
    and text.bytes[number.start..number.end] == written_number(number.value, number.is_flagged)
}

pub fn find(text: Str) -> List<Number> {
  claim every number in result { is_in(text, number) }

  length_start = lengths.without_length(text).size
  var found = List<Number>(), at = 0
  while numerals.next(text, at) is some(first) {
    groups = joined_groups(text, first)
    is_thousands = are_thousands(groups)
    var follows_amount = false
    for group in groups {
      is_sheltered = is_thousands or group.start >= length_start
      setting = Setting { is_sheltered, is_thousands, follows_amount }
      if number_of(text, group, setting) is some(number) { found.push(number) }
      if is_surely_amount(text, group) { follows_amount = true }
      at = group.end
    }
  }

  found
}

// It's none if the numeral could never name an answer. The characters that touch it can shelter it
// too, unless it's a flag.
fn number_of(text: Str, numeral: Numeral, take setting: Setting) -> Number? {
  Numeral { digits, is_flagged, start, end } = numeral
  value = try numerals.value_of(digits)
  if not is_flagged {
    match bond_between(text[..start], text[end..]) {
      :fused => return none
      :sheltered => setting.is_sheltered = true
      :free => {}
    }
  }

  Number { value, is_flagged, setting, start, end }
}

// How tightly the characters that touch some digits bind them into a word or an amount.
type Bond =
  | fused      // They're never a mention, whatever words are around them.
  | sheltered  // They're a mention only where the words make them one, as in "12Down" or "See 50%".
  | free

fn bond_between(before: Str, after: Str) -> Bond {
  if before.bytes is [.., 'a'..='z' | 'A'..='Z'] { return :fused }  // U2
  if ends_with_currency(before) { return :fused }                   // £5

  // Either half of 2.5 or 3:10.
  if before.bytes is [.., '0'..='9', '.' | ':'] { return :fused }
  if after.bytes is ['.' | ':', '0'..='9', ..] { return :fused }

  if ends_with_decimal_point(before) { return :sheltered }                              // .45
  if last_char(before) is some(char) and is_visible_letter(char) { return :sheltered }  // é2

  // As in 3rd, 50¢ or 50%.
  (next, _) = after.bytes.decode_char(0) else return :free
  if is_visible_letter(next) or is_currency_sign(next) or next == '%' { :sheltered } else { :free }
}

fn ends_with_currency(text: Str) -> Bool {
  not unicode.split_suffix_where(text, is_currency_sign).1.is_empty()
}

// The full stop is a decimal point in .45, (.45) or $.50, but not in No.5.
fn ends_with_decimal_point(text: Str) -> Bool {
  rest = text.strip_suffix(".") else return false
  char = last_char(rest) else return true
  char.is_space() or char == '(' or is_currency_sign(char)
}

// An accent that's stored after its letter is passed over.
fn last_char(text: Str) -> Char? {
  (rest, _) = unicode.split_suffix_where(text, char => unicode.category(char) is :nonspacing_mark)
  rest.last_bytes(4).char_list().last()
}

// Returns this group, and any more that follow after just a comma.
fn joined_groups(text: Str, first: Numeral) -> List<Numeral> {
  claim if numerals.is_in(text, first) {
    every group in result { numerals.is_in(text, group) }
  }

  var groups: List<Numeral> = [first], end = first.end
  while text.get(end) == ',' and numerals.starting_at(text, end + 1) is some(next) {
    groups.push(next)
    end = next.end
  }

  groups
}

// They are in 20,000, but not in 3,4 or 98,99,100.
fn are_thousands(groups: [Numeral]) -> Bool {
  groups.size > 1
    and groups[0].digits.size <= 3
    and groups[1..].all(group => group.digits.size == 3)
}

// Thousands may be a list, as in "See 1,100 Across", but not after a price or after digits that
// start with 0. The next three functions make up that rule, and have to agree.

// The groups after this one get `follows_amount`.
fn is_surely_amount(text: Str, group: Numeral) -> Bool {
  group.digits[0] == '0' or ends_with_currency(text[..group.start])
}

// The 500 in $1,500 or 1,000,500 is just more of the amount, so `mentions.parse` starts no mention
// there.
pub fn Number.is_rest_of_amount(self) -> Bool {
  @setting.follows_amount and @setting.is_thousands and not @is_flagged
}

// Says whether renumbering could turn a mention into the rest of an amount. The next revision would
// miss "$5,100 Across", so `renumbering` flags the 99 in "$5,99 Across" instead of writing that.
pub fn Setting.would_join_amount(self, old_number: Int, new_number: Int) -> Bool {
  @follows_amount and new_number is 100..=999 and old_number is not 100..=999
}
