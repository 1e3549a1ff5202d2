// Finds the runs of digits in a text, and the flags, such as [12?].

// A run of digits or a whole flag, and the bytes that it takes up.
pub data Numeral { digits: Str, is_flagged: Bool, start: Size, end: Size }

pub spec fn are_digits(bytes: [u8]) -> Bool {
  bytes.size > 0 and every byte in bytes { byte.is_digit() }
}

// How a numeral is written, byte for byte.
pub spec fn written(digits: [u8], is_flagged: Bool) -> [u8] {
  if is_flagged { "[".bytes + digits + "?]".bytes } else { digits }
}

pub spec fn is_in(text: Str, numeral: Numeral) -> Bool {
  numeral.start < numeral.end <= text.size
    and are_digits(numeral.digits.bytes)
    and text.bytes[numeral.start..numeral.end] == written(numeral.digits.bytes, numeral.is_flagged)
}

// Returns the first numeral that starts here or later.
pub fn next(text: Str, from: Size) -> Numeral? {
  claim if result is some(numeral) { from <= numeral.start and is_in(text, numeral) }

  for start in from..text.size {
    if text[start] is '[' | '0'..='9' and starting_at(text, start) is some(numeral) {
      return numeral
    }
  }

  none
}

const digit_set = ascii_set("0123456789")

pub fn starting_at(text: Str, start: Size) -> Numeral? {
  claim if result is some(numeral) { numeral.start == start and is_in(text, numeral) }

  is_flagged = text.get(start) == '['
  digits_start = if is_flagged { start + 1 } else { start }
  end = text.skip(digits_start, digit_set)
  if end <= digits_start { return none }

  digits = text[digits_start..end]
  if not is_flagged { return Numeral { digits, is_flagged, start, end } }
  if not text[end..].starts_with("?]") or value_of(digits) is none { return none }
  Numeral { digits, is_flagged, start, end: end + 2 }
}

// It's none for digits that no answer's number could have: those that start with 0, or are too many
// for an Int. So [007?] isn't a flag.
pub fn value_of(digits: Str) -> Int? {
  claim if are_digits(digits.bytes) and result is some(value) {
    signed_decimal(value) == digits.bytes
  }

  if digits.get(0) is not some('1'..='9') { return none }
  value = try digits.to_int()
  proof one_decimal(digits.bytes)
  value
}
