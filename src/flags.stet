// Compares a flagged text with one that has numbers in place of its flags.
//
// This goes by runs of digits and not by mentions, since a flag can change which of the numbers
// around it are mentions. The 3 is one in "[2?] or 3%", but not in "2 or 3%".
import ./numerals

// A number and a flag hold just their digits.
type Token = words(Text) | number(Text) | flag(Text)

// How tokens are written, byte for byte.
spec fn written(tokens: [Token]) -> [u8] { tokens.flat_map(token => written_token(token)) }

spec fn written_token(token: Token) -> [u8] {
  match token {
    :words(text) | :number(text) => text.bytes
    :flag(digits) => "[".bytes + digits.bytes + "?]".bytes
  }
}

spec fn is_plain_number(token: Token) -> Bool {
  token is :number(digits) and digits.size > 0 and every byte in digits.bytes { byte.is_digit() }
}

// Words, which may be empty, come before and after each run of digits.
fn tokens_of(text: Str) -> List<Token> {
  claim written(result) == text.bytes
  claim every token in result {
    if token is :number(_) { is_plain_number(token) }
  }

  var tokens = List<Token>(), done = 0
  while numerals.next(text, done) is some(numeral) {
    invariant 0 <= done <= text.size and written(tokens) == text.bytes[..done]

    tokens.push(:words(text[done..numeral.start]))
    tokens.push(if numeral.is_flagged { :flag(numeral.digits) } else { :number(numeral.digits) })
    done = numeral.end
  }

  tokens.push(:words(text[done..]))
  tokens
}

pub fn has_flag(text: Str) -> Bool { tokens_of(text).any(token => token is :flag(_)) }

// Each flag has become a plain number, and all the rest is as it was.
pub spec fn only_flags_changed(before: Str, after: Str) -> Bool {
  was = tokens_of(before)
  now = tokens_of(after)
  now.size == was.size and every at, token in was {
    if token is :flag(_) { is_plain_number(now[at]) } else { now[at] == token }
  }
}

// Says whether `revised` is `flagged` with a plain number in place of every flag, and `original`
// has each flag's number in that spot. `revised` is a revision of `original`, so their tokens line
// up.
pub fn are_resolved(flagged: Str, revised: Str, original: Str) -> Bool {
  claim if result { only_flags_changed(flagged, revised) }

  held = tokens_of(flagged)
  offered = tokens_of(revised)
  drafted = tokens_of(original)
  if offered.size != held.size or drafted.size != held.size { return false }

  for at, token in held {
    fits = match token {
      :flag(digits) => offered[at] is :number(_) and drafted[at] == :number(digits)
      :words(_) | :number(_) => offered[at] == token
    }

    if not fits { return false }
  }

  true
}
