// Compares a flagged text with one that has numbers in place of its flags.
//
// This goes by runs of digits and not by mentions, since a flag can change which of the numbers
// around it are mentions. The 3 is one in "[2?] or 3%", but not in "2 or 3%".
import ./mentions

// A number and a flag hold just their digits.
type Token = words(Text) | number(Text) | flag(Text)

// Words, which may be empty, come before and after each run of digits.
fn tokens_of(text: Str) -> List<Token> {
  var tokens = List<Token>(), done = 0, at = 0
  while at < text.size {
    (token, end) = digits_at(text, at) else {
      at += 1
      continue
    }

    tokens.push(:words(text[done..at]))
    tokens.push(token)
    done = end
    at = end
  }

  tokens.push(:words(text[done..]))
  tokens
}

// Returns the number or the flag that starts here, and where it ends.
fn digits_at(text: Str, start: Size) -> (Token, Size)? {
  if mentions.flag_end(text, start) is some(end) { return (:flag(text[start + 1..end - 2]), end) }

  end = text.skip(start, mentions.digits)
  if end > start { (:number(text[start..end]), end) } else { none }
}

pub fn has_flag(text: Str) -> Bool { tokens_of(text).any(token => token is :flag(_)) }

// Says whether `revised` is `flagged` with a plain number in place of every flag, and `original`
// has each flag's number in that spot. `revised` is a revision of `original`, so their tokens line
// up.
pub fn are_resolved(flagged: Str, revised: Str, original: Str) -> Bool {
  held = tokens_of(flagged)
  offered = tokens_of(revised)
  drafted = tokens_of(original)
  if offered.size != held.size or drafted.size != held.size { return false }

  for at, token in held {
    fits = match token {
      :flag(digits) => offered[at] is :number(_) and drafted[at] == :number(digits)
      :words(_) | :number(_) => offered[at] == token
    }

    if not fits { return false }
  }

  true
}
