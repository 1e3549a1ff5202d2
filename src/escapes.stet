// Text on one line that's safe for a terminal. \n is a line break, \u{1b} is a character by its
// code, and \\ is a backslash.

pub fn escape(text: Str) -> Text {
  var escaped = ""
  for char in text.chars {
    match char {
      '\\' => escaped.add(`\\`)
      '\n' => escaped.add(`\n`)
      _ if char.is_unsafe_to_print() => escaped.add(`\u{` + Int(char).hex(1) + `}`)
      else => escaped.push_char(char)
    }
  }

  escaped
}

// A backslash that starts no escape stands for itself.
pub fn unescape(escaped: Str) -> Text {
  var text = "", rest = escaped
  while rest.cut('\\') is (plain, some(after)) {
    (char, size) = escape_at(after) else ('\\', 0)
    text.add(plain)
    text.push_char(char)
    rest = after[size..]
  }

  text + rest
}

// Reads what follows a backslash, and returns its character and how many bytes it took.
fn escape_at(after: Str) -> (Char, Int)? {
  if after.starts_with(`\`) { return ('\\', 1) }
  if after.starts_with("n") { return ('\n', 1) }

  (digits, some(_)) =
    (try after.strip_prefix(`u{`)).first_bytes("10ffff}".size).cut('}') else return none
  code = try u32.of(try digits.parse_digits(16))
  (try Char.of(code), digits.size + `u{}`.size)
}

expect escape("a\\b\n\u{1b}é") == `a\\b\n\u{1b}é`
expect unescape(`¯\_/¯ \u{d800} \u{ \`) == `¯\_/¯ \u{d800} \u{ \`

test "escaped text is safe to print, and reads back the same" (text: Text) {
  expect not escape(text).char_list().any(char => char.is_unsafe_to_print())
  expect unescape(escape(text)) == text
}
