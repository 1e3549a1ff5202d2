// The kinds of character that matter in a clue.
import unicode

// The text has nothing that a solver could see. `Str.is_blank` knows fewer invisible characters.
pub fn is_blank(text: Str) -> Bool {
  text.chars.all(char => is_spacing(char) or unicode.category(char) is :control)
}

// Text that's pasted from a page layout has spaces of many widths, and marks that can't be seen.
pub fn is_spacing(char: Char) -> Bool { char.is_space() or unicode.is_default_ignorable(char) }

pub fn is_visible_letter(char: Char) -> Bool { unicode.is_letter(char) and not is_spacing(char) }

pub fn is_currency_sign(char: Char) -> Bool { unicode.category(char) is :currency_symbol }

// Unicode files the swung dash and the minus signs apart from the other dashes.
pub fn is_dash(char: Char) -> Bool {
  unicode.category(char) is :dash_punctuation
    or char is '\u{2053}' | '\u{207b}' | '\u{208b}' | '\u{2212}'
}

// An en dash is often typed for one.
pub fn is_hyphen(char: Char) -> Bool { char is '-' | '\u{2010}' | '\u{2011}' | '\u{2013}' }

fn is_line_break(char: Char) -> Bool { char is '\n'..='\r' | '\u{85}' | '\u{2028}' | '\u{2029}' }

pub fn has_line_break(text: Str) -> Bool { text.chars.any(is_line_break) }

pub fn first_line(text: Str) -> Str {
  unicode.split_prefix_where(text, char => not is_line_break(char)).0
}
