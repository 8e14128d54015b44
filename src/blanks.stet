// The characters that have nothing to read: spaces, invisible characters and soft line breaks.
// Invisible ones, such as soft hyphens, come along with pasted text, and mustn't change how it's
// read. A soft line break looks like a new line, but doesn't start one. This module finds those
// wherever they are, and syntax.stet says which are stray.
import unicode

// Marks that change the direction of text don't count, since what they do can be seen.
fn is_invisible(c: Char) -> Bool {
  unicode.is_default_ignorable(c) and not c.is_unsafe_to_print()
}

pub fn without_invisible(text: Str) -> Text {
  if text.is_ascii() { return text }
  unicode.split_where(text, is_invisible).join("")
}

// Whether there's nothing here to read.
pub spec fn is_blank(text: [u8]) -> Bool {
  every at in 0..text.size {
    if utf8_whole(text, at) { is_blank_code(utf8_point(text, at)) }
  }
}

// These are Unicode's White_Space and Default_Ignorable_Code_Point.
spec fn is_blank_code(code: Int) -> Bool {
  code is 9..=13 | 32 | 0x85 | 0xa0 | 0x1680 | 0x2000..=0x200a | 0x2028 | 0x2029 | 0x202f | 0x205f
      | 0x3000
    or unicode.is_default_ignorable_spec(code)
}

// Whether there's anything here, apart from LF and CR, that an editor may show as a new line.
pub spec fn has_soft_break(text: [u8]) -> Bool {
  any at in 0..text.size {
    utf8_whole(text, at) and utf8_point(text, at) is 0x0b | 0x0c | 0x85 | 0x2028 | 0x2029
  }
}

pub fn is_soft_break(c: Char) -> Bool {
  c is '\u{b}' | '\u{c}' | '\u{85}' | '\u{2028}' | '\u{2029}'
}

pub fn first_soft_break(text: Str) -> Char? {
  claim (result is not none) == has_soft_break(text)

  unicode.split_prefix_where(text, c => not is_soft_break(c)).1.chars.first()
}

// Names a character that can't be shown in a message.
pub fn code_of(c: Char) -> Text { "U+{Int(c).hex(4).upper_ascii()}" }

// Splits the text before its first character that's neither a space nor invisible.
pub fn split_start(text: Str) -> (Str, Str) {
  claim result.0.bytes + result.1.bytes == text.bytes
  claim every byte in result.0.bytes { byte <= ' ' or byte >= 128 }
  claim is_blank(result.0)

  unicode.split_prefix_where(text, c => c.is_space() or is_invisible(c))
}

// Splits the text after its last character that isn't a space.
pub fn split_end(text: Str) -> (Str, Str) {
  claim result.0.bytes + result.1.bytes == text.bytes
  claim is_blank(result.1)

  unicode.split_suffix_where(text, c => c.is_space())
}

// Removes what a lesson would take for layout. An invisible character at the end is kept, since it
// may choose how the last symbol is drawn, as in an emoji.
pub fn trim(text: Str) -> Str {
  claim any start: Text {
    any end: Text { is_between_blanks(text, start, result, end) }
  }

  (start, rest) = split_start(text)
  (middle, end) = split_end(rest)
  middle
}

spec fn is_between_blanks(text: Str, start: Str, middle: Str, end: Str) -> Bool {
  text.bytes == start.bytes + middle.bytes + end.bytes and is_blank(start) and is_blank(end)
}
