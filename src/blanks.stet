// Spaces, and the characters that don't show at all, such as soft hyphens and zero-width spaces.
// Those come along with pasted text, and mustn't change how it's read.
import unicode

// Marks that change the direction of text don't count, since what they do can be seen.
fn is_invisible(c: Char) -> Bool {
  unicode.is_default_ignorable(c) and not c.is_unsafe_to_print()
}

pub fn without_invisible(text: Str) -> Text {
  if text.is_ascii() { return text }
  unicode.split_where(text, is_invisible).join("")
}

// Splits the text before its first character that's neither a space nor invisible.
pub fn split_start(text: Str) -> (Str, Str) {
  claim result.0.bytes + result.1.bytes == text.bytes
  claim every byte in result.0.bytes { byte <= ' ' or byte >= 128 }

  unicode.split_prefix_where(text, c => c.is_space() or is_invisible(c))
}

// Removes what a lesson would take for layout. An invisible character at the end is kept, since it
// may choose how the last symbol is drawn, as in an emoji.
pub fn trim(text: Str) -> Str { unicode.trim(split_start(text).1) }
