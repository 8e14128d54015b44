// The tests' own lists of characters. They're kept apart from the program's, so that one slip can't
// change both.

pub table Ending | text: Str {
  lf             | "\n"
  crlf           | "\r\n"
  cr             | "\r"
}

pub table SoftBreak   | text: Str  | code: Str {
  vertical_tab        | "\u{b}"    | "U+000B"
  form_feed           | "\u{c}"    | "U+000C"
  next_line           | "\u{85}"   | "U+0085"
  line_separator      | "\u{2028}" | "U+2028"
  paragraph_separator | "\u{2029}" | "U+2029"
}

pub const soft_breaks: Text = SoftBreak.all.map(soft => soft.text).join("")
pub const invisibles = "\u{ad}\u{34f}\u{200b}\u{200c}\u{200d}\u{2060}\u{fe0f}\u{feff}\u{e0001}"

// Each way to put one invisible character into the text.
pub fn disguises(text: Str) -> List<Text> {
  var found = List<Text>()
  for at in 0..=text.size {
    start = text.slice(0, at) else continue
    for c in invisibles.chars { found.push("{start}{c}{text[at..]}") }
  }

  found
}
