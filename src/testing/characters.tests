// The tests' own lists of characters. They're kept apart from the program's, so that one slip can't
// change both.

pub const invisibles = "\u{ad}\u{34f}\u{200b}\u{200c}\u{200d}\u{2060}\u{fe0f}\u{feff}\u{e0001}"

// Each way to put one invisible character into the text.
pub fn disguises(text: Str) -> List<Text> {
  var found = List<Text>()
  for at in 0..=text.size {
    start = text.slice(0, at) else continue
    for c in invisibles.chars { found.push("{start}{c}{text[at..]}") }
  }

  found
}
