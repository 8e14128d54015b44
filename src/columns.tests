fn titled(title: Str) -> Text? { Column.from_title(title)?.text() }

test titled {
  " ENGLISH "                        => "english"
  "Roman : macrons"                  => "roman:macrons"
  "roman:Plains:  old "              => "roman:Plains: old"
  "syllabics:a\u{302}\u{ad}\u{a0} b" => "syllabics:â b"
  "notes: roman"                     => none
  "roman notes: a"                   => none
  ":roman"                           => none
}

test "a title ignores just the characters that a phrase does" {
  for code in 0..=0xffff {
    c = Char.of(u32(code)) else continue
    is_ignored = phrases.key_of(["ro{c}man"]) == ["roman"]
    expect (titled("ro{c}man") == "roman") == is_ignored
    expect (titled("{c} ro{c}man {c}:{c}a") == "roman:a") == is_ignored
  }
}
