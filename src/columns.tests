fn titled(title: Str) -> Text? { Column.from_title(title)?.text() }

test titled {
  " ENGLISH "                        => "english"
  "Roman : macrons"                  => "roman:macrons"
  "roman:Plains:  old "              => "roman:Plains: old"
  "syllabics:a\u{302}\u{ad}\u{a0} b" => "syllabics:â b"
  "notes: roman"                     => none
  "roman notes: a"                   => none
  ":roman"                           => none
}
