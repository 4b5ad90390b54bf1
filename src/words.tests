test tidy {
  "  Save \n\t as\u{a0}new " => "Save as new"
  "\u{200b} \u{feff}"        => ""
  ""                         => ""
}

test "case, spacing, invisible characters and the encoding of accents make no difference" {
  expect key(" SAVE\u{a0} As") == key("save as")
  expect key("Down\u{ad}load\u{200e}") == key("Download")
  expect key("Cafe\u{301}") == key("CAFÉ")
}

test "accents, punctuation and the breaks between words do" {
  expect key("resume") != key("résumé")
  expect key("Save…") != key("Save")
  expect key("Log in") != key("Login")
}

test "text is blank exactly when its key is" (text: Text) {
  expect tidy(text).is_empty() == key(text).is_empty()
}

fn is_near(wanted: Str, seen: Str) -> Bool { Wording(wanted, :whole).resembles(key(seen)) }

// There may be one typo for every three characters, up to three. A text that's a part of the words
// has to be a third of them.
test is_near {
  "ok", "on"                     => false
  "add", "odd"                   => true
  "print", "plant"               => false
  "cancel", "cankil"             => true
  "abcdefghi", "aXcdXfgXi"       => true
  "abcdefghijkl", "aXcdXfgXijXl" => false
  "save all now", "save"         => true
  "save all now", "all"          => false
  "ok", "looks fine"             => true
}
