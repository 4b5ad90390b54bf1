test "each kind of typo counts as one" {
  typed = each("sav", "saves", "sale", "svae", "sáve")
  expect is_within_typos(typed, "save", 1) and is_within_typos("save", typed, 1)
  expect not is_within_typos(typed, "save", 0)
}

test is_within_typos {
  "save", "save", 0      => true
  "", "ab", 2            => true
  "", "ab", 1            => false
  "kitten", "sitting", 3 => true
  "kitten", "sitting", 2 => false
  "acnecl", "cancel", 2  => true
  "ok💾💾", "ok", 2      => true
}
