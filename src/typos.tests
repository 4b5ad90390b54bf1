import ../tests/typo_model { typo_count }

test "each kind of typo counts as one" {
  typed = each("sav", "saves", "sale", "svae", "sáve")
  expect is_within_typos(typed, "save", 1) and is_within_typos("save", typed, 1)
  expect not is_within_typos(typed, "save", 0)
}

test is_within_typos {
  "save", "save", 0      => true
  "", "ab", 2            => true
  "", "ab", 1            => false
  "kitten", "sitting", 3 => true
  "kitten", "sitting", 2 => false
  "acnecl", "cancel", 2  => true
  "ok💾💾", "ok", 2      => true
}

test "typos are counted as the model counts them, for all short words" {
  set_time_limit(120s)
  var words: List<Text> = [""]
  for _ in 0..4 {
    words = [""] + words.flat_map(word => ["a", "b", "c"].map(letter => word + letter))
  }

  for typed in words {
    for meant in words {
      count = typo_count(typed, meant)
      expect is_within_typos(typed, meant, count)
      expect count == 0 or not is_within_typos(typed, meant, count - 1)
    }
  }
}
