// Tells whether one text is a misspelling of another.

// A typo adds, drops or changes a character, or swaps two neighbors. The work grows steeply with
// `max_typos`, which is meant to be small.
pub fn is_within_typos(a: Str, b: Str, max_typos: Size) -> Bool {
  // A character has at most four bytes, so most texts are ruled out without being read.
  (a.size - b.size).abs() <= 4 * max_typos
    and (a.char_count() - b.char_count()).abs() <= max_typos
    and can_mend(a.char_list(), b.char_list(), max_typos)
}

// Tries each kind of typo at the first difference.
// allow(deep-input): each call uses up one typo.
fn can_mend(a: [Char], b: [Char], typos: Size) -> Bool {
  decreases typos

  var at: Size = 0
  while at < a.size and at < b.size and a[at] == b[at] { at += 1 }
  if at == a.size or at == b.size { return (a.size - b.size).abs() <= typos }
  if typos == 0 { return false }

  is_swap = a.get(at + 1) == b[at] and b.get(at + 1) == a[at]
  can_mend(a[at + 1..], b[at + 1..], typos - 1)
    or can_mend(a[at + 1..], b[at..], typos - 1)
    or can_mend(a[at..], b[at + 1..], typos - 1)
    or (is_swap and can_mend(a[at + 2..], b[at + 2..], typos - 1))
}
