// Compares text by what a listener hears, and not by how it's stored.

import unicode
import ./typos { is_within_typos }

// Puts one space between words, and drops any word that has nothing to see or say.
pub fn tidy(text: Str) -> Text {
  unicode.words(text).filter(word => word.chars.any(c => not is_invisible(c))).join(" ")
}

fn is_invisible(c: Char) -> Bool {
  unicode.is_default_ignorable(c) or unicode.category(c) == :control
}

// The tidied text without its private-use characters, such as an icon font's glyphs. They can be
// seen, but a screen reader can't say them.
pub fn spoken(text: Str) -> Text {
  if not text.chars.any(is_private_use) { return tidy(text) }
  tidy(unicode.split_where(text, is_private_use).join(""))
}

// Most scripts come before the first of them, and need no lookup.
fn is_private_use(c: Char) -> Bool { c >= '\u{e000}' and unicode.category(c) == :private_use }

// Two texts have the same key if they differ only in case, spacing, invisible characters, or how
// their accents are encoded.
pub fn key(text: Str) -> Text {
  var seen = ""
  for c in tidy(text).chars {
    if not is_invisible(c) { seen.push_char(c) }
  }

  unicode.name_key(seen)
}

// A key without the punctuation that closes it, which isn't spoken. Other symbols are, as in "C++",
// and so is punctuation that's all there is.
pub fn sound(key: Str) -> Str {
  (words, _) = unicode.split_suffix_where(key, is_closing)
  if words.is_empty() { key } else { words }
}

// The first and last code point of each run of marks that end a sentence or a clause, in any
// script.
const closing_marks: List<Int> =
  unicode.property_ranges("Terminal_Punctuation") else panic("Unicode has this property")

fn is_closing(c: Char) -> Bool {
  c is '…' | ' ' or closing_marks.chunks(2).any(run => run[0] <= Int(c) <= run[1])
}

// How much of a name or a text the words in a query have to be.
pub type Extent = whole | part

// The words that a query looks for.
pub type Wording { written: Text, key: Text, extent: Extent }

pub fn Wording.new(written: Str, extent: Extent) -> Wording {
  claim result.is_for(written, extent)

  Wording { written, key: key(written), extent }
}

pub spec fn Wording.is_for(self, written: Str, extent: Extent) -> Bool {
  @written == written and @key == key(written) and @extent == extent
}

// Whether a text with this key is the words, or with `:part`, has them somewhere in it.
pub spec fn Wording.accepts(self, key: [u8]) -> Bool {
  if @extent == :whole { return key == @key.bytes }
  any at in 0..key.size + 1 { appears_at(key, @key, at) }
}

pub fn Wording.matches(self, key: Str) -> Bool {
  claim result == @accepts(key)

  match @extent {
    :whole => key == @key
    :part => key.contains(@key)
  }
}

// The key that a text has to have in it, or none if the words have to be the whole text.
pub fn Wording.part(self) -> Str? {
  from self
  claim (result is not none) == (@extent == :part)
  claim if result is some(part) { part == @key }

  if @extent == :part { @key } else { none }
}

// Whether someone who wrote these words might have meant the text with this key: it says more, or
// is a good part of them, or is a few typos away.
pub fn Wording.resembles(self, key: Str) -> Bool {
  not @is_blank() and (key.contains(@key) or @is_close_to(key))
}

// Whether the text with this key is a good part of the words, or is a few typos away. It doesn't
// read a text that's much longer than they are.
pub fn Wording.is_close_to(self, key: Str) -> Bool {
  if key.is_empty() { return false }
  max_typos = min(@key.char_count() / 3, 3)
  (@key.contains(key) and key.size >= @key.size / 3) or is_within_typos(key, @key, max_typos)
}

pub fn Wording.is_blank(self) -> Bool { @key.is_empty() }

// The same words, as part of a text.
pub fn Wording.as_part(self) -> Wording { Wording { ..self, extent: :part } }

pub Wording is Shown {
  fn text(self) -> Text {
    match @extent {
      :whole => quote(@written)
      :part => "with {quote(@written)} in it"
    }
  }
}

pub fn quote(text: Str) -> Text { "\"{tidy(text)}\"" }
