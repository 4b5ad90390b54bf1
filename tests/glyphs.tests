// An icon font draws its glyphs for private-use characters, which a screen reader can't say.

import controls {
  BrokenLink, Element, Node, Problem, Role, Screen, by_id, by_label, by_role, by_text,
}
import random { Rng }
import ./helpers { button, ids, name_in, screen_of, text }
import ./samples { Theme }

test "a glyph is no name, and no part of one, but it's still visible text" {
  screen = screen_of([
    button("a", "\u{e801}"),
    Node { role: :button, id: "b", children: [text("\u{e802}"), text("Save")] },
    Node { ..button("c", "\u{e803}"), hint: "Print" },
  ])

  expect screen.find_all(by_role(:button)).map(found => found.name) == ["", "Save", "Print"]
  expect screen.audit() is [:unnamed(control)] and control.id == "a"
  expect ids(screen, by_role(:button).named("Save")) == ["b"]
  expect ids(screen, by_text("\u{e801}")) == ["a"]
  expect ids(screen, by_role(:button).named("\u{e801}")) == []
}

test "a link to a glyph is blank" {
  screen = screen_of([
    Node { id: "icon", text: "\u{e801}" },
    Node { role: :text_box, id: "a", labelled_by: ["icon"] },
  ])

  expect screen.audit().map(problem => "{problem}") == [
    "no name: text_box #a",
    `broken link: text_box #a has labelled_by "icon", but the label says nothing`,
  ]
}

test "siblings that differ only in their glyphs sound alike" {
  screen = screen_of([button("a", "\u{e802}Save"), button("b", "\u{e803}Save")])
  expect screen.audit().map(problem => "{problem}")
    == [`sound alike: button "Save" #a, button "Save" #b`]
}

// The first and last character of each of Unicode's private-use areas.
const glyphs: List<Text> = [
  "\u{e000}",
  "\u{f8ff}",
  "\u{f0000}",
  "\u{ffffd}",
  "\u{100000}",
  "\u{10fffd}",
]

test "only private-use characters are dropped, and what's left is tidied" {
  glyph = each(glyphs)
  expect name_in([button("it", "{glyph}\u{fe0f} Sa{glyph}ve {glyph} all {glyph}")]) == "Save all"
  expect name_in([button("it", "\u{d7fb} \u{f900} 💾 ✓{glyph}")]) == "\u{d7fb} \u{f900} 💾 ✓"
}

test "text, a value and a query's words keep their glyphs" {
  words = "{each(glyphs)}Save"
  screen = screen_of([button("a", words), Node { role: :text_box, id: "b", value: words }])
  expect screen.find(by_text(words)).text == words
  expect screen.find(by_id("b")).value == words
  expect ids(screen, by_text("Save")) == []
  expect ids(screen, by_label(words, each(:whole, :part))) == []
}

fn sprinkle(edit rng: Rng, words: Str) -> Text {
  if rng.chance(0.5) { return words }
  at = rng.below(words.char_count() + 1)
  chars = words.char_list().map(c => "{c}")
  chars[..at].join("") + glyphs[rng.below(glyphs.size)] + chars[at..].join("")
}

fn with_glyphs(edit rng: Rng, node: Node) -> Node {
  Node {
    ..node,
    text: sprinkle(edit rng, node.text),
    label: sprinkle(edit rng, node.label),
    hint: sprinkle(edit rng, node.hint),
    value: sprinkle(edit rng, node.value),
    children: node.children.map(child => with_glyphs(edit rng, child)),
  }
}

fn heard(element: Element) -> Element { Element { ..element, text: "", value: "" } }

fn heard_elements(screen: Screen) -> List<Element> {
  (Role.all.map(by_role) + [by_label("", :part)]).flat_map(query => {
    screen.find_all(query.including(:hidden).including(:behind_modal)).map(heard)
  })
}

fn heard_problems(screen: Screen) -> List<Problem> {
  screen.audit([:hidden, :behind_modal]).map(problem => match problem {
    :unnamed(control) => Problem.unnamed(heard(control))
    :broken_link(link) => :broken_link(BrokenLink { ..link, holder: heard(link.holder) })
    :sound_alike(siblings) => :sound_alike(siblings.map(heard))
  })
}

test "glyphs change nothing that's heard, wherever they're put" (seed: Int) {
  set_time_limit(120s)
  theme = each(Theme.all)
  var rng = random.new(seed)
  root = theme.screen(edit rng)
  (bare, sprinkled) = (Screen(root), Screen(with_glyphs(edit rng, root)))
  expect heard_elements(sprinkled) == heard_elements(bare)
  expect heard_problems(sprinkled) == heard_problems(bare)
}
