// An icon font draws its glyphs for private-use characters, which a screen reader can't say.

import controls { Node, by_role, by_text }
import ./helpers { button, ids, screen_of, text }

test "a glyph is no name, and no part of one, but it's still visible text" {
  screen = screen_of([
    button("a", "\u{e801}"),
    Node { role: :button, id: "b", children: [text("\u{e802}"), text("Save")] },
    Node { ..button("c", "\u{e803}"), hint: "Print" },
  ])

  expect screen.find_all(by_role(:button)).map(found => found.name) == ["", "Save", "Print"]
  expect screen.audit() is [:unnamed(control)] and control.id == "a"
  expect ids(screen, by_role(:button).named("Save")) == ["b"]
  expect ids(screen, by_text("\u{e801}")) == ["a"]
  expect ids(screen, by_role(:button).named("\u{e801}")) == []
}

test "a link to a glyph is blank" {
  screen = screen_of([
    Node { id: "icon", text: "\u{e801}" },
    Node { role: :text_box, id: "a", labelled_by: ["icon"] },
  ])

  expect screen.audit().map(problem => "{problem}") == [
    "no name: text_box #a",
    `broken link: text_box #a has labelled_by "icon", but the label says nothing`,
  ]
}

test "siblings that differ only in their glyphs sound alike" {
  screen = screen_of([button("a", "\u{e802}Save"), button("b", "\u{e803}Save")])
  expect screen.audit().map(problem => "{problem}")
    == [`sound alike: button "Save" #a, button "Save" #b`]
}
