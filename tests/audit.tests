import controls { Node, by_label, by_role }
import ./helpers { button, dialog, ids, screen_of, text }

fn audit(take children: List<Node>) -> List<Text> {
  screen_of(children).audit().map(problem => "{problem}")
}

fn labelled(id: Str, take labelled_by: List<Text>) -> Node {
  Node { ..button(id, id), labelled_by }
}

test "a control needs a name, and other nodes don't" {
  blank = Node { role: :text_box, id: "b", label: "\u{a0}", value: "typed" }
  expect audit([button("a", ""), blank, button("c", "Go"), Node { role: :image }, Node {}])
    == ["no name: button #a", "no name: text_box #b"]
}

test "what's out of reach is audited only on request" {
  screen = screen_of([
    button("a", ""),
    Node { states: [:modal], children: [Node { ..button("b", ""), states: [:hidden] }] },
  ])
  expect screen.audit() == []
  expect screen.audit([:hidden]) is [:unnamed(hidden)] and hidden.id == "b"
  expect screen.audit([:behind_modal]) is [:unnamed(behind)] and behind.id == "a"
}

test "a link is broken if its id is missing or shared, or its label is blank" {
  twin = Node { id: "twin", text: "Twin" }
  expect audit([labelled("a", ["gone", "twin", "empty"]), twin, twin, Node { id: "empty" }]) == [
    `broken link: button "Twin" #a has labelled_by "gone", but no node has that id`,
    `broken link: button "Twin" #a has labelled_by "twin", but several nodes have that id`,
    `broken link: button "Twin" #a has labelled_by "empty", but the label says nothing`,
  ]

  expect audit([
    Node { role: :label, text: "Email", label_for: "gone" },
    Node { role: :label, label_for: "a" },
    button("a", "Go"),
  ])
    == [
      `broken link: label showing "Email" has label_for "gone", but no node has that id`,
      `broken link: label has label_for "a", but the label says nothing`,
    ]
}

test "an empty id is an id, so a link to it leads to the first node that has it" {
  box = Node { role: :text_box, id: "" }
  screen = screen_of([Node { role: :label, text: "Email", label_for: "" }, box, box])
  expect screen.find(by_label("Email")).position == 2
  expect screen.audit() is [:unnamed(second), link]
    and second.position == 3
    and "{link}"
      == `broken link: label showing "Email" has label_for "", but several nodes have that id`
}

test "each link on a cycle is broken, and one that only leads into the cycle isn't" {
  problems = screen_of([
    labelled("a", ["b"]),
    labelled("b", ["c"]),
    labelled("c", ["a"]),
    dialog("", [labelled("d", ["a"])]),
  ]).audit()
  expect problems.map(problem => problem is :broken_link(link) and link.fault == :circular)
    == [true, true, true]
  expect audit([Node { ..button("a", "Go"), label_for: "a" }]) == [
    `broken link: button "Go" #a has label_for "a", but the labels lead back to where they began`,
  ]
}

test "the usual ways to link labels pass" {
  expect audit([
    Node { id: "file", text: "a.pdf", states: [:hidden] },
    labelled("delete", ["delete", "file"]),
    Node { role: :label, id: "caption", label_for: "count", text: "Count" },
    Node { role: :spin_button, id: "count", labelled_by: ["caption"] },
    labelled("retry", ["retry", "count"]),
  ]) == []
}

test "siblings sound alike despite case, closing punctuation and wrappers" {
  wrapped = Node { role: each(:generic, :group), children: [button("b", "SAVE…")] }
  expect audit([button("a", "Save"), wrapped, button("c", "Help"), button("d", "save !")])
    == [`sound alike: button "Save" #a, button "SAVE…" #b, button "save !" #d`]
}

test "each kind of closing punctuation is silent, and other marks aren't" {
  mark = each(".", ",", ":", ";", "!", "?", "…", "...", " ?!", ")", "*", "%", ">", "-", "\"", ".x")
  is_silent = [".", ",", ":", ";", "!", "?", "…", "...", " ?!"].has(mark)
  expect audit([button("a", "Save"), button("b", "Save{mark}")]).size
    == if is_silent { 1 } else { 0 }
}

test "every problem is reported in full, however many there are" {
  count = 300
  screen = screen_of(
    List.filled(count, Node { role: :link, labelled_by: ["gone"] })
      + List.filled(count, button("a", "Go"))
  )
  problems = screen.audit()
  expect problems.size == 2 * count + 1
  expect problems.count(problem => problem is :unnamed(_)) == count
  expect problems.count(problem => problem is :broken_link(_)) == count
  expect problems.last() == :sound_alike(screen.find_all(by_role(:button)))
}

test "a role, a spoken symbol or an announced container tells them apart" {
  expect audit([button("a", "Save"), Node { role: :link, text: "Save" }]) == []
  expect audit(["C", "C++", "C#", "?", "…"].map(name => button(name, name))) == []
  container = each(Node { role: :list_item }, Node { role: :group, label: "Draft" })
  expect audit([button("a", "Save"), Node { ..container, children: [button("b", "Save")] }]) == []
}

test "repeated data doesn't count, and nor does a hidden twin, but repeated labels do" {
  zero = Node { role: :cell, text: "0" }
  expect audit([zero, zero, text("x"), text("x")]) == []
  expect audit([button("a", "Save"), Node { ..button("b", "Save"), states: [:hidden] }]) == []
  expect audit([dialog("Edit", []), dialog("Edit", [])])
    == [`sound alike: dialog "Edit", dialog "Edit"`]
}

test "tooltips may sound the same, unless they have labels" {
  tips = ["a", "b"].map(id => Node { role: :tooltip, id, text: "Copy" })
  expect audit(tips) == []
  expect audit(tips.map(tip => Node { ..tip, label: "Copy" }))
    == [`sound alike: tooltip "Copy" #a, tooltip "Copy" #b`]
}

test "closing punctuation is silent in other scripts too" {
  mark = each("。", "．", "，", "、", "：", "；", "！", "？", "؟", "،", "؛", "।", "։", "።", "‼")
  expect audit([button("a", "保存"), button("b", "保存{mark}")]).size == 1
  expect audit([button("a", "保存"), button("b", "保存する{mark}")]) == []
}

test "a control character is no name, and no part of one" {
  mark = Char(u8(each(each(0..0x20), each(0x7f..0xa0))))
  expect audit([button("a", "{mark}")]) == ["no name: button #a"]
  expect ids(screen_of([button("a", "Save{mark}")]), by_role(:button).named("Save")) == ["a"]
}
