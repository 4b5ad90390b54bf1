import controls { Node, Role, by_label, by_role }
import ./helpers { button, ids, name_in, screen_of, text }

fn name_of(role: Role, take children: List<Node>) -> Text {
  name_in([Node { role, id: "it", children }])
}

test "a label comes before the contents, and a hint comes last" {
  save = Node { role: :button, id: "it", label: "Label", text: "Text", hint: "Hint" }
  expect name_in([save]) == "Label"
  expect name_in([Node { ..save, label: " \u{200b}" }]) == "Text"
  expect name_in([Node { ..save, label: "", text: "" }]) == "Hint"
}

test "contents are read in order, through any nesting" {
  icon = Node { role: :image, label: "Save", children: [text("unread")] }
  expect name_of(:button, [icon, Node { text: " all\n", children: [text("files")] }])
    == "Save all files"
}

test "a field, a container and plain text aren't named by their contents" {
  expect name_of(each(:text_box, :dialog, :list_item, :text), [text("Hello")]) == ""
}

test "hidden contents are no part of a name, unless the node is hidden too" {
  contents: List<Node> = [text("Save"), Node { text: "draft", states: [:hidden] }]
  expect name_of(:button, contents) == "Save"
  expect name_in([Node { role: :button, id: "it", states: [:hidden], children: contents }])
    == "Save draft"
}

test "a field inside a name gives its value" {
  count = Node { role: :spin_button, label: "Count", value: "3" }
  expect name_of(:checkbox, [text("Retry"), count, text("times")]) == "Retry 3 times"
}

test "a descendant's hint is read only if that descendant says nothing else" {
  silent = Node { hint: "Close", children: [Node {}] }
  expect name_of(:button, [silent, text("tab")]) == "Close tab"
  expect name_of(:button, [Node { hint: "Close", children: [text("X")] }]) == "X"
  expect name_of(:button, [Node { hint: "Outer", children: [silent] }]) == "Close"
}

test "an open submenu or branch isn't part of the name of the item that opens it" {
  submenu = Node { role: :menu, children: [Node { role: :menu_item, text: "Open" }] }
  branch = Node { role: :group, children: [Node { role: :tree_item, text: "a.txt" }] }
  expect name_of(:menu_item, [text("File"), submenu]) == "File"
  expect name_of(:tree_item, [text("Notes"), branch]) == "Notes"
}

test "a query gives the whole name, in any case, unless it asks for a part" {
  screen = screen_of([button("a", "Save"), button("b", "Save as"), button("c", "")])
  expect ids(screen, by_role(:button).named(" save ")) == ["a"]
  expect ids(screen, by_role(:button).named("SAVE", :part)) == ["a", "b"]
  expect ids(screen, by_role(:button).named("")) == ["c"]
}

test "case is ignored by Unicode's default pairs, and not by Turkish ones" {
  screen = screen_of([button("a", "çıkış"), button("b", "Straße")])
  expect ids(screen, by_label("Çıkış")) == ["a"]
  expect ids(screen, by_label("ÇIKIŞ")) == []
  expect ids(screen, by_label("STRASSE")) == ["b"]
}

test "by_label finds a control, and not the cell or the heading that says the same" {
  screen = screen_of([
    Node { role: :heading, text: "Save" },
    Node { role: :cell, children: [button("a", "Save")] },
    Node { role: :dialog, id: "b", label: "Save" },
  ])

  expect ids(screen, by_label("Save")) == ["a", "b"]
}
