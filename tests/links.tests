import controls { Node, Role, by_role }
import ./helpers { button, cell, cell_of, name_in, row, screen_of, text }
import ./roles { field_roles, form_roles }

fn caption(id: Str, text: Str) -> Node { Node { role: :text, id, text } }

fn field(take labelled_by: List<Text>) -> Node { Node { role: :text_box, id: "it", labelled_by } }

fn label_for(id: Str, text: Str) -> Node { Node { role: :label, label_for: id, text } }

test "labelled_by is read in its own order, and comes before every other source" {
  box = Node { ..field(["b", "a"]), label: "Label", hint: "Hint" }
  expect name_in([caption("a", "name"), caption("b", "Family"), label_for("it", "For"), box])
    == "Family name"
}

test "a link that leads nowhere, or to nothing, gives way to the next source" {
  expect name_in([caption("a", " "), Node { ..field(["a", "gone"]), label: "Label" }]) == "Label"
  expect name_in([caption("a", "Email"), field(["gone", "a"])]) == "Email"
}

test "if nodes share an id, a link leads to the first" {
  expect name_in([caption("a", "First"), caption("a", "Second"), field(["a"])]) == "First"
}

test "a hidden node can be a label" {
  expect name_in([Node { id: "a", states: [:hidden], children: [text("Email")] }, field(["a"])])
    == "Email"
}

test "every label for a control is read, after its own label and before its contents" {
  expect name_in([label_for("it", "Email"), field([]), label_for("it", "(work)")]) == "Email (work)"
  expect name_in([label_for("it", "For"), Node { ..field([]), label: "Own" }]) == "Own"
  expect name_in([label_for("it", "For"), button("it", "Text")]) == "For"
}

test "a label names the first form control inside it, which adds nothing to its own name" {
  terms = Node { role: :link, text: "terms" }
  box = Node { role: :checkbox, id: "it", text: "✓" }
  label = Node { role: :label, text: "Accept the", children: [terms, Node { children: [box] }] }
  expect name_in([label]) == "Accept the terms"
  expect screen_of([label]).find(by_role(:link)).name == "terms"
  expect name_in([Node { ..label, label_for: "other" }]) == "✓"
}

test "a node can be part of its own name, but a field's value can't" {
  file = caption("file", "a.pdf")
  expect name_in([file, Node { ..button("it", "Delete"), labelled_by: ["it", "file"] }])
    == "Delete a.pdf"
  expect name_in([file, Node { ..field(["it", "file"]), label: "Rename", value: "b" }])
    == "Rename a.pdf"
}

test "a link inside a control's contents is followed, and doesn't repeat them" {
  icon = Node { role: :image, labelled_by: ["a"] }
  save = caption("a", "Save")
  expect name_in([save, Node { role: :button, id: "it", children: [icon] }]) == "Save"
  expect name_in([Node { role: :button, id: "it", children: [icon, save] }]) == "Save"
}

test "labels that refer to each other are each followed once" {
  first = Node { ..button("it", "One"), labelled_by: ["b"] }
  second = Node { ..button("b", "Two"), labelled_by: ["it"] }
  expect screen_of([first, second]).find_all(by_role(:button)).map(found => found.name)
    == ["Two", "One"]
  expect name_in([
    Node { ..button("it", "One"), label_for: "b" },
    Node { ..button("b", "Two"), label_for: "it" },
  ]) == "Two"
  expect name_in([field(["it"])]) == ""
}

test "a control can be labelled by a node that it's inside" {
  card = Node {
    id: "card",
    text: "Otters",
    children: [Node { ..button("it", "Read"), labelled_by: ["card"] }],
  }

  expect name_in([card]) == "Otters Read"
}

test "a link to a control says that control's label" {
  other = Node { role: :radio, id: "other" }
  nodes: List<Node> = [other, label_for("other", "Other"), field(["other"])]
  expect name_in(nodes) == "Other"
  expect screen_of(nodes).audit() == []
}

test "a field that lists itself keeps its label" {
  expect name_in([label_for("it", "Timeout"), field(["it", "unit"]), caption("unit", "seconds")])
    == "Timeout seconds"
}

// Each way to call a control "Sound", apart from a `labelled_by` or a hint.
fn each_way_to_label(control: Node) -> List<Node> {
  id = control.id else panic("a label needs an id to refer to")
  each(
    [Node { ..control, label: "Sound" }],
    [control, label_for(id, "Sound")],
    [Node { ..label_for(id, "Sound"), states: [:hidden] }, control],
    [Node { ..label_for(id, "Sound"), children: [control] }],
    [Node { ..control, children: [label_for(id, "Sound")] }],
    [Node { role: :label, children: [control, text("Sound")] }],
  )
}

test "a link to a control says what it's called, however it's labelled" {
  role = each(form_roles.filter(role => not field_roles.has(role)))
  nodes = each_way_to_label(Node { role, id: "target", text: "✓" }) + [field(["target"])]
  expect name_in(nodes) == "Sound"
  expect screen_of(nodes).audit() == []
}

test "a control that lists itself adds to what it's called, however it's labelled" {
  control = Node { role: each(form_roles), id: "it", value: "5", labelled_by: ["it", "more"] }
  expect name_in(each_way_to_label(control) + [caption("more", "level")]) == "Sound level"
}

test "a label that's listed beside its control isn't said twice" {
  menu = Node { ..button("it", "Apple"), labelled_by: ["a", "it"] }
  fruit = caption("a", "Fruit")
  expect name_in(
    each(
      [Node { ..fruit, label_for: "it" }, menu],
      [Node { id: "a", children: [label_for("it", "Fruit")] }, menu],
      [Node { role: :label, children: [fruit, menu] }],
    )
  ) == "Fruit Apple"
}

test "a link inside a control is followed to text in the control's menu" {
  icon = Node { role: :image, labelled_by: ["a"] }
  menu = Node { role: :menu, children: [caption("a", "Export")] }
  nodes: List<Node> = [Node { role: :button, id: "it", children: [icon, menu] }]
  expect name_in(nodes) == "Export"
  expect screen_of(nodes).audit() == []
}

test "text that a link leads to is said exactly once, whatever it's wrapped in" {
  role = each(Role.all)
  holder = each(
    Node { role },
    Node { role, label: "Other" },
    Node { role, labelled_by: ["outside"] },
    Node { role, labelled_by: ["a"] },
    Node { role, states: [:hidden] },
  )

  wrapped = Node { ..holder, children: [Node { children: [caption("a", "Export")] }] }
  target = each(
    wrapped,
    Node { children: [wrapped] },
    Node { role, id: "a", text: "Export", value: "Export" },
  )
  icon = Node { role: :image, labelled_by: ["a"] }
  control = Node { role: :button, id: "it", children: [icon, target] }
  expect name_in([control, caption("outside", "Other")]).count("Export") == 1
}

fn checkbox(id: Str, take labelled_by: List<Text> = []) -> Node {
  Node { role: :checkbox, id, labelled_by }
}

fn names_of(role: Role, take children: List<Node>) -> List<Text> {
  screen_of(children).find_all(by_role(role)).map(found => found.name)
}

test "a link is followed to a control in the same contents, whose label isn't said there" {
  delete = Node { ..button("del", "Delete"), labelled_by: ["del", "c"] }
  nodes: List<Node> = [label_for("c", "Report"), row([cell_of([checkbox("c")]), cell_of([delete])])]
  expect names_of(each(:row, :button), nodes) == ["Delete Report"]
}

test "an option whose picture is labelled by its checkbox has a name" {
  icon = Node { role: :image, labelled_by: ["c"] }
  option = Node { role: :option, id: "it", children: [icon, checkbox("c")] }
  nodes: List<Node> = [label_for("c", "Wi-Fi"), option]
  expect name_in(nodes) == "Wi-Fi"
  expect screen_of(nodes).audit() == []
}

test "a link from inside a label back to its control doesn't repeat the label" {
  help = Node { ..button("h", "Help"), labelled_by: ["h", "c"] }
  nodes: List<Node> = [Node { ..label_for("c", "Sound"), children: [help] }, checkbox("c")]
  expect names_of(:checkbox, nodes) == ["Sound Help"]
  expect names_of(:button, nodes) == ["Help Sound"]
}

test "a link out of a node's contents and back in doesn't repeat them" {
  cells: List<Node> = [cell_of([checkbox("c", ["row"]), text("Report")]), cell_of([text("Ann")])]
  nodes: List<Node> = [Node { ..row(cells), id: "row" }]
  expect names_of(each(:row, :checkbox), nodes) == ["Report Ann"]
  expect names_of(:cell, nodes) == ["Report Ann", "Ann"]
}

test "a node's words are said where they first come, and so are another's that are the same" {
  (pick, report) = (cell_of([checkbox("c", ["title"])]), cell_of([text("Report")]))
  expect names_of(:row, [row([pick, cell_of([text("1001")]), cell("title", "Report")])])
    == ["Report 1001"]
  expect names_of(:row, [row([report, report])]) == ["Report Report"]
}

test "a labelled_by or labels that cover a node twice say it once" {
  newest = Node { ..button("it", "Newest"), labelled_by: ["l", "it"] }
  expect name_in([Node { id: "l", text: "Sort", children: [newest] }]) == "Sort Newest"
  expect name_in([caption("a", "Email"), field(["a", "a"])]) == "Email"
  expect name_in([
    Node { ..label_for("it", "Work"), children: [label_for("it", "email")] },
    field([]),
  ]) == "Work email"
}

test "a link to words that were already said still speaks in place of its holder" {
  icon = Node { role: :image, label: "Disk", hint: "Hint", labelled_by: ["a"] }
  holder = each(icon, Node { hint: "Outer", children: [icon] })
  expect name_in([Node { role: :button, id: "it", children: [caption("a", "Save"), holder] }])
    == "Save"
}
