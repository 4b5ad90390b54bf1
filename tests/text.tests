import controls { Node, by_id, by_role, by_text }
import ./helpers { button, ids, row_with_control, screen_of, text }

test "text is found where it is, and not in the nodes around it" {
  screen = screen_of([Node { children: [Node { id: "a", text: "Saved  at noon" }] }])
  expect ids(screen, by_text("saved at noon")) == ["a"]
  expect ids(screen, by_text("noon", :part)) == ["a"]
  expect ids(screen, by_text("noon")) == []
}

test "text inside a control finds the control, once" {
  save = Node {
    role: :button,
    id: "a",
    children: [Node { children: [text("Save"), text("Ctrl+S")] }],
  }

  expect ids(screen_of([save]), each(by_text("Save"), by_text("Save Ctrl+S"), by_text("s", :part)))
    == ["a"]
}

test "text that's split over several nodes is found in the smallest that has all of it" {
  total = Node { id: "a", text: "Total:", children: [Node { children: [text("5")] }] }
  screen = screen_of([total, text("items")])
  expect ids(screen, each(by_text("Total: 5"), by_text("Total:"))) == ["a"]
  expect screen.find(by_id("a")).text == "Total: 5"
}

test "part of a text may span nodes, and is found in the smallest that has all of it" {
  left = Node { id: "left", children: [text("né à"), Node { text: "x", states: [:hidden] }] }
  pair = Node { id: "pair", children: [left, Node { id: "right", text: "né là" }] }
  screen = screen_of([text("à"), Node { id: "outer", children: [pair, text("fin")] }])
  expect ids(screen, by_text("é à n", :part)) == ["pair"]
  expect ids(screen, by_text("là f", :part)) == ["outer"]
  expect ids(screen, by_text("à né", :part)) == ["pair"]
  expect ids(screen, by_text("à x", :part).including(:hidden)) == []
}

test "a node and its child both count if each has the text" {
  screen =
    screen_of([Node { id: "a", text: "Error 1", children: [Node { id: "b", text: "Error 2" }] }])
  expect ids(screen, by_text("Error", :part)) == ["a", "b"]
}

test "labels, hints and values aren't visible text, and no text is blank" {
  screen = screen_of([Node { role: :text_box, label: "x", hint: "x", value: "x" }])
  expect ids(screen, by_text(each("x", ""), each(:whole, :part))) == []
}

test "a node doesn't show the text that's hidden inside it" {
  draft = Node { id: "b", text: "draft", states: [:hidden] }
  screen = screen_of([Node { ..button("a", "Save"), children: [draft] }])
  expect screen.find(by_id("a")).text == "Save"
  expect ids(screen, by_text("draft", :part)) == []
  expect ids(screen, by_role(:button).showing("draft").including(:hidden)) == []
  expect ids(screen, by_text("draft").including(:hidden)) == ["b"]
}

test "a modal node keeps its text, even inside a control" {
  screen = screen_of([
    Node { ..button("a", "More"), children: [Node { id: "b", text: "Sure?", states: [:modal] }] },
  ])
  expect ids(screen, by_text("Sure?")) == ["b"]
}

test "a row is picked out by what it shows" {
  screen = screen_of([
    row_with_control("Joanna", button("joanna", "Delete")),
    row_with_control("Ann", button("ann", "Delete")),
  ])
  expect ids(screen, by_role(:button).inside(by_role(:row).showing("Ann"))) == ["ann"]
  expect ids(screen, by_role(:button).inside(by_role(:row).showing("Ann", :part)))
    == ["joanna", "ann"]
}

test "text finds its control through a paragraph or a group, and finds a field too" {
  paragraph = Node { role: :paragraph, text: "Go" }
  control = each(
    Node { role: :link, id: "a", children: [paragraph] },
    Node { role: :button, id: "a", children: [Node { role: :group, children: [text("Go")] }] },
    Node { role: :combo_box, id: "a", children: [text("Go")] },
  )

  expect ids(screen_of([control]), by_text("Go")) == ["a"]
}
