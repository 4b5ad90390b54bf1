import controls { Ambiguous, Container, Element, Node, NotFound, by_id, by_role, by_text }
import ./helpers { ambiguous, button, complaint, dialog, ids, row_with_control, screen_of }

test "find returns the only node that fits, however it's nested" {
  screen = screen_of([Node { role: :link }, Node { children: [button("save", "Save")] }])
  found = screen.find(by_role(:button))
  expect found.id == "save" and found.role == :button and found.position == 3
  expect screen.find(by_id("save")) == found
}

test "find fails if nothing fits, or if several nodes do" {
  screen = screen_of([button("a", "Save"), button("b", "Save")])
  expect screen.find(by_role(:link)) fails NotFound { .. }
  expect screen.find(by_role(:button)) fails Ambiguous { .. }
  expect complaint(screen, by_role(:link)) == "nothing matches: role link"
}

test "find_all lists what fits in reading order, and may list nothing" {
  screen = screen_of([Node { children: [button("a", "Yes")] }, button("b", "No")])
  expect ids(screen, by_role(:button)) == ["a", "b"]
  expect ids(screen, by_role(:link)) == []
}

test "an element has each field from the right place" {
  box = Node {
    role: :text_box,
    id: "id",
    text: "text",
    label: "label",
    hint: "hint",
    value: " value  as typed",
    states: [:busy, :required, :busy],
  }

  expect screen_of([dialog("Form", [box])]).find(by_role(:text_box)) == Element {
    position: 2,
    id: "id",
    role: :text_box,
    name: "label",
    text: "text",
    value: " value  as typed",
    states: [:required, :busy],
    container: Container { role: :dialog, name: "Form" },
  }
}

test "an ambiguous query's failure has every match, however many there are" {
  screen = screen_of(List.filled_by(300, n => button("b{n}", "")))
  expect ambiguous(screen, by_role(:button)).matches.map(found => found.position)
    == List<Size>.filled_by(300, n => n + 1)
}

test "a message lists the first ten matches, and counts the rest" {
  screen = screen_of(List.filled_by(12, n => button("b{n}", "")))
  message = complaint(screen, by_role(:button))
  expect message.starts_with("12 nodes match: role button\n  button #b0\n")
  expect message.ends_with("\n  button #b9\n  and 2 more")
}

test "a message counts nothing if it lists every match" {
  screen = screen_of(List.filled_by(10, n => button("b{n}", "")))
  expect complaint(screen, by_role(:button)).ends_with("\n  button #b9")
}

test "a message repeats every part of the query" {
  query = by_id("a")
    .showing("Ann", :part)
    .that_is(:busy)
    .inside(by_text("Hi"))
    .including(:hidden)
    .including(:behind_modal)
  expect "{query}"
    == `id "a", showing text with "Ann" in it, busy, inside (text "Hi"), including hidden, including behind_modal`
}

test "a message says where each match is" {
  ann = row_with_control("Ann", button("b", "Save"))
  screen = screen_of([dialog("Settings", [Node { children: [button("a", "Save")] }]), ann])
  expect complaint(screen, by_role(:button)) == """
    2 nodes match: role button
      button "Save" #a in dialog "Settings"
      button "Save" #b in row "Ann Save"
    """
}
