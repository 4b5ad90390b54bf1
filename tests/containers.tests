// A container's name may be a whole page, and every element inside it refers to it.

import controls { Element, Node, Problem, Role, by_id, by_role }
import ./helpers { button, complaint, dialog, screen_of }

test "a container's name is whole up to 60 characters, as it is in a message" {
  (letter, count) = (each("a", "é", "e\u{301}", "👩‍👩‍👧", "🇫🇷"), each(59, 60, 61, 62, 500))
  name = letter.repeat(count)
  screen = screen_of([dialog(name, [button("a", "Go")])])
  found = screen.find(by_id("a"))
  shown = if count <= 60 { name } else { letter.repeat(60) + "…" }
  expect found.container?.name == shown
  expect "{found}" == "button \"Go\" #a in dialog \"{shown}\""
  expect screen.find(by_role(:dialog).named(name)).name == name
}

test "which node is the container goes by whole names" {
  start = "a".repeat(60)
  group = Node { role: :group, label: "{start}1", children: [button("a", "{start}1")] }
  screen = screen_of([dialog("{start}2", [group])])
  expect complaint(screen, by_id("a")) == "found button \"{start}1\" #a in dialog \"{start}…\""
}

// Each way to put `count` links in a container whose name grows with them.
fn pages(role: Role, count: Size) -> List<Node> {
  words = "A line of text about an article. ".repeat(count)
  link = Node { role: :link, text: "Read more", labelled_by: ["gone"] }
  links = List.filled(count, Node { children: [link, Node { role: :text_box }] })
  holder = Node { role, id: "holder", children: links }
  [
    Node { ..holder, text: words },
    Node { ..holder, label: words },
    Node { ..holder, hint: words },
    Node { children: [Node { ..holder, labelled_by: ["a"] }, Node { id: "a", text: words }] },
    Node { children: [holder, Node { role: :label, label_for: "holder", text: words }] },
  ]
}

fn elements_of(problem: Problem) -> List<Element> {
  match problem {
    :unnamed(control) => [control]
    :broken_link(link) => [link.holder]
    :sound_alike(siblings) => siblings
  }
}

// How many bytes of words there are in the answers to a query and an audit.
fn size_of_answers(page: Node) -> Int {
  screen = screen_of([page])
  elements = screen.find_all(by_role(:link)) + screen.audit().flat_map(elements_of)
  elements.sum(found => found.name.size + found.text.size + (found.container?.name.size else 0))
}

test "each ten more links add no more to the answers than the ten before" {
  set_time_limit(120s)
  role = each(Role.all)
  sizes = [10, 20, 30].map(count => pages(role, Size(count)).map(size_of_answers))
  for i, middle in sizes[1] { expect sizes[2][i] - middle <= middle - sizes[0][i] }
}
