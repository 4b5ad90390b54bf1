// Long names and texts are cut at 60 characters. A container's name may be a whole page, and every
// element inside it refers to it.

import controls { Element, Node, Problem, Role, by_id, by_role }
import ./helpers { button, cell, complaint, dialog, header, heading, row, screen_of, table_of }

test "a container's name is whole up to 60 characters, as it is in a message" {
  (letter, count) = (each("a", "é", "e\u{301}", "👩‍👩‍👧", "🇫🇷"), each(59, 60, 61, 62, 500))
  name = letter.repeat(count)
  screen = screen_of([dialog(name, [button("a", "Go")])])
  found = screen.find(by_id("a"))
  shown = if count <= 60 { name } else { letter.repeat(60) + "…" }
  expect found.container?.name == shown
  expect "{found}" == "button \"Go\" #a in dialog \"{shown}\""
  expect screen.find(by_role(:dialog).named(name)).name == name
}

test "which node is the container goes by whole names" {
  start = "a".repeat(60)
  group = Node { role: :group, label: "{start}1", children: [button("a", "{start}1")] }
  screen = screen_of([dialog("{start}2", [group])])
  expect complaint(screen, by_id("a")) == "found button \"{start}1\" #a in dialog \"{start}…\""
}

test "a heading is cut as a container's name is, and queries go by all of it" {
  start = "é".repeat(60)
  screen = screen_of([
    heading(start),
    button("a", "Go"),
    dialog("{start}1", [heading("{start}2"), button("b", "Go")]),
  ])
  expect screen.find_all(by_role(:button)).map(found => found.heading) == [start, "{start}…"]
  expect complaint(screen, by_role(:button).under("{start}2"))
    == "found button \"Go\" #b in dialog \"{start}…\""
}

test "a column's name is cut as a container's is, and queries go by all of it" {
  start = "é".repeat(60)
  screen =
    screen_of([table_of([row([header(start), header("{start}1")]), row([cell("a"), cell("b")])])])
  expect screen.find_all(by_role(:cell)).map(found => found.column) == [start, "{start}…"]
  expect complaint(screen, by_role(:cell).in_column("{start}1"))
    == "found cell #b in column \"{start}…\""
}

test "a message gives only the start of a long text" {
  found = screen_of([Node { role: :article, text: "é".repeat(61) }]).find(by_role(:article))
  expect "{found}" == "article showing \"{"é".repeat(60)}…\""
  expect found.text.char_count() == 61
}

// Each way to put `count` links in a container whose name grows with them.
fn pages(role: Role, count: Size) -> List<Node> {
  words = "A line of text about an article. ".repeat(count)
  link = Node { role: :link, text: "Read more", labelled_by: ["gone"] }
  links = List.filled(count, Node { children: [link, Node { role: :text_box }] })
  holder = Node { role, id: "holder", children: links }
  [
    Node { ..holder, text: words },
    Node { ..holder, label: words },
    Node { ..holder, hint: words },
    Node { children: [Node { ..holder, labelled_by: ["a"] }, Node { id: "a", text: words }] },
    Node { children: [holder, Node { role: :label, label_for: "holder", text: words }] },
  ]
}

fn elements_of(problem: Problem) -> List<Element> {
  match problem {
    :unnamed(control) => [control]
    :broken_link(link) => [link.holder]
    :sound_alike(siblings) => siblings
  }
}

// How many bytes of words there are in the answers to a query and an audit.
fn size_of_answers(page: Node) -> Int {
  screen = screen_of([page])
  elements = screen.find_all(by_role(:link)) + screen.audit().flat_map(elements_of)
  elements.sum(found => found.name.size + found.text.size + (found.container?.name.size else 0))
}

test "each ten more links add no more to the answers than the ten before" {
  set_time_limit(120s)
  role = each(Role.all)
  sizes = [10, 20, 30].map(count => pages(role, Size(count)).map(size_of_answers))
  for i, middle in sizes[1] { expect sizes[2][i] - middle <= middle - sizes[0][i] }
}
