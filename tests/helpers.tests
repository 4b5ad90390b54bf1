// Builders for screens, and ways to read answers, that several test files share.

import controls { Ambiguous, Node, NotFound, Query, Screen, by_id }

pub fn screen_of(take children: List<Node>) -> Screen { Screen(Node { children }) }

pub fn button(id: Str, text: Str) -> Node { Node { role: :button, id, text } }

pub fn dialog(label: Str, take children: List<Node>) -> Node {
  Node { role: :dialog, label, children }
}

pub fn modal(label: Str, take children: List<Node>) -> Node {
  Node { ..dialog(label, children), states: [:modal] }
}

pub fn heading(text: Str, level: Int = 2) -> Node { Node { role: :heading, text, level } }

pub fn text(text: Str) -> Node { Node { role: :text, text } }

// Marks the node itself, and leaves its other states.
pub fn hidden(take node: Node) -> Node { Node { ..node, states: node.states + [:hidden] } }

pub fn in_wrapper(take node: Node) -> Node { Node { children: [node] } }

// Tables.

pub fn table_of(take rows: List<Node>) -> Node { Node { role: :table, children: rows } }

pub fn row(take cells: List<Node>) -> Node { Node { role: :row, children: cells } }

pub fn header(text: Str, column_span: Int = 1) -> Node {
  Node { role: :column_header, text, column_span }
}

pub fn cell(id: Text? = none, text: Str = "", column_span: Int = 1) -> Node {
  Node { role: :cell, id, text, column_span }
}

pub fn cell_of(take children: List<Node>) -> Node { Node { role: :cell, children } }

// One cell shows the text, and the next holds the control.
pub fn row_with_control(text: Str, take control: Node) -> Node {
  row([cell(text: text), cell_of([control])])
}

// Answers.

// The spoken name of the node whose id is "it".
pub fn name_in(take children: List<Node>) -> Text {
  screen_of(children).find(by_id("it").including(:hidden)).name
}

// The ids of the nodes that fit, with "?" for one that has no id.
pub fn ids(screen: Screen, query: Query) -> List<Text> {
  screen.find_all(query).map(element => element.id else "?")
}

// What a query for one node says when it fails.
pub fn complaint(screen: Screen, query: Query) -> Text {
  element = screen.find(query) catch failure { return "{failure}" }
  "found {element}"
}

// The lines of that message that follow the query, without their indent.
pub fn miss_lines(screen: Screen, query: Query) -> List<Text> {
  complaint(screen, query).lines()[1..].map(line => {
    Text(line.strip_prefix("  ") else panic("a miss should be indented: {line}"))
  })
}

// The failure of a query that should fit nothing.
pub fn not_found(screen: Screen, query: Query, max_near_misses: Size) -> NotFound {
  element = screen.find(query, max_near_misses) catch NotFound(failure) { return failure }
  panic("nothing should fit {query}, but found {element}")
}

// The failure of a query that should fit several nodes.
pub fn ambiguous(screen: Screen, query: Query) -> Ambiguous {
  element = screen.find(query) catch Ambiguous(failure) { return failure }
  panic("several nodes should fit {query}, but found {element}")
}
