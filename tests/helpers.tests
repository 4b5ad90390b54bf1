import controls { Node, Query, Screen, by_id }

pub fn screen_of(take children: List<Node>) -> Screen { Screen(Node { children }) }

pub fn button(id: Str, text: Str) -> Node { Node { role: :button, id, text } }

pub fn dialog(label: Str, take children: List<Node>) -> Node {
  Node { role: :dialog, label, children }
}

pub fn heading(text: Str, level: Int = 2) -> Node { Node { role: :heading, text, level } }

pub fn hidden(take node: Node) -> Node { Node { ..node, states: [:hidden] } }

pub fn text(text: Str) -> Node { Node { role: :text, text } }

// The spoken name of the node whose id is "it".
pub fn name_in(take children: List<Node>) -> Text {
  screen_of(children).find(by_id("it").including(:hidden)).name
}

// The ids of the nodes that fit, with "?" for one that has no id.
pub fn ids(screen: Screen, query: Query) -> List<Text> {
  screen.find_all(query).map(element => element.id else "?")
}

// What a query for one node says when it fails.
pub fn complaint(screen: Screen, query: Query) -> Text {
  element = screen.find(query) catch failure { return "{failure}" }
  "found {element}"
}
