// The popups and queries that several of these test files use.

import controls { Node, Query, by_role }
import ../helpers { modal }

pub fn options() -> Query { by_role(:option) }

pub fn items() -> Query { by_role(:menu_item) }

pub fn item(id: Str, text: Str = "") -> Node { Node { role: :menu_item, id, text } }

pub fn menu(opened_by: Str, take children: List<Node>) -> Node {
  Node { role: :menu, opened_by, children }
}

pub fn address() -> Node {
  modal("Address", [Node { role: :combo_box, id: "country", label: "Country" }])
}

pub fn countries(opened_by: Str) -> Node {
  Node {
    role: :list_box,
    label: "Countries",
    opened_by,
    children: [
      Node { role: :option, id: "fr", text: "France" },
      Node { role: :option, id: "es", text: "Spain" },
    ],
  }
}
