import controls { Node, by_role }
import ./helpers { button, ids, screen_of }

fn hidden(take child: Node) -> Node { Node { states: [:hidden], children: [child] } }

fn modal(take children: List<Node>) -> Node { Node { role: :dialog, states: [:modal], children } }

test "what's inside a hidden node is left out unless the query asks for it" {
  screen = screen_of([hidden(Node { children: [button("a", "Save")] }), button("b", "Save")])
  expect screen.find(by_role(:button)).id == "b"
  expect ids(screen, by_role(:button).including(:hidden)) == ["a", "b"]
  expect ids(screen, by_role(:button).including(:behind_modal)) == ["b"]
}

test "what's behind an open modal dialog is left out unless the query asks for it" {
  screen = screen_of([button("a", "Save"), modal([button("b", "Save")]), button("c", "Save")])
  expect screen.find(by_role(:button)).id == "b"
  expect screen.find(by_role(:dialog)) succeeds
  expect ids(screen, by_role(:button).including(:behind_modal)) == ["a", "b", "c"]
  expect ids(screen, by_role(:button).including(:hidden)) == ["b"]
}

test "a modal dialog that's hidden, or a dialog that isn't modal, blocks nothing" {
  screen = screen_of([button("a", "Save"), hidden(modal([])), Node { role: :dialog }])
  expect ids(screen, by_role(:button)) == ["a"]
}

test "the last open modal dialog is in front, whether it follows the others or is inside one" {
  confirm = modal([button("yes", "Yes")])
  closed = hidden(modal([button("no", "No")]))
  screen = screen_of(
    each(
      [modal([button("save", "Save")]), confirm, closed],
      [modal([confirm, button("save", "Save")]), closed],
    )
  )

  expect ids(screen, by_role(:button)) == ["yes"]
}

test "a node that's both hidden and behind a dialog needs the query to ask for both" {
  screen = screen_of([hidden(button("a", "Save")), modal([])])
  expect ids(screen, by_role(:button).including(each(:hidden, :behind_modal))) == []
  expect ids(screen, by_role(:button).including(:hidden).including(:behind_modal)) == ["a"]
}
