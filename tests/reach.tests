import controls { Node, Query, State, by_role }
import ./helpers {
  button, complaint, hidden, ids, in_wrapper, miss_lines, modal, not_found, screen_of,
}

test "what's inside a hidden node is left out unless the query asks for it" {
  screen = screen_of([hidden(in_wrapper(in_wrapper(button("a", "Save")))), button("b", "Save")])
  expect screen.find(by_role(:button)).id == "b"
  expect ids(screen, by_role(:button).including(:hidden)) == ["a", "b"]
  expect ids(screen, by_role(:button).including(:behind_modal)) == ["b"]
}

test "what's behind an open modal dialog is left out unless the query asks for it" {
  screen = screen_of([button("a", "Save"), modal("", [button("b", "Save")]), button("c", "Save")])
  expect screen.find(by_role(:button)).id == "b"
  expect screen.find(by_role(:dialog)) succeeds
  expect ids(screen, by_role(:button).including(:behind_modal)) == ["a", "b", "c"]
  expect ids(screen, by_role(:button).including(:hidden)) == ["b"]
}

test "a modal dialog that's hidden, or a dialog that isn't modal, blocks nothing" {
  screen =
    screen_of([button("a", "Save"), hidden(in_wrapper(modal("", []))), Node { role: :dialog }])
  expect ids(screen, by_role(:button)) == ["a"]
}

test "the last open modal dialog is in front, whether it follows the others or is inside one" {
  confirm = modal("", [button("yes", "Yes")])
  closed = hidden(in_wrapper(modal("", [button("no", "No")])))
  screen = screen_of(
    each(
      [modal("", [button("save", "Save")]), confirm, closed],
      [modal("", [confirm, button("save", "Save")]), closed],
    )
  )

  expect ids(screen, by_role(:button)) == ["yes"]
}

test "a node that's both hidden and behind a dialog needs the query to ask for both" {
  screen = screen_of([hidden(in_wrapper(button("a", "Save"))), modal("", [])])
  expect ids(screen, by_role(:button).including(each(:hidden, :behind_modal))) == []
  expect ids(screen, by_role(:button).including(:hidden).including(:behind_modal)) == ["a"]
}

fn two_dialogs() -> List<Node> {
  group = Node { role: :group, children: [button("s", "Save")] }
  [
    Node { role: :dialog, states: [:hidden], children: [group] },
    Node { role: :dialog, children: [hidden(button("h", "Help"))] },
  ]
}

fn closed() -> Query { by_role(:dialog).that_is(:hidden) }

test "asking for a hidden container asks for what's in it, and including doesn't" {
  screen = screen_of(two_dialogs())
  expect ids(screen, by_role(:button).inside(closed())) == ["s"]
  expect ids(screen, by_role(:button).inside(by_role(:group).inside(closed()))) == ["s"]
  expect ids(screen, by_role(:button).inside(by_role(:dialog).including(:hidden))) == []
}

test "asking for a hidden container doesn't ask for what's behind a modal dialog" {
  screen = screen_of(two_dialogs() + [modal("", [])])
  query = by_role(:button).inside(closed())
  expect ids(screen, query) == []
  expect miss_lines(screen, query)[0] == `button "Save" #s: it's behind the modal dialog`
  expect ids(screen, query.including(:behind_modal)) == ["s"]
}

test "a hidden container is asked for at any depth of inside, and only by that_is(:hidden)" {
  (depth, state) = (each(0..4), each(State.all))
  (outermost, is_asked) = each(
    (by_role(:dialog).that_is(state), state == :hidden),
    (by_role(:dialog).that_is(state).that_is_not(:modal).named(""), state == :hidden),
    (by_role(:dialog).that_is_not(state), false),
    (by_role(:dialog).including(:hidden), false),
  )

  var container = outermost, contents = hidden(in_wrapper(button("a", "Save")))
  for _ in 0..depth {
    container = by_role(:group).inside(container)
    contents = Node { role: :group, children: [contents] }
  }

  screen = screen_of([
    Node { role: :dialog, states: [state], children: [contents] },
    Node { role: :dialog, children: [contents] },
  ])

  expect ids(screen, by_role(:button).inside(container)) == if is_asked { ["a"] } else { [] }
}

test "the container that a reason names can be looked for" {
  screen = screen_of(two_dialogs())
  query = by_role(:button).named("Help").inside(closed())
  expect complaint(screen, query).contains("it isn't inside (role dialog, hidden)")
  expect not_found(screen, query, max_near_misses: 1).near_misses[0].reasons
      is [:not_inside(container)]
    and screen.find_all(container) == [screen.find(closed())]
}
