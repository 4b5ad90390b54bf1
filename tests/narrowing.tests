import controls { Node, State, by_id, by_label, by_role }
import ./helpers { button, dialog, ids, screen_of }

test "finds the enabled Save button inside a given dialog" {
  screen = screen_of([
    button("toolbar", "Save"),
    dialog("Profile", [button("profile", "Save")]),
    dialog("Settings", [
      Node { ..button("old", "Save"), states: [:disabled] },
      Node { children: [button("settings", "Save")] },
    ]),
  ])

  query = by_role(:button).named("Save").enabled().inside(by_role(:dialog).named("Settings"))
  expect screen.find(query).id == "settings"
  expect "{query}"
    == `role button, name "Save", not disabled, inside (role dialog, name "Settings")`
}

test "being disabled covers what's inside a node, and other states don't" {
  screen = screen_of([Node { states: [:disabled, :expanded], children: [button("a", "Go")] }])
  expect ids(screen, by_role(:button).enabled()) == []
  expect ids(screen, by_role(:button).that_is(:disabled).that_is_not(:expanded)) == ["a"]
  expect screen.find(by_id("a")).states == [:disabled]
}

test "each state is a node's own, and only hidden and disabled pass to what's inside it" {
  state = each(State.all)
  screen =
    screen_of([Node { ..button("outer", ""), states: [state], children: [button("inner", "")] }])
  buttons = by_role(:button).including(:hidden)
  is_passed_on = state is :hidden | :disabled
  expect screen.find_all(buttons).map(found => found.states)
    == [[state], if is_passed_on { [state] } else { [] }]
  expect ids(screen, buttons.that_is(state))
    == if is_passed_on { ["outer", "inner"] } else { ["outer"] }
  expect ids(screen, buttons.that_is_not(state)) == if is_passed_on { [] } else { ["inner"] }
}

test "asking for hidden nodes includes them" {
  screen = screen_of([Node { states: [:hidden], children: [button("a", "Go")] }, button("b", "Go")])
  expect ids(screen, by_role(:button).that_is(:hidden)) == ["a"]
}

test "a node isn't inside itself" {
  screen =
    screen_of([Node { ..dialog("Outer", [Node { role: :dialog, id: "inner" }]), id: "outer" }])
  expect ids(screen, by_role(:dialog).inside(by_role(:dialog))) == ["inner"]
}

test "a container can have a container of its own" {
  screen = screen_of([
    dialog("A", [dialog("B", [button("in ab", "Go")])]),
    dialog("B", [dialog("A", [button("in ba", "Go")])]),
  ])

  expect ids(screen, by_role(:button).inside(by_label("B").inside(by_label("A")))) == ["in ab"]
  expect ids(screen, by_role(:button).inside(by_label("B")).inside(by_label("A")))
    == ["in ab", "in ba"]
}

test "the window that holds a modal dialog can be the container, but a container widens nothing" {
  confirm = Node { role: :dialog, states: [:modal], children: [button("a", "Go")] }
  screen = screen_of([Node { role: :window, children: [button("b", "Go"), confirm] }])
  expect ids(screen, by_role(:button).inside(by_role(:window))) == ["a"]
  expect ids(screen, by_role(:button).inside(by_role(:window).including(:behind_modal))) == ["a"]
}
