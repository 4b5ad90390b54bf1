// Finding a control by the heading that it's under.

import controls { Node, Query, Role, Screen, State, by_id, by_role }
import ./helpers { button, complaint, dialog, heading, hidden, ids, screen_of }
import ./roles { plain_roles }

fn buttons() -> Query { by_role(:button) }

fn go(id: Str) -> Node { button(id, "Go") }

fn plans() -> Screen {
  screen_of([
    heading("Plans", 1),
    Node { children: [heading("Basic"), button("basic", "Buy")] },
    Node { children: [Node { role: :link, children: [heading("Pro")] }, button("pro", "Buy")] },
  ])
}

test "each card's button is under its own heading, and under the page's" {
  expect ids(plans(), buttons().under("pro")) == ["pro"]
  expect ids(plans(), buttons().under("Plans")) == ["basic", "pro"]
  expect plans().find_all(by_role(:heading).under("Plans")).map(found => found.name)
    == ["Basic", "Pro"]
  expect ids(plans(), buttons().under("Bas", :part)) == ["basic"]
  expect ids(plans(), buttons().under("Bas")) == []
  expect plans().audit() is [:sound_alike([a, b])] and a.id == "basic" and b.id == "pro"
}

test "a near miss says which heading it isn't under" {
  expect complaint(plans(), buttons().under("Team")) == """
    nothing matches: role button, under heading "Team"
      button "Buy" #basic under "Basic": it isn't under heading "Team"
      button "Buy" #pro under "Pro": it isn't under heading "Team"
    """
  expect "{buttons().under("Bas", :part)}" == `role button, under heading with "Bas" in it`
}

fn billing() -> Screen {
  screen_of([
    Node { role: :heading, text: "Billing" },
    go("a"),
    Node { role: :complementary, children: [heading("Help"), go("b")] },
    go("c"),
    heading("Cards", 3),
    go("d"),
    heading("Profile"),
    go("e"),
  ])
}

test "a section includes its subsections, and goes on after a sidebar" {
  expect ids(billing(), buttons().under("Billing")) == ["a", "c", "d"]
  expect ids(billing(), buttons().under("Help")) == ["b"]
  expect ids(billing(), buttons().under("Cards")) == ["d"]
  expect ids(billing(), buttons().under("Profile")) == ["e"]
}

test "a hidden heading starts and ends nothing, and one in a hidden node stays there" {
  screen = screen_of([
    heading("Billing"),
    hidden(heading("Old")),
    go("a"),
    hidden(Node { children: [heading("Draft"), go("b")] }),
    go("c"),
    hidden(go("d")),
  ])

  all = buttons().including(:hidden)
  expect ids(screen, buttons().under("Billing")) == ["a", "c"]
  expect ids(screen, all.under("Billing")) == ["a", "c", "d"]
  expect ids(screen, buttons().under("Draft")) == []
  expect ids(screen, all.under("Draft")) == ["b"]
  expect ids(screen, each(buttons(), all).under("Old")) == []
}

fn confirming() -> Screen {
  title = Node { ..heading("Confirm"), id: "title" }
  screen_of([
    heading("Files"),
    button("a", "Delete"),
    Node {
      role: :dialog,
      states: [:modal],
      labelled_by: ["title"],
      children: [title, button("ok", "OK")],
    },
  ])
}

test "a modal dialog's buttons are under its own heading, and the page's are out of reach" {
  expect ids(confirming(), buttons().under("Confirm")) == ["ok"]
  expect ids(confirming(), buttons().under("Files")) == []
  expect ids(confirming(), buttons().under("Files").including(:behind_modal)) == ["a"]
}

test "a dialog and its contents are under no heading outside it, and the section goes on after it" {
  popup = each(Node { role: :dialog }, Node { role: :alert_dialog }, Node { states: [:modal] })
  screen =
    screen_of([heading("Files", 1), Node { ..popup, id: "popup", children: [go("a")] }, go("b")])
  expect ids(screen, by_id("popup").under("Files")) == []
  expect ids(screen, buttons().under("Files").including(:behind_modal)) == ["b"]
}

test "only links, buttons and unnamed plain nodes and groups let a heading's section out" {
  (role, label) = (each(Role.all), each("", "Card"))
  states: List<State> = each([], [:hidden], [:modal], [:disabled])
  card = Node { role, label, states, text: "Offer", children: [heading("New")] }
  screen = screen_of([heading("Old"), card, go("a")])
  is_wrapper = label == "" and (plain_roles.has(role) or role == :group)
  lets_out = (is_wrapper or role is :link | :button) and states is [] | [:disabled]
  expect ids(screen, by_id("a").under("New").including(:behind_modal)).size
    == if lets_out { 1 } else { 0 }
}

test "a heading and its contents are in neither its own section nor the one that it ends" {
  screen = screen_of([
    heading("Page", 1),
    heading("First"),
    Node { role: :heading, label: "Second", children: [go("a")] },
    go("b"),
  ])

  expect ids(screen, buttons().under("Page")) == ["a", "b"]
  expect ids(screen, buttons().under("First")) == []
  expect ids(screen, buttons().under("Second")) == ["b"]
}

test "any number is a level, and a level means nothing on other nodes" {
  screen = screen_of([
    heading("Top", Int.min_value()),
    heading("Bottom", Int.max_value()),
    Node { ..go("a"), level: Int.min_value() },
    heading("", 0),
    go("b"),
  ])

  expect ids(screen, buttons().under("Top")) == ["a", "b"]
  expect ids(screen, buttons().under("Bottom")) == ["a"]
  expect ids(screen, buttons().under("")) == ["b"]
}

test "every heading with the name counts, also for a container" {
  list = Node { role: :list, children: [heading("Inner"), go("b")] }
  screen = screen_of([heading("A"), go("a"), heading("B"), list, heading("A"), go("c")])
  expect ids(screen, buttons().under("A")) == ["a", "c"]
  expect ids(screen, buttons().under("B")) == []
  expect ids(screen, buttons().inside(by_role(:list).under("B"))) == ["b"]
}

test "matches that are alike are told apart by their headings" {
  expect complaint(plans(), buttons()) == """
    2 nodes match: role button
      button "Buy" #basic under "Basic"
      button "Buy" #pro under "Pro"
    """
}

test "an element's heading is the last named one that it's under" {
  expect billing().find_all(buttons()).map(found => found.heading)
    == ["Billing", "Help", "Billing", "Cards", "Profile"]
  screen = screen_of([go("a"), heading("Cards"), heading("", 3), go("b"), heading(""), go("c")])
  expect screen.find_all(buttons()).map(found => found.heading) == [none, "Cards", none]
}

test "a message leaves the heading out if it would repeat the container's name" {
  found = confirming().find(buttons().under("Confirm"))
  expect found.heading == "Confirm"
  expect "{found}" == `button "OK" #ok in dialog "Confirm"`
  screen = screen_of([dialog("Confirm", [heading("CONFIRM"), go("a")])])
  expect "{screen.find(buttons())}" == `button "Go" #a in dialog "Confirm" under "CONFIRM"`
}
