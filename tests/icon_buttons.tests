// A listener hears a control and the picture inside it as one thing.

import controls { Node, Role, Screen, State, by_id, by_label, by_role, by_text }
import ./helpers { button, complaint, ids, miss_lines, screen_of, text }
import ./roles { is_operated, plain_roles }

fn picture(id: Str, label: Str) -> Node { Node { role: :image, id, label } }

fn icon_button(take children: List<Node>) -> Node { Node { role: :button, id: "save", children } }

test "an icon button is found by its picture's label" {
  icon = each(picture("p", "Save"), Node { id: "p", label: "Save" })
  wrapped = Node { role: :group, children: [Node { children: [icon] }] }
  screen = screen_of([icon_button([each(icon, wrapped)])])
  expect screen.find(by_label("Save")).id == "save"
  expect screen.find(by_role(icon.role).named("Save")).id == "p"
  expect screen.find(by_id("p")).name == "Save"
}

test "a picture is left out only if its control's name fits the same words" {
  screen = screen_of([icon_button([picture("p", "Disk"), text("Save")])])
  expect ids(screen, by_label("Disk")) == ["p"]
  expect ids(screen, by_label("Disk", :part)) == ["save"]
}

test "a picture beside a control, or in a heading, is still found by its label" {
  heading = Node { role: :heading, children: [picture("logo", "Acme")] }
  screen = screen_of([button("save", "Save"), picture("p", "Save"), heading])
  expect ids(screen, by_label("Save")) == ["save", "p"]
  expect ids(screen, by_label("Acme")) == ["logo"]
}

test "a picture that's left out says which control it's part of" {
  screen = screen_of([icon_button([picture("p", "Save")])])
  expect complaint(screen, by_label("Save").that_is(:pressed)) == """
    nothing matches: label "Save", pressed
      button "Save" #save: it isn't pressed
      image "Save" #p: it's part of the button "Save" #save; it isn't pressed
    """
  expect miss_lines(screen, by_label("Sale")).last() == `image "Save" #p: its name is "Save"`
}

test "a field that has no name doesn't stand for its picture, even if any words will do" {
  screen = screen_of([Node { role: :search_box, children: [picture("p", "Search")] }])
  expect ids(screen, by_label(each("Search", ""), :part)) == ["p"]
}

test "only a picture or a plain node is part of another node, and only of a control or a field" {
  (outer, inner) = (each(Role.all), each(Role.all))
  part = Node { role: inner, id: "inner", label: "Save" }
  screen = screen_of([Node { role: outer, id: "outer", label: "Save", children: [part] }])
  is_part = is_operated(outer) and (inner == :image or plain_roles.has(inner))
  expect ids(screen, by_label("Save")) == if is_part { ["outer"] } else { ["outer", "inner"] }
}

fn save_button_around(between: Node, part: Node) -> Screen {
  screen_of([Node { ..icon_button([Node { ..between, children: [part] }]), label: "Save" }])
}

test "a picture is in a control just where text would be credited to that control" {
  choices: List<List<State>> = [[], [:hidden], [:modal]]
  between = Node {
    role: each(Role.all.filter(role => not is_operated(role))),
    states: each(choices),
  }

  states = each(choices)
  with_text = save_button_around(between, Node { ..text("Save"), states })
  with_picture = save_button_around(between, Node { ..picture("p", "Save"), states })
  is_credited = ids(with_text, by_text("Save").including(:hidden)) == ["save"]
  expect ids(with_picture, by_label("Save").including(:hidden)).has("p") == not is_credited
}
