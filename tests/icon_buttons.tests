// A listener hears a control and the picture inside it as one thing.

import controls { Node, by_id, by_label, by_role }
import ./helpers { button, ids, screen_of, text }

fn picture(id: Str, label: Str) -> Node { Node { role: :image, id, label } }

fn icon_button(take children: List<Node>) -> Node { Node { role: :button, id: "save", children } }

test "an icon button is found by its picture's label" {
  icon = each(picture("p", "Save"), Node { id: "p", label: "Save" })
  wrapped = Node { role: :group, children: [Node { children: [icon] }] }
  screen = screen_of([icon_button([each(icon, wrapped)])])
  expect screen.find(by_label("Save")).id == "save"
  expect screen.find(by_role(icon.role).named("Save")).id == "p"
  expect screen.find(by_id("p")).name == "Save"
}

test "a picture is left out only if its control's name fits the same words" {
  screen = screen_of([icon_button([picture("p", "Disk"), text("Save")])])
  expect ids(screen, by_label("Disk")) == ["p"]
  expect ids(screen, by_label("Disk", :part)) == ["save"]
}

test "a picture beside a control, or in a heading, is still found by its label" {
  heading = Node { role: :heading, children: [picture("logo", "Acme")] }
  screen = screen_of([button("save", "Save"), picture("p", "Save"), heading])
  expect ids(screen, by_label("Save")) == ["save", "p"]
  expect ids(screen, by_label("Acme")) == ["logo"]
}
