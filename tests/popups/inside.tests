// A popup counts as inside the node that opened it.

import controls { Node, Role, by_id, by_label, by_role }
import ../helpers { button, header, heading, ids, row, row_with_control, screen_of, table_of }
import ./builders { item, items, menu, options }

test "a menu is inside the row that opened it, but not in that row's section, column or text" {
  files = table_of([
    row([header("Name"), header("Actions")]),
    row_with_control("Report", button("m1", "More")),
    row_with_control("Notes", button("m2", "More")),
  ])

  screen =
    screen_of([heading("Files"), files, heading("Help"), menu("m2", [item("del", "Delete")])])

  expect ids(screen, items().inside(by_role(:row).in_row_with("Name", "Notes"))) == ["del"]
  expect ids(screen, items().inside(by_role(:row).in_row_with("Name", "Report"))) == []
  expect ids(screen, items().in_row_with("Name", "Notes")) == []
  expect ids(screen, items().under("Files")) == []
  expect ids(screen, by_role(:row).showing("Delete")) == []
  expect screen.find(by_id("del")).heading == "Help"
  expect screen.find(by_id("del")).column is none
}

test "the first node with the id is the opener, and its popup isn't disabled with it" {
  oslo = Node { role: :option, id: "oslo", text: "Oslo" }
  cities = Node { role: :list_box, label: "Cities", opened_by: "city", children: [oslo] }
  screen = screen_of([
    Node { role: :combo_box, id: "city", label: "From", states: [:disabled] },
    Node { role: :combo_box, id: "city", label: "To" },
    Node { role: :region, label: "Overlay", children: [cities] },
  ])

  expect ids(screen, options().enabled().inside(by_label("From"))) == ["oslo"]
  expect ids(screen, options().inside(by_role(:region))) == ["oslo"]
  expect ids(screen, options().inside(by_label("To"))) == []
  expect screen.audit() == []
}

test "a popup of any role is inside its opener, and the opener isn't inside it" {
  popup = Node { role: each(Role.all), id: "popup", opened_by: "more" }
  screen = screen_of(each([popup, button("more", "More")], [button("more", "More"), popup]))
  expect ids(screen, by_id("popup").inside(by_id("more"))) == ["popup"]
  expect ids(screen, by_id("popup").inside(by_id("popup"))) == []
  expect ids(screen, by_id("more").inside(by_id("popup"))) == []
}

test "popups that open each other, or themselves, are inside themselves" {
  screen = screen_of([menu("b", [item("a")]), menu("a", [item("b")]), menu("c", [item("c")])])
  expect ids(screen, items().inside(by_id(each("a", "b")))) == ["a", "b"]
  expect ids(screen, items().inside(by_id("c"))) == ["c"]
}
