// A popup is hidden only by its own mark or by where it's mounted, whoever opened it.

import controls { Node, by_id, by_label, by_role }
import ../helpers { button, dialog, heading, hidden, ids, miss_lines, modal, screen_of }
import ./builders { address, countries, item, menu, options }

fn closed_menu() -> Node {
  hidden(Node { role: :menu, children: [item("open", "Filter")] })
}

fn filters() -> Node {
  Node { ..dialog("Filters", [button("apply", "Apply"), button("blank", "")]), opened_by: "open" }
}

test "a closed dialog's closed dropdown is still inside it" {
  screen = screen_of([hidden(address()), hidden(countries("country"))])
  dialogs = by_role(:dialog)
  expect ids(screen, each(options(), options().inside(dialogs))) == []
  expect ids(screen, options().including(:hidden).inside(dialogs)) == ["fr", "es"]
  expect ids(screen, options().that_is(:hidden)) == ["fr", "es"]
  expect ids(screen, options().inside(dialogs.that_is(:hidden))) == ["fr", "es"]
  expect miss_lines(screen, options().named("France"))[0]
    == `option "France" #fr in list_box "Countries": it's inside a hidden list_box "Countries"`
}

test "a hidden opener in the front dialog leaves its submenus behind that dialog, and not hidden" {
  screen = screen_of([
    menu("share", [item("blank")]),
    menu("more", [item("share", "Share")]),
    modal("Edit", [hidden(button("more", "More"))]),
  ])

  expect screen.audit(each([], [:hidden])) == []
  expect screen.audit([:behind_modal]).map(problem => "{problem}") == ["no name: menu_item #blank"]
}

test "a node whose opener is hidden is still part of the name and the text where it's mounted" {
  tip = Node { role: :tooltip, text: "now", opened_by: "gone" }
  agree = Node { role: :checkbox, id: "agree", opened_by: "gone" }
  screen = screen_of([
    hidden(button("gone", "Gone")),
    Node { ..button("save", "Save"), children: [tip] },
    Node { role: :label, text: "Agree", children: [agree] },
  ])

  save = screen.find(by_id("save"))
  expect (save.name, save.text) == ("Save now", "Save now")
  expect screen.find(by_id("agree")).name == "Agree"
}

test "a panel stays on screen when the menu that opened it closes, and isn't inside that menu" {
  (screen, buttons) = (screen_of([closed_menu(), filters()]), by_role(:button))
  expect screen.find(by_role(:dialog)).name == "Filters"
  expect ids(screen, buttons) == ["apply", "blank"]
  expect screen.find_all(buttons).all(found => not found.states.has(:hidden))
  expect screen.audit() is [:unnamed(control)] and control.id == "blank"
  expect ids(screen, buttons.that_is(:hidden)) == []
  expect ids(screen, buttons.inside(by_id("open")).including(:hidden)) == []
}

test "a panel that's marked hidden is still inside its hidden opener" {
  (screen, buttons) = (screen_of([closed_menu(), hidden(filters())]), by_role(:button))
  expect ids(screen, buttons) == []
  expect screen.audit() == []
  expect ids(screen, buttons.that_is(:hidden)) == ["apply", "blank"]
  expect ids(screen, buttons.inside(by_id("open")).including(:hidden)) == ["apply", "blank"]
}

test "a heading whose opener is hidden is on screen, as the nodes under it are" {
  form = Node {
    opened_by: "rename",
    children: [
      Node { ..heading("New name"), id: "h" },
      Node { role: :text_box, id: "name", label: "Name" },
    ],
  }

  screen = screen_of([hidden(button("rename", "Rename")), form, button("next", "Next")])
  expect ids(screen, by_role(:heading)) == ["h"]
  expect ids(screen, by_label("Name")) == ["name"]
  expect ids(screen, by_role(:button).under("New name")) == ["next"]
}

test "a hidden popup stays hidden, and doesn't hide its opener" {
  list = countries("country")
  screen = screen_of([address(), each(hidden(list), hidden(Node { children: [list] }))])
  expect ids(screen, options()) == []
  expect ids(screen, options().including(:hidden)) == ["fr", "es"]
  expect ids(screen, by_role(:combo_box)) == ["country"]
}

test "the front modal dialog and its dropdown stay in reach when the menu that opened it closes" {
  closed = hidden(Node { role: :menu, children: [item("edit", "Edit")] })
  front =
    each(Node { ..address(), opened_by: "edit" }, Node { opened_by: "edit", children: [address()] })

  screen = screen_of([button("save", "Save"), closed, front, countries("country")])
  expect ids(screen, options().inside(by_role(:dialog))) == ["fr", "es"]
  expect ids(screen, by_role(:button)) == []
  expect ids(screen, options().inside(by_role(:menu).that_is(:hidden))) == []
}
