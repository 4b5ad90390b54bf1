// Which popups are in front of a modal dialog, and which stay behind it.

import controls { Node, Screen, by_id, by_label, by_role }
import ../helpers { button, ids, miss_lines, modal, screen_of }
import ./builders { address, countries, item, items, menu, options }

fn page_around_a_dialog(opened_by: Str) -> Screen {
  page = Node {
    opened_by,
    children: [button("save", "Save"), modal("Address", [button("more", "More")])],
  }

  screen_of([button("edit", "Edit"), page])
}

test "a dialog's dropdown is in reach, whether it's mounted before the dialog or after" {
  (save, list) = (button("save", "Save"), countries("country"))
  screen = screen_of(each([save, address(), list], [save, list, address()]))
  france = options().named("France")
  expect "{screen.find(france)}" == `option "France" #fr in list_box "Countries"`
  expect ids(screen, options().inside(by_label("Country"))) == ["fr", "es"]
  expect ids(screen, options().inside(by_role(:dialog).named("Address"))) == ["fr", "es"]
  expect ids(screen, by_role(:button)) == []
  expect miss_lines(screen, france.that_is(:selected))[0]
    == `option "France" #fr in list_box "Countries": it isn't selected`
}

test "a popup stays behind a dialog if its opener is missing, is behind too, or is in the popup" {
  screen = screen_of([button("save", "Save"), address(), countries(each("nope", "save", "fr"))])
  expect ids(screen, options()) == []
  expect screen.audit(each([], [:behind_modal])) == []
  expect miss_lines(screen, options().named("France"))[0]
    == `option "France" #fr in list_box "Countries": it's behind the modal dialog "Address"`
}

test "queries and audits reach a submenu of a dialog's menu" {
  screen = screen_of([
    modal("Edit", [button("more", "More")]),
    menu("more", [item("share", "Share")]),
    menu("share", [item("email", "Email"), item("blank")]),
  ])

  expect ids(screen, each(items(), items().inside(by_id("more")))) == ["share", "email", "blank"]
  expect ids(screen, items().inside(by_id("share"))) == ["email", "blank"]
  expect screen.find(by_id("more")).name == "More"
  expect screen.find(by_id("share")).name == "Share"
  expect screen.audit().map(problem => "{problem}") == ["no name: menu_item #blank"]
}

test "a modal dialog that's a popup is inside its opener, which stays behind it" {
  confirm = Node { ..modal("Confirm", [button("yes", "Yes")]), opened_by: "delete" }
  screen = screen_of([modal("Edit", [button("delete", "Delete")]), confirm])
  expect ids(screen, each(by_role(:button), by_role(:button).inside(by_label("Edit")))) == ["yes"]
}

test "the page around the front dialog stays behind it, even if that dialog opened it" {
  screen = page_around_a_dialog("more")
  expect ids(screen, by_role(:button)) == ["more"]
  expect miss_lines(screen, by_role(:button).named("Save"))[0]
    == `button "Save" #save: it's behind the modal dialog "Address"`
}

test "the page around the front dialog is still inside its opener" {
  opener = each("edit", "more")
  (screen, inside) = (page_around_a_dialog(opener), by_role(:button).inside(by_id(opener)))
  expect ids(screen, inside) == ["more"]
  expect ids(screen, inside.including(:behind_modal)) == ["save", "more"]
}

test "a popup that the front dialog opened is in front, and one that its opener opened isn't" {
  screen = screen_of([
    button("edit", "Edit"),
    Node { ..modal("", []), id: "address", opened_by: "edit" },
    Node { opened_by: "address", children: [button("undo", "Undo")] },
    Node { opened_by: "edit", children: [button("tips", "Tips")] },
  ])

  expect ids(screen, by_role(:button)) == ["undo"]
  expect ids(screen, by_role(:button).inside(by_id("edit")).including(:behind_modal))
    == ["undo", "tips"]
}
