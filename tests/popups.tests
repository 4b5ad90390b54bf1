// Finding what's in a popup by the node that opened it.

import controls { Element, Node, Query, Role, Screen, by_id, by_label, by_role, by_text }
import random
import ./helpers {
  button, cell, dialog, header, heading, hidden, ids, miss_lines, modal, row, row_with_control,
  screen_of, table_of,
}
import ./model { Model }
import ./roles { layout_roles }
import ./samples { Theme, with_openers }

fn options() -> Query { by_role(:option) }

fn items() -> Query { by_role(:menu_item) }

fn item(id: Str, text: Str = "") -> Node { Node { role: :menu_item, id, text } }

fn menu(opened_by: Str, take children: List<Node>) -> Node {
  Node { role: :menu, opened_by, children }
}

fn address() -> Node {
  modal("Address", [Node { role: :combo_box, id: "country", label: "Country" }])
}

fn countries(opened_by: Str) -> Node {
  Node {
    role: :list_box,
    label: "Countries",
    opened_by,
    children: [
      Node { role: :option, id: "fr", text: "France" },
      Node { role: :option, id: "es", text: "Spain" },
    ],
  }
}

test "a dialog's dropdown is in reach, whether it's mounted before the dialog or after" {
  (save, list) = (button("save", "Save"), countries("country"))
  screen = screen_of(each([save, address(), list], [save, list, address()]))
  france = options().named("France")
  expect "{screen.find(france)}" == `option "France" #fr in list_box "Countries"`
  expect ids(screen, options().inside(by_label("Country"))) == ["fr", "es"]
  expect ids(screen, options().inside(by_role(:dialog).named("Address"))) == ["fr", "es"]
  expect ids(screen, by_role(:button)) == []
  expect miss_lines(screen, france.that_is(:selected))[0]
    == `option "France" #fr in list_box "Countries": it isn't selected`
}

test "a popup stays behind a dialog if its opener is missing, is behind too, or is in the popup" {
  screen = screen_of([button("save", "Save"), address(), countries(each("nope", "save", "fr"))])
  expect ids(screen, options()) == []
  expect screen.audit(each([], [:behind_modal])) == []
  expect miss_lines(screen, options().named("France"))[0]
    == `option "France" #fr in list_box "Countries": it's behind the modal dialog "Address"`
}

test "queries and audits reach a submenu of a dialog's menu" {
  screen = screen_of([
    modal("Edit", [button("more", "More")]),
    menu("more", [item("share", "Share")]),
    menu("share", [item("email", "Email"), item("blank")]),
  ])

  expect ids(screen, each(items(), items().inside(by_id("more")))) == ["share", "email", "blank"]
  expect ids(screen, items().inside(by_id("share"))) == ["email", "blank"]
  expect screen.find(by_id("more")).name == "More"
  expect screen.find(by_id("share")).name == "Share"
  expect screen.audit().map(problem => "{problem}") == ["no name: menu_item #blank"]
}

test "a modal dialog that's a popup is inside its opener, which stays behind it" {
  confirm = Node { ..modal("Confirm", [button("yes", "Yes")]), opened_by: "delete" }
  screen = screen_of([modal("Edit", [button("delete", "Delete")]), confirm])
  expect ids(screen, each(by_role(:button), by_role(:button).inside(by_label("Edit")))) == ["yes"]
}

test "a menu is inside the row that opened it, but not in that row's section, column or text" {
  files = table_of([
    row([header("Name"), header("Actions")]),
    row_with_control("Report", button("m1", "More")),
    row_with_control("Notes", button("m2", "More")),
  ])

  screen =
    screen_of([heading("Files"), files, heading("Help"), menu("m2", [item("del", "Delete")])])

  expect ids(screen, items().inside(by_role(:row).in_row_with("Name", "Notes"))) == ["del"]
  expect ids(screen, items().inside(by_role(:row).in_row_with("Name", "Report"))) == []
  expect ids(screen, items().in_row_with("Name", "Notes")) == []
  expect ids(screen, items().under("Files")) == []
  expect ids(screen, by_role(:row).showing("Delete")) == []
  expect screen.find(by_id("del")).heading == "Help"
  expect screen.find(by_id("del")).column is none
}

test "the first node with the id is the opener, and its popup isn't disabled with it" {
  oslo = Node { role: :option, id: "oslo", text: "Oslo" }
  cities = Node { role: :list_box, label: "Cities", opened_by: "city", children: [oslo] }
  screen = screen_of([
    Node { role: :combo_box, id: "city", label: "From", states: [:disabled] },
    Node { role: :combo_box, id: "city", label: "To" },
    Node { role: :region, label: "Overlay", children: [cities] },
  ])

  expect ids(screen, options().enabled().inside(by_label("From"))) == ["oslo"]
  expect ids(screen, options().inside(by_role(:region))) == ["oslo"]
  expect ids(screen, options().inside(by_label("To"))) == []
  expect screen.audit() == []
}

test "a popup of any role is inside its opener, and the opener isn't inside it" {
  popup = Node { role: each(Role.all), id: "popup", opened_by: "more" }
  screen = screen_of(each([popup, button("more", "More")], [button("more", "More"), popup]))
  expect ids(screen, by_id("popup").inside(by_id("more"))) == ["popup"]
  expect ids(screen, by_id("popup").inside(by_id("popup"))) == []
  expect ids(screen, by_id("more").inside(by_id("popup"))) == []
}

test "popups that open each other, or themselves, are inside themselves" {
  screen = screen_of([menu("b", [item("a")]), menu("a", [item("b")]), menu("c", [item("c")])])
  expect ids(screen, items().inside(by_id(each("a", "b")))) == ["a", "b"]
  expect ids(screen, items().inside(by_id("c"))) == ["c"]
}

test "a closed dialog's closed dropdown is still inside it" {
  screen = screen_of([hidden(address()), hidden(countries("country"))])
  dialogs = by_role(:dialog)
  expect ids(screen, each(options(), options().inside(dialogs))) == []
  expect ids(screen, options().including(:hidden).inside(dialogs)) == ["fr", "es"]
  expect ids(screen, options().that_is(:hidden)) == ["fr", "es"]
  expect ids(screen, options().inside(dialogs.that_is(:hidden))) == ["fr", "es"]
  expect miss_lines(screen, options().named("France"))[0]
    == `option "France" #fr in list_box "Countries": it's inside a hidden list_box "Countries"`
}

test "a hidden opener in the front dialog leaves its submenus behind that dialog, and not hidden" {
  screen = screen_of([
    menu("share", [item("blank")]),
    menu("more", [item("share", "Share")]),
    modal("Edit", [hidden(button("more", "More"))]),
  ])

  expect screen.audit(each([], [:hidden])) == []
  expect screen.audit([:behind_modal]).map(problem => "{problem}") == ["no name: menu_item #blank"]
}

test "a node whose opener is hidden is still part of the name and the text where it's mounted" {
  tip = Node { role: :tooltip, text: "now", opened_by: "gone" }
  agree = Node { role: :checkbox, id: "agree", opened_by: "gone" }
  screen = screen_of([
    hidden(button("gone", "Gone")),
    Node { ..button("save", "Save"), children: [tip] },
    Node { role: :label, text: "Agree", children: [agree] },
  ])

  save = screen.find(by_id("save"))
  expect (save.name, save.text) == ("Save now", "Save now")
  expect screen.find(by_id("agree")).name == "Agree"
}

fn closed_menu() -> Node {
  hidden(Node { role: :menu, children: [item("open", "Filter")] })
}

fn filters() -> Node {
  Node { ..dialog("Filters", [button("apply", "Apply"), button("blank", "")]), opened_by: "open" }
}

test "a panel stays on screen when the menu that opened it closes, and isn't inside that menu" {
  (screen, buttons) = (screen_of([closed_menu(), filters()]), by_role(:button))
  expect screen.find(by_role(:dialog)).name == "Filters"
  expect ids(screen, buttons) == ["apply", "blank"]
  expect screen.find_all(buttons).all(found => not found.states.has(:hidden))
  expect screen.audit() is [:unnamed(control)] and control.id == "blank"
  expect ids(screen, buttons.that_is(:hidden)) == []
  expect ids(screen, buttons.inside(by_id("open")).including(:hidden)) == []
}

test "a panel that's marked hidden is still inside its hidden opener" {
  (screen, buttons) = (screen_of([closed_menu(), hidden(filters())]), by_role(:button))
  expect ids(screen, buttons) == []
  expect screen.audit() == []
  expect ids(screen, buttons.that_is(:hidden)) == ["apply", "blank"]
  expect ids(screen, buttons.inside(by_id("open")).including(:hidden)) == ["apply", "blank"]
}

test "a heading whose opener is hidden is on screen, as the nodes under it are" {
  form = Node {
    opened_by: "rename",
    children: [
      Node { ..heading("New name"), id: "h" },
      Node { role: :text_box, id: "name", label: "Name" },
    ],
  }

  screen = screen_of([hidden(button("rename", "Rename")), form, button("next", "Next")])
  expect ids(screen, by_role(:heading)) == ["h"]
  expect ids(screen, by_label("Name")) == ["name"]
  expect ids(screen, by_role(:button).under("New name")) == ["next"]
}

test "a hidden popup stays hidden, and doesn't hide its opener" {
  list = countries("country")
  screen = screen_of([address(), each(hidden(list), hidden(Node { children: [list] }))])
  expect ids(screen, options()) == []
  expect ids(screen, options().including(:hidden)) == ["fr", "es"]
  expect ids(screen, by_role(:combo_box)) == ["country"]
}

test "the front modal dialog and its dropdown stay in reach when the menu that opened it closes" {
  closed = hidden(Node { role: :menu, children: [item("edit", "Edit")] })
  front =
    each(Node { ..address(), opened_by: "edit" }, Node { opened_by: "edit", children: [address()] })

  screen = screen_of([button("save", "Save"), closed, front, countries("country")])
  expect ids(screen, options().inside(by_role(:dialog))) == ["fr", "es"]
  expect ids(screen, by_role(:button)) == []
  expect ids(screen, options().inside(by_role(:menu).that_is(:hidden))) == []
}

fn page_around_a_dialog(opened_by: Str) -> Screen {
  page = Node {
    opened_by,
    children: [button("save", "Save"), modal("Address", [button("more", "More")])],
  }

  screen_of([button("edit", "Edit"), page])
}

test "the page around the front dialog stays behind it, even if that dialog opened it" {
  screen = page_around_a_dialog("more")
  expect ids(screen, by_role(:button)) == ["more"]
  expect miss_lines(screen, by_role(:button).named("Save"))[0]
    == `button "Save" #save: it's behind the modal dialog "Address"`
}

test "the page around the front dialog is still inside its opener" {
  opener = each("edit", "more")
  (screen, inside) = (page_around_a_dialog(opener), by_role(:button).inside(by_id(opener)))
  expect ids(screen, inside) == ["more"]
  expect ids(screen, inside.including(:behind_modal)) == ["save", "more"]
}

fn tip(opened_by: Str) -> Node {
  Node { role: :paragraph, id: "tip", text: "Use 8 characters", opened_by }
}

fn in_one_cell(take children: List<Node>) -> Screen {
  screen_of([table_of([row([Node { ..cell("cell"), children }])])])
}

test "a popup that's mounted in a cell keeps its text, and the cell still shows it" {
  help = button("help", "Help")
  screen = in_one_cell([each(modal("Edit", [help]), help), tip("help")])
  words = by_text("Use 8 characters")
  expect ids(screen, each(words, words.inside(by_id("help")))) == ["tip"]
  expect ids(screen, by_role(:cell).showing("Use 8 characters").including(:behind_modal))
    == ["cell"]
  expect screen.find(by_id("cell").including(:behind_modal)).text == "Help Use 8 characters"
}

test "a node whose opener is missing or hidden is no popup, so its text finds the cell" {
  screen = in_one_cell([hidden(button("help", "Help")), tip(each("nope", "help"))])
  expect ids(screen, by_text("Use 8 characters")) == ["cell"]
}

test "a popup's contents are no part of the control that it's mounted in" {
  words = Node { role: :text, id: "words", text: "Saves all" }
  picture = Node { role: :image, id: "picture", label: "Save" }
  save = Node { ..button("save", ""), label: "Save" }
  screen =
    screen_of([Node { ..save, children: [Node { opened_by: "save", children: [picture, words] }] }])
  expect ids(screen, by_text("Saves all")) == ["words"]
  expect ids(screen, by_label("Save")) == ["save", "picture"]

  alone = screen_of([Node { ..save, children: [Node { ..picture, opened_by: "save" }] }])
  expect ids(alone, by_label("Save")) == ["save", "picture"]
}

test "a node's text is found wherever the node is: within reach, and inside its openers" (
  seed: Int,
) {
  set_time_limit(120s)
  var rng = random.new(seed)
  root = Node { role: each(:generic, :cell), children: [Theme.popups.screen(edit rng)] }
  (screen, spots) = (Screen(root), Model(root).spots)
  for at, spot in spots {
    if spot.node.text.is_blank() { continue }
    var searches: List<(Query, Query)> = [(by_role(spot.node.role), by_text(spot.node.text))]
    for id in Set.of(spots.filter_map(other => other.node.opened_by)) {
      if spots.any(outer => outer.node.id == id and outer.holds(spot)) { continue }
      searches.push((searches[0].0.inside(by_id(id)), searches[0].1.inside(by_id(id))))
    }

    for (for_node, for_text) in searches {
      if screen.find_all(for_node).any(found => found.position == at) {
        expect screen.find_all(for_text).any(found => spots[found.position].holds(spot))
      }
    }
  }
}

fn past_any_modal(screen: Screen, query: Query) -> List<Element> {
  screen.find_all(query.including(:behind_modal))
}

// Being a popup changes what `by_text` and `by_label` find only for a picture or a layout node.
fn without_layout_popups(node: Node) -> Node {
  is_layout = layout_roles.has(node.role) or node.role == :image
  Node {
    ..node,
    opened_by: if is_layout { none } else { node.opened_by },
    children: node.children.map(without_layout_popups),
  }
}

test "openers change no state, name, text, container, section, column, row or audit" (seed: Int) {
  set_time_limit(120s)
  theme: Theme = each(:labels, :layout)
  var rng = random.new(seed)
  root = theme.screen(edit rng)
  opened = with_openers(edit rng, root)
  (bare, linked, partly_linked) =
    (Screen(root), Screen(opened), Screen(without_layout_popups(opened)))
  var queries = Role.all.map(role => by_role(role)), word_queries = List<Query>()
  for _ in 0..8 {
    request = theme.request(edit rng)
    if request.filters.any(filter => filter is :inside(_)) { continue }
    if request.start is :text(..) | :label(..) {
      word_queries.push(request.query())
    } else {
      queries.push(request.query())
    }
  }

  for query in queries + queries.map(query => query.including(:hidden)) {
    expect past_any_modal(linked, query) == past_any_modal(bare, query)
  }

  for query in word_queries + word_queries.map(query => query.including(:hidden)) {
    expect past_any_modal(partly_linked, query) == past_any_modal(bare, query)
  }

  expect linked.audit([:behind_modal]) == bare.audit([:behind_modal])
  expect linked.audit([:hidden, :behind_modal]) == bare.audit([:hidden, :behind_modal])
}
