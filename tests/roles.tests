// What each role means to a user. The lists are written out here, and not read from the package's
// table, so that a slip in the table is noticed.

import controls { Node, Role, by_id, by_label, by_role, by_text }
import ./helpers { button, ids, name_in, screen_of }

pub const plain_roles: List<Role> = [:generic, :text, :label]

// These are operated and hold a value.
pub const field_roles: List<Role> = [
  :combo_box,
  :list_box,
  :search_box,
  :slider,
  :spin_button,
  :text_box,
]

// These are operated, and say what they contain.
pub const command_roles: List<Role> = [
  :button,
  :checkbox,
  :link,
  :menu_item,
  :menu_item_checkbox,
  :menu_item_radio,
  :option,
  :radio,
  :switch,
  :tab,
  :tree_item,
]

// These are only read, and say what they contain.
pub const content_roles: List<Role> = [:cell, :column_header, :heading, :row, :row_header, :tooltip]

const other_roles: List<Role> = [
  :alert,
  :alert_dialog,
  :article,
  :banner,
  :complementary,
  :content_info,
  :dialog,
  :figure,
  :form,
  :grid,
  :group,
  :image,
  :list,
  :list_item,
  :log,
  :main,
  :menu,
  :menu_bar,
  :meter,
  :navigation,
  :paragraph,
  :progress_bar,
  :radio_group,
  :region,
  :scroll_bar,
  :search,
  :separator,
  :status,
  :tab_list,
  :tab_panel,
  :table,
  :toolbar,
  :tree,
  :window,
]

// These only lay text out, so text in one belongs to the control, heading or cell around it.
pub const layout_roles: List<Role> = plain_roles + [:group, :paragraph]

// A label names one of these by being around it.
pub const form_roles: List<Role> = field_roles + [:button, :checkbox, :radio, :switch]

// These are no part of the name of a node that they're nested in.
pub const standalone_roles: List<Role> = [:menu, :dialog, :alert_dialog, :tree_item]

pub fn is_operated(role: Role) -> Bool { field_roles.has(role) or command_roles.has(role) }

pub fn says_contents(role: Role) -> Bool { command_roles.has(role) or content_roles.has(role) }

pub fn owns_text(role: Role) -> Bool { is_operated(role) or content_roles.has(role) }

test "each role is in one list, so a new one has to be added here" {
  role = each(Role.all)
  lists = [plain_roles, field_roles, command_roles, content_roles, other_roles]
  expect lists.count(list => list.has(role)) == 1
}

test "each role is found by itself alone" {
  role = each(Role.all)
  nodes = Role.all.map(other => Node { role: other, id: other.name })
  expect ids(screen_of(nodes), by_role(role).inside(by_role(:generic))) == [Text(role.name)]
}

test "an audit reports a node with no name exactly if a person operates it" {
  role = each(Role.all)
  problems = screen_of([Node { role }]).audit().map(problem => "{problem}")
  expect problems == if is_operated(role) { ["no name: {role.name}"] } else { [] }
}

test "a role decides whether contents are a name, whether that's a label, and whose text they are" {
  role = each(Role.all)
  screen = screen_of([Node { role, id: "it", children: [Node { id: "inner", text: "Go" }] }])
  expect screen.find(by_id("it")).name == if says_contents(role) { "Go" } else { "" }
  expect ids(screen, by_label("Go")) == if command_roles.has(role) { ["it"] } else { [] }
  expect screen.find(by_text("Go")).id == if owns_text(role) { "it" } else { "inner" }
}

test "a role decides whether a label names a node by being around it" {
  role = each(Role.all)
  label = Node { role: :label, text: "Sound", children: [Node { role, id: "it" }] }
  expect name_in([label]) == if form_roles.has(role) { "Sound" } else { "" }
}

test "only a label names the control that it's around" {
  role = each(Role.all)
  outer = Node { role, text: "Sound", children: [Node { role: :switch, id: "it" }] }
  expect name_in([outer]) == if role == :label { "Sound" } else { "" }
}

test "a role decides what a node adds to the name of the control that it's in" {
  role = each(Role.all)
  outer = Node { ..button("it", "Open"), children: [Node { role, text: "text", value: "value" }] }
  added = if standalone_roles.has(role) {
    ""
  } else if field_roles.has(role) {
    " value"
  } else {
    " text"
  }

  expect name_in([outer]) == "Open{added}"
}

test "a role decides whether a node inside a control keeps its text" {
  role = each(Role.all)
  outer = Node { ..button("outer", ""), children: [Node { role, id: "it", text: "Go" }] }
  expect ids(screen_of([outer]), by_text("Go"))
    == [if layout_roles.has(role) { "outer" } else { "it" }]
}

test "a role decides whether a container with no name keeps siblings apart" {
  role = each(Role.all)
  logo = Node { role: :image, label: "Logo" }
  problems = screen_of([logo, Node { role, children: [logo] }]).audit()
  is_wrapper = plain_roles.has(role) or role == :group
  expect problems.any(problem => problem is :sound_alike(_)) == is_wrapper
}
