// A popup keeps its text from the cell or the control that it's mounted in.

import controls { Node, Screen, by_id, by_label, by_role, by_text }
import ../helpers { button, cell, hidden, ids, modal, row, screen_of, table_of }

fn tip(opened_by: Str) -> Node {
  Node { role: :paragraph, id: "tip", text: "Use 8 characters", opened_by }
}

fn in_one_cell(take children: List<Node>) -> Screen {
  screen_of([table_of([row([Node { ..cell("cell"), children }])])])
}

test "a popup that's mounted in a cell keeps its text, and the cell still shows it" {
  help = button("help", "Help")
  screen = in_one_cell([each(modal("Edit", [help]), help), tip("help")])
  words = by_text("Use 8 characters")
  expect ids(screen, each(words, words.inside(by_id("help")))) == ["tip"]
  expect ids(screen, by_role(:cell).showing("Use 8 characters").including(:behind_modal))
    == ["cell"]
  expect screen.find(by_id("cell").including(:behind_modal)).text == "Help Use 8 characters"
}

test "words that run across a popup's edge find the cell around both sides" {
  screen = in_one_cell([button("help", "Help"), tip("help")])
  expect ids(screen, by_text("Use 8", :part)) == ["tip"]
  expect ids(screen, by_text("Help Use", :part)) == ["cell"]
}

test "a node whose opener is missing or hidden is no popup, so its text finds the cell" {
  screen = in_one_cell([hidden(button("help", "Help")), tip(each("nope", "help"))])
  expect ids(screen, by_text("Use 8 characters")) == ["cell"]
}

test "a popup's contents are no part of the control that it's mounted in" {
  words = Node { role: :text, id: "words", text: "Saves all" }
  picture = Node { role: :image, id: "picture", label: "Save" }
  save = Node { ..button("save", ""), label: "Save" }
  screen =
    screen_of([Node { ..save, children: [Node { opened_by: "save", children: [picture, words] }] }])
  expect ids(screen, by_text("Saves all")) == ["words"]
  expect ids(screen, by_label("Save")) == ["save", "picture"]

  alone = screen_of([Node { ..save, children: [Node { ..picture, opened_by: "save" }] }])
  expect ids(alone, by_label("Save")) == ["save", "picture"]
}
