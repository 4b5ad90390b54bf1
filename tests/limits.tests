// The limits that README.md warns of. If one is lifted, take it out of README.md too.

import controls { Node, by_id, by_label, by_role, by_text }
import ./helpers {
  button, cell, dialog, header, heading, hidden, ids, row, screen_of, table_of, text,
}

test "the flags of England and Scotland count as the same text" {
  england = "\u{1f3f4}\u{e0067}\u{e0062}\u{e0065}\u{e006e}\u{e0067}\u{e007f}"
  scotland = "\u{1f3f4}\u{e0067}\u{e0062}\u{e0073}\u{e0063}\u{e0074}\u{e007f}"
  expect ids(screen_of([button("sco", scotland)]), by_text(england)) == ["sco"]
}

test "an audit doesn't ignore a closing Greek semicolon" {
  expect screen_of([button("a", "Αποθήκευση"), button("b", "Αποθήκευση\u{387}")]).audit() == []
}

test "a page that's laid out in a cell has its plain text credited to that cell" {
  card = Node { role: :group, label: "Card", children: [text("Required")] }
  page = Node { ..cell("page"), children: [heading("Billing"), card] }
  (screen, required) = (screen_of([table_of([row([page])])]), by_text("Required"))
  expect ids(screen, required) == ["page"]
  expect ids(screen, each(required.under("Billing"), required.inside(by_label("Card")))) == []
}

test "a hidden header takes no place, so its cells have to be marked hidden too" {
  (pick, owner) = each((cell("pick"), "report"), (hidden(cell("pick")), "ann"))
  table = table_of([
    row([hidden(header("Pick")), header("Name"), header("Owner")]),
    row([pick, cell("report", "Report"), cell("ann", "Ann")]),
  ])

  expect ids(screen_of([table]), by_role(:cell).in_column("Owner")) == [owner]
}

test "a hidden label can name a field on screen that shares its target's id, with a clean audit" {
  email = Node { role: :text_box, id: "email" }
  screen = screen_of([
    Node { role: :label, text: "Email", children: [email] },
    hidden(dialog("Invite", [email, Node { role: :label, text: "Friend", label_for: "email" }])),
  ])

  expect screen.find(by_id("email")).name == "Email Friend"
  expect screen.audit() == []
}

test "a picture in a control's label makes by_label ambiguous" {
  logo = Node { role: :image, id: "logo", label: "Visa" }
  screen = screen_of([Node { role: :label, children: [Node { role: :radio, id: "visa" }, logo] }])
  expect ids(screen, by_label("Visa")) == ["visa", "logo"]
  expect ids(screen, by_role(:radio).named("Visa")) == ["visa"]
}

test "U+FFFC and U+2800 count as a name" {
  expect screen_of([button("a", each("\u{fffc}", "\u{2800}"))]).audit() == []
}
