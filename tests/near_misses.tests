import controls { Node, Query, State, by_id, by_label, by_role, by_text }
import random
import ./helpers {
  button, cell_of, complaint, header, miss_lines, modal, not_found, row, row_with_control,
  screen_of, table_of, text,
}

fn save() -> Query { by_role(:button).named("Save") }

test "the nearest misses come first, and nodes with nothing in common aren't listed" {
  screen = screen_of([
    button("a", "Cancel"),
    Node { role: :link, text: "Help" },
    Node { text: "Save" },
    button("b", "Save…"),
    Node { role: :link, text: "Save" },
    Node { ..button("c", "Save"), states: [:disabled, :hidden] },
  ])

  expect complaint(screen, save().enabled()) == """
    nothing matches: role button, name "Save", not disabled
      button "Save" #c: it's disabled; it's hidden
      button "Save…" #b: its name is "Save…"
      link "Save": its role is link
      generic showing "Save": its role is generic; it has no name
      button "Cancel" #a: its name is "Cancel"
    """
}

test "a reason names the node that hides, disables or blocks a control" {
  group = Node { role: :group, label: "Advanced", children: [button("a", "Save")] }
  confirm = modal("Sure?", [])
  expect miss_lines(screen_of([Node { ..group, states: [:hidden] }]), save())
    == [`button "Save" #a in group "Advanced": it's inside a hidden group "Advanced"`]
  expect miss_lines(screen_of([Node { ..group, states: [:disabled] }]), save().enabled())
    == [`button "Save" #a in group "Advanced": it's inside a disabled group "Advanced"`]
  expect miss_lines(screen_of([group, confirm]), save())
    == [`button "Save" #a in group "Advanced": it's behind the modal dialog "Sure?"`]
}

test "a miss has a reason for each condition that it fails, and none for those that it meets" {
  link = Node { role: :link, id: "a", text: "Go", states: [:disabled, :hidden, :busy] }
  query = by_id("a").named("Stop").showing("Stop").that_is(:busy).that_is(:pressed).enabled()
  line = miss_lines(screen_of([link, modal("", [])]), query.inside(by_role(:form)))[0]
  expect line.split_text("; ").list() == [
    `link "Go" #a: its name is "Go"`,
    `it doesn't show text "Stop"`,
    "it isn't pressed",
    "it's disabled",
    "it isn't inside (role form)",
    "it's hidden",
    "it's behind the modal dialog",
  ]
}

test "a reason says so when there's no id or no text" {
  icon = Node { role: :button, label: "Close" }
  expect miss_lines(screen_of([icon]), by_id("close").named("Close"))
    == [`button "Close": it has no id`]
  expect miss_lines(screen_of([icon]), by_text("Close")) == [`button "Close": it shows no text`]
}

test "a barrier that the query includes isn't a reason" {
  nodes: List<Node> = [Node { ..button("a", "Save"), states: [:hidden] }, Node { states: [:modal] }]
  query =
    save().including(:hidden).including(:behind_modal).that_is(:pressed).inside(by_role(:form))
  expect miss_lines(screen_of(nodes), query)
    == [`button "Save" #a: it isn't pressed; it isn't inside (role form)`]
}

test "a typo, a longer name and a shorter one are all near" {
  query = by_label(each("Setings", "Settnigs", "Set", "Settings page"))
  expect miss_lines(screen_of([button("a", "Settings"), button("b", "Help")]), query)
    == [`button "Settings" #a: its name is "Settings"`]
  expect miss_lines(screen_of([button("save", ""), button("help", "")]), by_id("sav"))
    == [`button #save: its id is "save"`]
}

test "a name that's taken for text, or text for a name, is pointed out" {
  icon = Node { role: :button, label: "Close", text: "X" }
  expect miss_lines(screen_of([icon]), by_text("Close")) == [`button "Close": its text is "X"`]
  expect miss_lines(screen_of([icon]), by_label("X")) == [`button "Close": its name is "Close"`]
  expect miss_lines(screen_of([Node { role: :heading, text: "Hi" }]), by_label("Hi"))
    == [`heading "Hi": it has no label, and is named by its contents`]
}

test "the nodes around a text, and inside its control, aren't misses of their own" {
  go = Node { role: :button, states: [:disabled], children: [text("Go")] }
  expect miss_lines(screen_of([cell_of([go])]), by_text("Go").enabled())
    == [`button "Go": it's disabled`]
}

test "wrappers aren't misses of a query for a control with no name" {
  var wrapped = button("a", "Go")
  for _ in 0..6 { wrapped = Node { children: [wrapped] } }
  expect miss_lines(screen_of([wrapped, Node { role: :link }]), by_role(:button).named(""))
    == ["link: its role is link", `button "Go" #a: its name is "Go"`]
}

test "a node that shows nearly the right text comes before one that doesn't" {
  items = ["Bo", "Anne"].map(person => Node { role: :list_item, children: [text(person)] })
  expect miss_lines(screen_of(items), by_role(:list_item).showing("Ann"))[0]
    == `list_item showing "Anne": it doesn't show text "Ann"`
}

// Row 17 and its button have the given states.
fn customers(row_states: List<State>, button_states: List<State>) -> List<Node> {
  var rows: List<Node> = [row([header("Name"), header("Actions")])]
  for n in 1..=20 {
    delete = Node { ..button("d{n}", "Delete"), states: if n == 17 { button_states } else { [] } }
    rows.push(Node {
      ..row_with_control("Customer {n}", delete),
      id: "r{n}",
      states: if n == 17 { row_states } else { [] },
    })
  }

  [table_of(rows)]
}

test "a hidden row that shows the text comes before rows that show something like it" {
  others =
    [1, 2, 3, 4].map(n => "row \"Customer {n} Delete\" #r{n}: it doesn't show text \"Customer 17\"")
  expect miss_lines(screen_of(customers([:hidden], [])), by_role(:row).showing("Customer 17"))
    == [`row "Customer 17 Delete" #r17: it's hidden`] + others + ["and 16 more"]
}

test "a disabled button in the right row comes before those in other rows" {
  query = by_role(:button).named("Delete").enabled().in_row_with("Name", "Customer 17")
  lines = miss_lines(screen_of(customers([], [:disabled])), query)
  expect lines[0]
    == `button "Delete" #d17 in row "Customer 17 Delete" in column "Actions": it's disabled`
  for n in 1..=4 {
    expect lines[n].starts_with("button \"Delete\" #d{n} in row")
  }
}

test "any number of wrong states come before a wrong place, and both before wrong text" {
  ann = Node { role: :list_item, text: "Ann", states: [:disabled, :hidden] }
  form = Node {
    role: :form,
    children: [Node { role: :list_item, id: "text", text: "Anne" }, Node { ..ann, id: "state" }],
  }

  query = by_role(:list_item).showing("Ann").enabled().inside(by_role(:form))
  lines = miss_lines(screen_of([Node { ..ann, id: "place" }, form]), query)
  expect lines.map(line => line.cut('#').1?.cut(':').0) == ["state", "place", "text"]
}

test "five misses are listed unless the caller chooses, and the rest are counted" {
  screen = screen_of(List.filled(8, button("a", "Go")))
  expect miss_lines(screen, save()).last() == "and 3 more"
  expect miss_lines(screen_of(List.filled(6, button("a", "Go"))), save()).last() == "and 1 more"
  failure = not_found(screen, save(), max_near_misses: 7)
  expect failure.near_misses.size == 7 and failure.unlisted_count == 1
  expect failure.near_misses[0].reasons == [:has_name("Go")]
}

test "text that's split over several nodes is a near miss of a typo in it" {
  status = Node {
    role: :status,
    children: ["Step", "2", "of", "5", "done"].map(word => text(word)),
  }

  expect miss_lines(screen_of([status]), by_text("Step 3 of 5 done"))
    == [`status showing "Step 2 of 5 done": its text is "Step 2 of 5 done"`]
}

// Spreads words over a random tree of nodes, in order.
fn split(edit rng: random.Rng, words: [Str]) -> Node {
  own_count = rng.below(words.size + 1)
  var node = Node { text: words[..own_count].join(" ") }, rest = words[own_count..]
  while not rest.is_empty() {
    count = 1 + rng.below(rest.size)
    node.children.push(split(edit rng, rest[..count]))
    rest = rest[count..]
  }

  node
}

test "a text that nearly fits is listed, however it's split over nodes" (seed: Int) {
  var rng = random.new(seed)
  line = "Step 2 of 5 is now done"
  screen = screen_of([text("Welcome back"), split(edit rng, line.words().list()), text("Sign out")])
  (asked, meant) = each(
    ("Step 3 of 5 is now done", line),
    ("Step 2 of 5 is now done, at last", line),
    ("2 of 5 is no", "2 of 5 is now"),
  )

  misses = not_found(screen, by_text(asked), max_near_misses: 99).near_misses
  expect misses.any(miss => miss.element.text.contains(meant))
  expect misses.all(miss => line.contains(miss.element.text))
}
