// Runs the package on screens far larger, deeper and more tangled than real ones.

import controls {
  Ambiguous, Container, Node, NotFound, Query, Screen, by_id, by_label, by_role, by_text,
}

const size = 100_000

data Wrong { what: Text }

fn confirm(what: Str, holds: Bool) {
  if not holds { fail Wrong { what } }
}

fn not_found(screen: Screen, query: Query, max_near_misses: Size = 5) -> NotFound {
  _ = screen.find(query, max_near_misses) catch NotFound(failure) { return failure }
  fail Wrong { what: "nothing should match {query}" }
}

fn nearest_miss(screen: Screen, query: Query) -> Text {
  not_found(screen, query).near_misses[0].element.name
}

fn long_table() {
  rows = List.filled_by(size / 5, n => Node {
    role: :row,
    children: [
      Node { role: :cell, text: "Customer {n}" },
      Node {
        role: :cell,
        children: [Node { role: :button, id: "{n}", children: [Node { text: "Delete" }] }],
      },
    ],
  })

  screen = Screen(Node { role: :table, children: rows })
  delete = by_role(:button).named("Delete")
  confirm(
    "one row's button",
    screen.find(delete.inside(by_role(:row).showing("Customer 777"))).id == "777",
  )
  confirm("every row's button", screen.find_all(delete).size == size / 5)
  confirm("a typo", nearest_miss(screen, by_role(:button).named("Delet")) == "Delete")
  confirm("a clean audit", screen.audit().is_empty())
}

fn header(text: Str) -> Node { Node { role: :column_header, text } }

fn table_and_sections() {
  rows = List.filled_by(20_000, n => Node {
    role: :row,
    children: [
      Node { role: :cell, text: "Customer {n}" },
      Node { role: :cell, children: [Node { role: :button, id: "delete {n}", text: "Delete" }] },
    ],
  })

  top = Node { role: :row, children: [header("Name"), header("Actions")] }
  var children: List<Node> = [Node { role: :table, children: [top] + rows }]
  for n in 0..20_000 {
    children.push(Node { role: :heading, text: "Part {n}" })
    children.push(Node { role: :button, id: "buy {n}", text: "Buy" })
  }

  (screen, buttons) = (Screen(Node { children }), by_role(:button))
  confirm("by row", screen.find(buttons.in_row_with("Name", "Customer 777")).id == "delete 777")
  confirm("by heading", screen.find(buttons.under("Part 777")).id == "buy 777")
  all = screen.find_all(buttons)
  confirm("every button", all.size == 40_000)
  confirm("each has its column", all[..20_000].all(found => found.column == "Actions"))
  confirm("the last has its heading", all[39_999].heading == "Part 19999")
}

// One table has a header in every row, and the other has one in every column.
fn many_headers() {
  count = size / 5
  cell = Node { role: :cell }
  tall = List.filled_by(count, n => Node { role: :row, children: [header("Row {n}"), cell] })
  wide: List<Node> = [
    Node { role: :row, children: List.filled_by(count, n => header("Column {n}")) },
    Node { role: :row, children: List.filled(count, cell) },
  ]

  screen = Screen(Node {
    children: [Node { role: :table, children: tall }, Node { role: :grid, children: wide }],
  })

  cells = by_role(:cell)
  confirm("one column", screen.find(cells.in_column("Column 777")).column == "Column 777")
  confirm("every column", screen.find_all(cells.in_column("Column", :part)).size == count)
  confirm("beside the headers", screen.find_all(cells.in_column("Row", :part)).is_empty())
}

fn deep_sections() {
  var children = List<Node>()
  for level in 0..size / 2 {
    children.push(Node { role: :heading, level, text: if level == 0 { "Top" } else { "" } })
    children.push(Node { role: :button })
  }

  buttons = Screen(Node { children }).find_all(by_role(:button).under("Top"))
  confirm("every button", buttons.count(found => found.heading == "Top") == size / 2)
}

fn page_in_one_cell() {
  paragraphs = List.filled_by(4_000, n => Node {
    role: :paragraph,
    text: "A line of text about the article with the number {n}",
    children: [Node { role: :link, text: "Article {n}" }],
  })

  cell = Node { role: :cell, children: paragraphs }
  screen = Screen(Node { role: :table, children: [Node { role: :row, children: [cell] }] })
  links = screen.find_all(by_role(:link))
  name = "A line of text about the article with the number 0 Article 0…"
  confirm("every link", links.size == 4_000)
  confirm(
    "each has just the start of the cell's name",
    links.all(link => link.container == Container { role: :cell, name }),
  )
}

fn deep_screen() -> Screen {
  var node = Node { role: :button, children: [Node { text: "Save" }] }
  for n in 0..size { node = Node { text: "level {n}", children: [node] } }
  Screen(node)
}

fn deep_nesting() {
  screen = deep_screen()
  confirm("by role", screen.find(by_role(:button)).name == "Save")
  confirm("by text", screen.find(by_text("Save")).role == :button)
  confirm("by part of a text", screen.find(by_text("Sav", :part)).role == :button)
  confirm("text that's nowhere", screen.find_all(by_text("Quit", :part)).is_empty())
  confirm("a typo", nearest_miss(screen, by_label("Sale")) == "Save")
  confirm("a clean audit", screen.audit().is_empty())
}

fn ring_of_labels() {
  buttons = List.filled_by(size, n => Node {
    role: :button,
    id: "{n}",
    text: "Text {n}",
    labelled_by: ["{(n + 1) % size}"],
  })

  screen = Screen(Node { children: buttons })
  confirm("one step around", screen.find(by_label("Text 0")).id == "{size - 1}")
  confirm("every link is circular", screen.audit().size == size)
}

// One cell holds all the rows, and each row's checkbox is labelled by that row.
fn rows_that_label_their_checkboxes() {
  rows = List.filled_by(size / 4, n => Node {
    role: :row,
    id: "{n}",
    children: [
      Node { role: :cell, children: [Node { role: :checkbox, labelled_by: ["{n}"] }] },
      Node { role: :cell, text: "Customer {n}" },
    ],
  })

  screen = Screen(Node { role: :cell, id: "page", children: rows })
  confirm("one row", screen.find(by_role(:row).named("Customer 777")).id == "777")
  page = screen.find(by_id("page"))
  confirm("each customer once", page.name == page.text)
}

// Each menu is opened by the item of the one that follows it, and the last by the node "i0".
fn chain_of_menus(count: Size) -> List<Node> {
  List.filled_by(count, i => {
    n = count - i
    item = Node { role: :menu_item, id: "i{n}", text: "Item {n}" }
    Node { role: :menu, opened_by: "i{n - 1}", children: [item] }
  })
}

fn menus_from_a_dialog() {
  opener = Node { role: :button, id: "i0", text: "Start" }
  dialog = Node { role: :dialog, states: [:modal], children: [opener] }
  (screen, items) =
    (Screen(Node { children: chain_of_menus(20_000) + [dialog] }), by_role(:menu_item))
  confirm("every item", screen.find_all(items).size == 20_000)
  confirm("all in the dialog", screen.find_all(items.inside(by_role(:dialog))).size == 20_000)
  confirm("the last alone", screen.find(items.inside(by_id("i19999"))).id == "i20000")
}

// The ring's only button is hidden.
fn ring_of_menus(count: Size) -> List<Node> {
  opener = Node { role: :button, id: "i0", states: [:hidden] }
  chain_of_menus(count) + [Node { role: :menu, opened_by: "i{count}", children: [opener] }]
}

fn hidden_ring_of_menus() {
  count = size / 2
  closed = ring_of_menus(count).map(menu => Node { ..menu, states: [:hidden] })
  (screen, items) = (Screen(Node { children: closed }), by_role(:menu_item))
  confirm("none in reach", screen.find_all(items).is_empty())
  confirm(
    "all in each",
    screen.find_all(items.inside(by_id("i777").that_is(:hidden))).size == count,
  )
  blaming_count = not_found(screen, items, count).near_misses.count(miss => {
    miss.reasons is [:inherits_state(:hidden, menu)] and menu.position == miss.element.position - 1
  })

  confirm("each blames its menu", blaming_count == count)
}

fn broken_ring_of_menus() {
  count = size / 2
  (screen, items) = (Screen(Node { children: ring_of_menus(count) }), by_role(:menu_item))
  confirm("all in reach", screen.find_all(items).size == count)
  confirm("the later ones", screen.find_all(items.inside(by_id("i777"))).size == count - 777)
}

// The innermost popup is reached first, and each of the others holds all that came before.
fn nested_popups() {
  var node = Node { role: :option, id: "last" }
  for n in 0..size {
    node = Node { id: "{n + 1}", opened_by: "{n}", children: [node] }
  }

  dialog = Node { role: :dialog, id: "0", states: [:modal] }
  screen = Screen(Node { children: [node, dialog] })
  confirm("the option", screen.find(by_role(:option).inside(by_role(:dialog))).id == "last")
}

// Prints how long something took, and fails if it has a limit and reached that.
fn report(title: Str, took: Duration, limit: Duration? = none) {
  most = limit else return Console.print("{title}: {took.ms()} ms")
  Console.print("{title}: {took.ms()} ms, with a limit of {most.ms()} ms")
  confirm("{title} took {took}, and its limit is {most}", took < most)
}

fn timed(title: Str, run: fn() fails Wrong | NotFound | Ambiguous, limit: Duration? = none) {
  start = Clock.monotonic()
  run()
  report(title, Clock.monotonic() - start, limit)
}

fn best_time(run: fn()) -> Duration {
  var best = 1h
  for _ in 0..3 {
    start = Clock.monotonic()
    run()
    best = min(best, Clock.monotonic() - start)
  }

  best
}

// A search that reads each node's text once takes a small part of the time to make the screen. One
// that reads it again for each ancestor takes over ten times as long as that.
fn time_deep_searches() {
  screen = deep_screen()
  making = best_time(() => { _ = deep_screen() })
  report("making a deep screen", making)
  for query in [by_text("Quit", :part), by_role(:link).showing("level x", :part)] {
    searching = best_time(() => { _ = screen.find_all(query) })
    report("deep search for {query}", searching, limit: making * 2)
  }

  // Looking for near misses makes several such passes.
  failing = best_time(() => {
    _ = screen.find(by_text("Quit")) catch _ { return }
  })

  report("deep search that fails", failing, limit: making * 4)
}

fn main() {
  // These fail if they're slow.
  timed("table and sections", table_and_sections, limit: 2s)
  timed("menus from a dialog", menus_from_a_dialog, limit: 2s)
  time_deep_searches()

  // These fail only by a wrong answer, and just print their time.
  timed("long table", long_table)
  timed("many headers", many_headers)
  timed("deep sections", deep_sections)
  timed("page in one cell", page_in_one_cell)
  timed("deep nesting", deep_nesting)
  timed("ring of labels", ring_of_labels)
  timed("rows that label their checkboxes", rows_that_label_their_checkboxes)
  timed("hidden ring of menus", hidden_ring_of_menus)
  timed("broken ring of menus", broken_ring_of_menus)
  timed("nested popups", nested_popups)
}
