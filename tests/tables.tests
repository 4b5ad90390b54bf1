// Finding a control by the column and the row that it's in.

import controls { Node, Query, Screen, by_id, by_role }
import ./helpers {
  button, cell, cell_of, complaint, header, heading, hidden, ids, in_wrapper, row, screen_of,
  table_of, text,
}

fn cells() -> Query { by_role(:cell) }

fn buttons() -> Query { by_role(:button) }

fn delete(id: Str) -> Node { cell_of([button(id, "Delete")]) }

fn files() -> Node {
  first = [cell(text: "Report"), cell(text: "Ann"), delete("d1")]
  second = [cell(text: "Ann"), cell(text: "Bob"), delete("d2")]
  table_of([
    row([header("Name"), header("Owner"), header("Actions")]),
    Node {
      role: :group,
      children: [Node { ..row(first), id: "r1" }, Node { ..row(second.map(in_wrapper)), id: "r2" }],
    },
  ])
}

test "a column has its header, its cells and all that's inside them" {
  screen = screen_of([files()])
  expect screen.find_all(cells().in_column("owner")).map(found => found.name) == ["Ann", "Bob"]
  expect screen.find(by_role(:column_header).in_column("Owner")).name == "Owner"
  expect ids(screen, buttons().in_column("Actions")) == ["d1", "d2"]
  expect ids(screen, buttons().in_column("Act", :part)) == ["d1", "d2"]
  expect ids(screen, buttons().in_column(each("Act", "Owner"))) == []
  expect ids(screen, buttons().inside(cells().in_column("Actions"))) == ["d1", "d2"]
  expect ids(screen, by_role(:row).in_column("Name")) == []
}

test "a near miss says which column it isn't in" {
  expect complaint(screen_of([table_of([row([cell("a")])])]), cells().in_column("Own", :part))
    == """
      nothing matches: role cell, in column with "Own" in it
        cell #a: it isn't in column with "Own" in it
      """
}

fn regions() -> Screen {
  screen_of([
    Node {
      role: :grid,
      children: [
        row([header("Region"), header("2026", 2)]),
        row([header(""), header("Sales"), header("Costs")]),
        row([Node { role: :row_header, text: "North" }, cell("s"), cell("c")]),
        row([cell("t", column_span: 2), cell("u"), cell("v")]),
      ],
    },
  ])
}

test "a cell is in every column that it covers, and a header names every one" {
  expect ids(regions(), cells().in_column("2026")) == ["s", "c", "t", "u"]
  expect ids(regions(), cells().in_column("Sales")) == ["s", "t"]
  expect ids(regions(), cells().in_column("Costs")) == ["c", "u"]
  expect ids(regions(), cells().in_column("Region")) == ["t"]
  expect ids(regions(), cells().in_column("North")) == []
}

fn owners(take first_owner: Node) -> Screen {
  screen_of([
    table_of([
      hidden(row([header("Old"), header("Older")])),
      row([header("Name"), hidden(header("Key")), header("Owner")]),
      row([cell("n1"), hidden(cell("k1")), hidden(cell("x1")), first_owner]),
      hidden(row([cell("n2"), hidden(cell("k2")), cell("o2")])),
    ]),
  ])
}

test "a hidden cell takes no place, and a hidden row's headers name nothing" {
  (screen, all) = (owners(cell("o1")), cells().including(:hidden))
  expect ids(screen, cells().in_column("Owner")) == ["o1"]
  expect ids(screen, all.in_column("Owner")) == ["o1", "o2"]
  expect ids(screen, each(cells(), all).in_column(each("Key", "Old"))) == []
}

fn with_phone() -> Screen {
  owners(Node { ..cell("o1"), children: [table_of([row([header("Phone")]), row([cell("p")])])] })
}

test "a nested table's cell is in its own column and in the outer one" {
  expect ids(with_phone(), cells().in_column("Owner")) == ["o1", "p"]
  expect ids(with_phone(), cells().in_column("Phone")) == ["p"]
  expect ids(with_phone(), cells().in_column("Name")) == ["n1"]
}

test "hiding a node around a cell or a row is like hiding that, but a hidden table keeps its columns" {
  table = table_of([
    hidden(in_wrapper(row([header("Old")]))),
    row([header("Name")]),
    row([hidden(in_wrapper(cell("a"))), cell("b")]),
  ])

  screen = screen_of([each(table, hidden(table), hidden(in_wrapper(table)))])
  expect ids(screen, cells().including(:hidden).in_column("Name")) == ["b"]
  expect ids(screen, cells().including(:hidden).in_column("Old")) == []
}

test "a header may be in any row, and names the columns of its own table alone" {
  screen = screen_of([
    table_of([row([cell("a"), cell("b")]), row([header("Total")])]),
    table_of([row([cell("c"), header("Total")]), row([cell("d"), cell("e")])]),
  ])

  expect ids(screen, cells().in_column("Total")) == ["a", "e"]
}

test "a cell with no row, or whose row has no table, is in no column" {
  screen = screen_of([
    row([header("Name")]),
    row([cell("a")]),
    table_of([row([header("Name")]), cell("b"), row([row([cell("c")]), cell("d")])]),
  ])

  expect ids(screen, cells().in_column("Name")) == ["d"]
}

test "a span of less than 1 is 1, and the largest spans add up" {
  span = each(Int.min_value(), -1, 0, 1, 1_000_000_000_000, Int.max_value())
  width = max(span, 1)
  screen = screen_of([
    table_of([
      row([header("A", span), header("B", span), header("C", span), header("D")]),
      row([cell("a", "", width), cell("b", "", width), cell("c", "", width), cell("d"), cell("e")]),
    ]),
  ])

  name = each("a", "b", "c", "d")
  expect ids(screen, cells().in_column(name)) == [name]
  expect screen.find_all(cells()).map(found => found.column) == ["A", "B", "C", "D", none]
}

test "a row is found by what it shows in one column" {
  screen = screen_of([files()])
  expect ids(screen, buttons().in_row_with("Owner", "Ann")) == ["d1"]
  expect ids(screen, buttons().in_row_with("Name", "Ann")) == ["d2"]
  expect ids(screen, by_role(:row).in_row_with("Owner", "Bo", :part)) == ["r2"]
  expect ids(screen, by_role(:row).in_row_with("Owner", "Bo")) == []
  expect ids(screen, by_role(:row).in_row_with("Own", "Bob", :part)) == []
  expect ids(screen, buttons().inside(by_role(:row).in_row_with("owner", "BOB"))) == ["d2"]
}

test "a near miss says which column and which row it isn't in" {
  query = buttons().in_column("Name").in_row_with("Owner", "Zed")
  reasons = `it isn't in column "Name"; it isn't in row showing text "Zed" in column "Owner"`
  expect complaint(screen_of([files()]), query) == """
    nothing matches: role button, in column "Name", in row showing text "Zed" in column "Owner"
      button "Delete" #d1 in row "Report Ann Delete" in column "Actions": {reasons}
      button "Delete" #d2 in row "Ann Bob Delete" in column "Actions": {reasons}
    """
  expect "{buttons().in_row_with("Owner", "Bo", :part)}"
    == `role button, in row showing text with "Bo" in it in column "Owner"`
}

test "a nested table's cell doesn't speak for the outer row" {
  inner = table_of([row([header("Phone")]), row([cell("p", "555")])])
  screen = owners(Node { ..cell("o1"), children: [inner] })
  expect ids(screen, cells().in_row_with("Phone", "555")) == ["p"]
  expect ids(screen, cells().in_row_with("Owner", "555")) == ["n1", "o1", "p"]
}

test "a row on screen isn't found by what's hidden in it, and a hidden row has to be asked for" {
  screen = screen_of([
    table_of([
      row([header("Name"), header("Actions")]),
      row([hidden(cell("key", "Ann")), cell("a", "Bob"), delete("d1")]),
      row([Node { ..cell("b"), children: [hidden(text("Ann"))] }, delete("d2")]),
      hidden(row([cell("c", "Ann"), delete("d3")])),
    ]),
  ])

  expect ids(screen, buttons().in_row_with("Name", "Ann")) == []
  expect ids(screen, buttons().in_row_with("Name", "Ann").including(:hidden)) == ["d3"]
}

test "an element prints its container, then its column, and then its heading" {
  query = cells().in_column("Owner").in_row_with("Name", "Report")
  line = `cell "Ann" in row "Report Ann Delete" in column "Owner"`
  expect "{screen_of([files()]).find(query)}" == line
  expect "{screen_of([heading("Files"), files()]).find(query)}" == "{line} under \"Files\""
}

test "an element's column is the last named header of its cell's first column" {
  expect regions().find_all(cells()).map(found => found.column)
    == ["Sales", "Costs", "Region", "Costs", none]
  expect regions().find(by_role(:column_header).named("2026")).column == "Sales"
  expect regions().find_all(by_role(:row)).all(found => found.column is none)
}

test "an element's column is that of the innermost cell, even if that has none" {
  expect with_phone().find(by_id("p")).column == "Phone"
  expect with_phone().find(by_role(:table).in_column("Owner")).column == "Owner"
  screen = owners(Node { ..cell("o1"), children: [table_of([row([cell("p")])])] })
  expect screen.find(by_id("p").in_column("Owner")).column is none
  expect screen.find(by_id("k1").including(:hidden)).column is none
}
