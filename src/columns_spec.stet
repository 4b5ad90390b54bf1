// What it means for a cell to be in a header's column. None of this calls the code that lays tables
// out.

part of columns

// Whether the node at `at` is a cell that covers a column that `header` names.
pub spec fn is_headed_by(tree: Tree, at: Int, header: Int) -> Bool {
  table_of(tree, at) is some(table)
    and table_of(tree, header) == table
    and names_its_columns(tree, header)
    and first_column(tree, header) < first_column(tree, at) + span_of(tree, at)
    and first_column(tree, at) < first_column(tree, header) + span_of(tree, header)
}

spec fn names_its_columns(tree: Tree, at: Int) -> Bool {
  role_of(tree, at) == :column_header
    and row_of(tree, at) is some(row)
    and table_of(tree, at) is some(table)
    and not is_hidden_within(tree, row, table)
}

// The row in which a cell takes a place.
pub spec fn row_of(tree: Tree, at: Int) -> Int? {
  if role_of(tree, at) is not some(:cell | :row_header | :column_header) { return none }
  row = try part_around(tree, at)
  if role_of(tree, row) == :row and not is_hidden_within(tree, at, row) { row } else { none }
}

// The table or grid in which a cell takes a place.
pub spec fn table_of(tree: Tree, at: Int) -> Int? { table_around(tree, try row_of(tree, at)) }

spec fn table_around(tree: Tree, row: Int) -> Int? {
  table = try part_around(tree, row)
  if role_of(tree, table) is some(:table | :grid) { table } else { none }
}

spec fn first_column(tree: Tree, at: Int) -> Int {
  row = row_of(tree, at) else return 0
  width_before(tree, row, at)
}

// How many columns a row's cells cover, up to the position `end`.
spec fn width_before(tree: Tree, row: Int, end: Int) -> Int {
  decreases max(end, 0)

  if end <= 0 { return 0 }
  width_before(tree, row, end - 1)
    + if row_of(tree, end - 1) == row { span_of(tree, end - 1) } else { 0 }
}

spec fn span_of(tree: Tree, at: Int) -> Int {
  if tree.entries.get(at) is some(entry) and entry.node.column_span > 1 {
    entry.node.column_span
  } else {
    1
  }
}

// The nearest cell, row, table or grid that a node is inside.
spec fn part_around(tree: Tree, at: Int) -> Int? {
  decreases max(at, 0)
  claim if result is some(outer) { 0 <= outer < at and tree.is_within(at, outer) }

  parent = try (try tree.entries.get(at)).parent
  if is_part(tree, parent) { parent } else { part_around(tree, parent) }
}

spec fn is_part(tree: Tree, at: Int) -> Bool {
  role_of(tree, at) is some(:cell | :row_header | :column_header | :row | :table | :grid)
}

// Whether a node is marked hidden, or is in a node so marked that's inside `outer`.
spec fn is_hidden_within(tree: Tree, at: Int, outer: Int) -> Bool {
  any between in outer + 1..at + 1 {
    tree.entries.get(between) is some(entry)
      and entry.node.states.has(:hidden)
      and tree.is_within(at, between)
  }
}

spec fn role_of(tree: Tree, at: Int) -> Role? { (try tree.entries.get(at)).node.role }
