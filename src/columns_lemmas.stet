// Why the list of cells says all that the rules do about columns.

part of columns

pub spec fn Columns.describes(self, tree: Tree) -> Bool { lists_cells(@cells, tree, tree.size()) }

// Whether these are the cells before the position `end` that take a place in a table.
spec fn lists_cells(cells: [Cell], tree: Tree, end: Int) -> Bool {
  (every cell in cells { cell.at < end and cell.is_true_of(tree) }) and every at in 0..end {
    table_of(tree, at) is none or any cell in cells { cell.at == at }
  }
}

spec fn Cell.is_true_of(self, tree: Tree) -> Bool {
  row_of(tree, @at) == @row
    and table_of(tree, @at) == @start.0
    and @end.0 == @start.0
    and @start.1 == first_column(tree, @at)
    and @end.1 == @start.1 + span_of(tree, @at)
    and @is_header == names_its_columns(tree, @at)
}

spec fn is_holder_of(tree: Tree, at: Int, holder: Holder?) -> Bool {
  outer = holder else return part_around(tree, at) is none
  part_around(tree, at) == outer.at and outer.hides_it == is_hidden_within(tree, at, outer.at)
}

spec fn is_left_to_right(cells: [Cell]) -> Bool {
  every i in 0..cells.size {
    every earlier in 0..i { cells[earlier].start <= cells[i].start }
  }
}

// A hidden cell takes no place in a row that's on screen, so it moves no other cell.
pub proof fn hidden_cells_stay_off_screen(tree: Tree, cell: Int) {
  require tree.inherits(cell, :hidden)
  claim if row_of(tree, cell) is some(row) { tree.inherits(row, :hidden) }
}

// A hidden header names the column of no cell that's on screen.
pub proof fn hidden_headers_stay_off_screen(tree: Tree, header: Int, at: Int) {
  require tree.inherits(header, :hidden) and is_headed_by(tree, at, header)
  claim tree.inherits(at, :hidden)

  if row_of(tree, at) is some(row) and table_of(tree, at) is some(table) {
    state_passes_down(tree, :hidden, row, table)
    state_passes_down(tree, :hidden, at, row)
  }
}
