// Which columns each cell of a table covers, and which headers name them.

part columns_spec

import ./node { Role }
import ./tree { Tree }

// Only the cells that take a place in a table are listed, in reading order.
pub type Columns { cells: List<Cell> }

data Cell {
  at: Size,
  row: Size,
  start: Column,
  end: Column,      // The column that follows its last.
  is_header: Bool,  // Whether it names the columns that it covers.
}

// A table's position, and a column's index in it. Every span may be the largest Int, so columns
// are only ever compared, and never listed.
type Column = (Size, i128)

pub fn Columns.new(tree: Tree) -> Columns {
  holders = tree.nearest_around(tree.entries.map(entry => is_table_part(entry.node.role)))
  is_hidden = which_are_hidden_in(tree, holders)
  var cells = List<Cell>(), row_widths = List.filled(tree.size(), i128(0))
  for at, entry in tree.entries {
    if not is_cell(entry.node.role) or is_hidden[at] { continue }
    row = holders[at] else continue
    table = holders[row] else continue
    if tree.node(row).role != :row or tree.node(table).role is not :table | :grid { continue }

    first = row_widths[row]
    row_widths[row] += max(entry.node.column_span, 1)
    is_header = entry.node.role == :column_header and not is_hidden[row]
    cells.push(Cell { at, row, start: (table, first), end: (table, row_widths[row]), is_header })
  }

  Columns { cells }
}

// For each node, whether it's marked hidden, or is in a node so marked that's inside its holder.
fn which_are_hidden_in(tree: Tree, holders: [Size?]) -> List<Bool> {
  is_marked = tree.entries.map(entry => entry.node.states.has(:hidden))
  marked_around = tree.nearest_around(is_marked)
  List.filled_by(tree.size(), at => {
    is_marked[at]
      or (marked_around[at] is some(outer) and holders[at] is some(holder) and outer > holder)
  })
}

// For each node, whether it's a cell in a column that a marked header names.
pub fn Columns.which_are_headed(self, marks: [Bool]) -> List<Bool> {
  headers = @marked_headers(marks)

  // For each header, the furthest that it or an earlier one reaches.
  var furthest = List<Column>()
  for header in headers {
    furthest.push(if furthest.last() is some(end) and end > header.end { end } else { header.end })
  }

  var is_headed = List.filled(marks.size, false)
  for cell in @cells {
    begun = headers.partition_point(header => header.start < cell.end)
    if begun > 0 and furthest[begun - 1] > cell.start { is_headed[cell.at] = true }
  }

  is_headed
}

// For each node, whether it's a table's row in which a marked cell takes a place.
pub fn Columns.which_rows_have(self, marks: [Bool]) -> List<Bool> {
  var has_marked = List.filled(marks.size, false)
  for cell in @cells {
    if marks[cell.at] { has_marked[cell.row] = true }
  }

  has_marked
}

// For each node, the last marked header of the first column of the innermost cell that it is, or is
// in.
pub fn Columns.last_over(self, tree: Tree, marks: [Bool]) -> List<Size?> {
  claim terminates

  headers = @marked_headers(marks)
  var last = List<Size?>.filled(tree.size(), none), begun = Heap<Cell>(), next = 0

  // Going from left to right, a header that has ended is of no use to any later cell.
  for cell in @cells.sorted_by(cell => cell.start) {
    while next < headers.size and headers[next].start <= cell.start {
      begun.push(headers[next], is_later)
      next += 1
    }

    while begun.peek() is some(header) and header.end <= cell.start { begun.pop(is_later) }
    last[cell.at] = begun.peek()?.at
  }

  for at, entry in tree.entries {
    if not is_cell(entry.node.role) and entry.parent is some(parent) { last[at] = last[parent] }
  }

  last
}

fn is_later(a: Cell, b: Cell) -> Bool { a.at > b.at }

// They're in the order of their first columns.
fn Columns.marked_headers(self, marks: [Bool]) -> List<Cell> {
  @cells.filter(cell => cell.is_header and marks[cell.at]).sorted_by(header => header.start)
}

fn is_cell(role: Role) -> Bool { role is :cell | :row_header | :column_header }

fn is_table_part(role: Role) -> Bool { is_cell(role) or role is :row | :table | :grid }
