// Which columns each cell of a table covers, and which headers name them.

part columns_spec, columns_lemmas

import ./node { Role }
import ./tree { Tree, state_passes_down }

// Only the cells that take a place in a table are listed, in reading order.
pub type Columns { cells: List<Cell> }

data Cell {
  at: Size,
  row: Size,
  start: Column,
  end: Column,      // The column that follows its last.
  is_header: Bool,  // Whether it names the columns that it covers.
}

// A table's position, and a column's index in it. Every span may be the largest Int, so columns
// are only ever compared, and never listed.
type Column = (Size, i128)

// The nearest cell, row, table or grid around a node, and whether the node is hidden within that.
data Holder { at: Size, hides_it: Bool }

pub fn Columns.new(tree: Tree) -> Columns {
  claim result.describes(tree)

  holders = holders_of(tree)
  var cells = List<Cell>(), row_widths = List.filled(tree.size(), i128(0))
  for at, holder in holders {
    invariant every i, width in row_widths {
      table_around(tree, i) is none or width == width_before(tree, i, at)
    }

    invariant lists_cells(cells, tree, at)

    row = holder else continue
    table = holders[row.at] else continue
    node = tree.node(at)
    if not is_cell(node.role) or row.hides_it { continue }
    if tree.node(row.at).role != :row or tree.node(table.at).role is not :table | :grid { continue }

    start = (table.at, row_widths[row.at])
    row_widths[row.at] += max(node.column_span, 1)
    end = (table.at, row_widths[row.at])
    is_header = node.role == :column_header and not table.hides_it
    cells.push(Cell { at, row: row.at, start, end, is_header })
  }

  Columns { cells }
}

fn holders_of(tree: Tree) -> List<Holder?> {
  claim result.size == tree.size()
  claim every at, holder in result { is_holder_of(tree, at, holder) }

  var holders = List<Holder?>()
  for entry in tree.entries {
    holder: Holder? = match entry.parent {
      some(parent) if is_table_part(tree.node(parent).role) => Holder {
        at: parent,
        hides_it: false,
      }
      some(parent) => holders[parent]
      none => none
    }

    is_marked = entry.node.states.has(:hidden)
    holders.push(holder.map(outer => Holder { ..outer, hides_it: outer.hides_it or is_marked }))
  }

  holders
}

// For each node, whether it's a cell in a column that a marked header names.
pub fn Columns.which_are_headed(self, tree: Tree, marks: [Bool]) -> List<Bool> {
  proved require @describes(tree) and marks.size == tree.size()
  claim result.size == tree.size()
  claim every at in 0..tree.size() {
    result[at] == any header in 0..tree.size() { marks[header] and is_headed_by(tree, at, header) }
  }

  var is_headed = List.filled(tree.size(), false)
  is_overlapped = which_overlap(@cells, @marked_headers(marks))
  for i, cell in @cells {
    invariant every at in 0..tree.size() {
      is_headed[at] == any done in 0..i { @cells[done].at == at and is_overlapped[done] }
    }

    if is_overlapped[i] { is_headed[cell.at] = true }
  }

  is_headed
}

// For each cell, whether it shares a column with one of the headers.
fn which_overlap(cells: [Cell], headers: [Cell]) -> List<Bool> {
  proved require is_left_to_right(headers)
  claim result.size == cells.size
  claim every i, cell in cells {
    result[i] == any header in headers { header.start < cell.end and cell.start < header.end }
  }

  // For each header, the furthest that it or an earlier one reaches.
  var furthest = List<Column>()
  for i, header in headers {
    invariant every done in 0..i {
      every earlier in 0..done + 1 { headers[earlier].end <= furthest[done] }
    }

    invariant every done in 0..i {
      any earlier in 0..done + 1 { headers[earlier].end == furthest[done] }
    }

    furthest.push(if furthest.last() is some(end) and end > header.end { end } else { header.end })
  }

  cells.map(cell => {
    begun = headers.partition_point(header => header.start < cell.end)
    begun > 0 and furthest[begun - 1] > cell.start
  })
}

// For each node, whether it's a table's row in which a marked cell takes a place.
pub fn Columns.which_rows_have(self, tree: Tree, marks: [Bool]) -> List<Bool> {
  proved require @describes(tree) and marks.size == tree.size()
  claim result.size == tree.size()
  claim every row in 0..tree.size() {
    result[row] == any at in 0..tree.size() {
      marks[at] and row_of(tree, at) == row and table_of(tree, at) is not none
    }
  }

  var has_marked = List.filled(tree.size(), false)
  for i, cell in @cells {
    invariant every row in 0..tree.size() {
      has_marked[row] == any done in 0..i { @cells[done].row == row and marks[@cells[done].at] }
    }

    if marks[cell.at] { has_marked[cell.row] = true }
  }

  has_marked
}

// For each node, the last marked header of the first column of the innermost cell that it is, or is
// in.
pub fn Columns.last_over(self, tree: Tree, marks: [Bool]) -> List<Size?> {
  proved require @describes(tree) and marks.size == tree.size()
  claim terminates

  headers = @marked_headers(marks)
  var last = List<Size?>.filled(tree.size(), none)
  if headers.is_empty() { return last }

  // Going from left to right, a header that has ended is of no use to any later cell.
  var begun = Heap<Cell>(), next = 0
  for cell in @cells.sorted_by(cell => cell.start) {
    while next < headers.size and headers[next].start <= cell.start {
      begun.push(headers[next], is_later)
      next += 1
    }

    while begun.peek() is some(header) and header.end <= cell.start {
      decreases begun.size

      begun.pop(is_later)
    }

    last[cell.at] = begun.peek()?.at
  }

  for at, entry in tree.entries {
    if not is_cell(entry.node.role) and entry.parent is some(parent) { last[at] = last[parent] }
  }

  last
}

fn is_later(a: Cell, b: Cell) -> Bool { a.at > b.at }

// They're in the order of their first columns.
fn Columns.marked_headers(self, marks: [Bool]) -> List<Cell> {
  proved require every cell in @cells { cell.at < marks.size }
  claim is_left_to_right(result)
  claim every header in result { @cells.has(header) and header.is_header and marks[header.at] }
  claim every cell in @cells {
    if cell.is_header and marks[cell.at] { result.has(cell) }
  }

  @cells.filter(cell => cell.is_header and marks[cell.at]).sorted_by(header => header.start)
}

fn is_cell(role: Role) -> Bool { role is :cell | :row_header | :column_header }

fn is_table_part(role: Role) -> Bool { is_cell(role) or role is :row | :table | :grid }
