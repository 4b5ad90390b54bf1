// A screen's nodes as one list in reading order, where a node is known by its position. Walking a
// list needs no recursion, so a screen can be nested to any depth.

import ./node { Node, State }

pub data Entry {
  node: Node,  // It has no children, since they have entries of their own.
  parent: Size?,
  descendant_count: Size = 0,  // A node's descendants come straight after it.
}

pub type Tree { pub readonly entries: List<Entry> }
  claim parents_come_first(@entries)

spec fn parents_come_first(entries: [Entry]) -> Bool {
  every at, entry in entries {
    if entry.parent is some(parent) { parent < at }
  }
}

data Pending { node: Node, parent: Size? }

pub fn Tree.new(take root: Node) -> Tree {
  claim terminates

  var entries = List<Entry>(), pending: List<Pending> = [Pending { node: root, parent: none }]
  while not pending.is_empty() {
    decreases pending.sum(next => node_count(next.node))

    Pending { node: whole, parent } = pending.pop() else break
    var node = whole
    var children = replace(edit node.children, [])
    while children.pop() is some(child) {
      pending.push(Pending { node: child, parent: entries.size })
    }

    entries.push(Entry { node, parent })
  }

  for at in reverse 0..entries.size {
    if entries[at].parent is some(parent) {
      entries[parent].descendant_count += 1 + entries[at].descendant_count
    }
  }

  Tree { entries }
}

spec fn node_count(node: Node) -> Int {
  claim result >= 1

  1 + node.children.sum(child => node_count(child))
}

pub fn Tree.size(self) -> Size { @entries.size }

pub fn Tree.node(self, at: Size) -> read Node { @entries[at].node }

pub fn Tree.parent(self, at: Size) -> Size? { @entries[at].parent }

// The position that follows a node's last descendant.
pub fn Tree.end(self, at: Size) -> Size { at + 1 + @entries[at].descendant_count }

// Whether the node at `at` is `outer`, or is inside it.
pub fn Tree.holds(self, outer: Size, at: Size) -> Bool { outer <= at < @end(outer) }

// For each node, whether it's marked or is inside a node that is.
pub fn Tree.spread_down(self, marks: [Bool]) -> List<Bool> {
  require marks.size == @size()
  claim result.size == @size()
  claim every at in 0..@size() {
    result[at] == any outer in 0..@size() { marks[outer] and @is_within(at, outer) }
  }

  var covered = List<Bool>()
  for at, entry in @entries {
    covered.push(marks[at] or (entry.parent is some(parent) and covered[parent]))
  }

  covered
}

// For each node, whether it's marked or has a descendant that is.
pub fn Tree.spread_up(self, take marks: List<Bool>) -> List<Bool> {
  require marks.size == @size()

  for at, entry in reverse @entries {
    if marks[at] and entry.parent is some(parent) { marks[parent] = true }
  }

  marks
}

// For each node, whether it's inside a node that's marked. Its own mark doesn't count.
pub fn Tree.which_are_inside(self, marks: [Bool]) -> List<Bool> {
  require marks.size == @size()
  claim result.size == @size()
  claim every at in 0..@size() {
    result[at] == any outer in 0..@size() { marks[outer] and @is_inside(at, outer) }
  }

  covered = @spread_down(marks)
  @entries.map(entry => entry.parent is some(parent) and covered[parent])
}

// Whether `outer` is one of the ancestors of the node at `at`.
pub spec fn Tree.is_inside(self, at: Int, outer: Int) -> Bool {
  @entries.get(at) is some(entry) and entry.parent is some(parent) and @is_within(parent, outer)
}

// Whether `outer` is the node at `at`, or one of its ancestors.
pub spec fn Tree.is_within(self, at: Int, outer: Int) -> Bool {
  decreases max(at, 0)

  entry = @entries.get(at) else return false
  at == outer or (entry.parent is some(parent) and parent < at and @is_within(parent, outer))
}

// For each node, whether it has the state or is inside a node that does.
pub fn Tree.inherit(self, state: State) -> List<Bool> {
  claim result.size == @size()
  claim every at in 0..@size() { result[at] == @inherits(at, state) }

  @spread_down(@entries.map(entry => entry.node.states.has(state)))
}

pub spec fn Tree.inherits(self, at: Int, state: State) -> Bool {
  any outer in 0..@entries.size {
    @entries[outer].node.states.has(state) and @is_within(at, outer)
  }
}
