// A screen's nodes as one list in reading order, where a node is known by its position. Walking a
// list needs no recursion, so a screen can be nested to any depth.

part tree_lemmas

import ./node { Node, State }

pub data Entry {
  node: Node,  // It has no children, since they have entries of their own.
  parent: Size?,
  descendant_count: Size = 0,  // A node's descendants come straight after it.
}

pub type Tree {
  pub readonly entries: List<Entry>,
  hidden: List<Bool>,  // For each node, whether it's marked hidden or is inside one that is.
}
  claim parents_come_first(@entries)
  claim descendants_come_next(@entries)
  claim @hidden.size == @entries.size
  claim every at, is_hidden in @hidden { is_hidden == inherits_state(@entries, at, :hidden) }

spec fn parents_come_first(entries: [Entry]) -> Bool {
  every at, entry in entries {
    if entry.parent is some(parent) { parent < at }
  }
}

// Counting a node's descendants and following parents agree on what's inside it.
spec fn descendants_come_next(entries: [Entry]) -> Bool {
  every outer, entry in entries {
    outer + entry.descendant_count < entries.size and every at in 0..entries.size {
      lies_within(entries, at, outer) == (outer <= at <= outer + entry.descendant_count)
    }
  }
}

data Pending { node: Node, parent: Size? }

pub fn Tree.new(take root: Node) -> Tree {
  claim terminates
  claim result.lists(old root)

  spec places = reading_order(root, none, 0)
  proof is_outline(root)
  var entries = flatten(root)
  count_descendants(edit entries, proof_only(places))
  prove every outer in 0..entries.size {
    every at in 0..entries.size {
      lies_within(entries, at, outer) == (outer <= at < end_of(places, outer))
    }
  } by {
    parents_agree_with_ends(entries, places, at, outer)
  }

  hidden = spread_down(entries, entries.map(entry => entry.node.states.has(:hidden)))
  Tree { entries, hidden }
}

// Lists the nodes with their parents, and leaves their descendants uncounted.
fn flatten(take root: Node) -> List<Entry> {
  spec places = reading_order(old root, none, 0)

  claim result.size == places.size
  claim every at, entry in result { entry.is_for(places[at]) and entry.descendant_count == 0 }

  var entries = List<Entry>(), pending: List<Pending> = [Pending { node: root, parent: none }]
  while not pending.is_empty() {
    decreases pending.sum(next => node_count(next.node))
    invariant entries.size <= places.size
      and places[entries.size..] == still_to_list(pending, entries.size)
    invariant every at, entry in entries {
      entry.is_for(places[at]) and entry.descendant_count == 0
    }

    Pending { node: whole, parent } = pending.pop() else break
    spec next = entries.size + 1
    prove next <= places.size
      and places[entries.size].node == whole
      and places[entries.size].parent == parent
    var node = whole
    var children = replace(edit node.children, [])
    while children.pop() is some(child) {
      invariant places[next..]
        == side_by_side(children, entries.size, next)
          + still_to_list(pending, next + total_count(children))

      pending.push(Pending { node: child, parent: entries.size })
    }

    entries.push(Entry { node, parent })
  }

  entries
}

fn count_descendants(edit entries: List<Entry>, places: ProofOnly<[Place]>) {
  proved require entries.size == places.size and is_nested(places)
  proved require every at, entry in entries {
    entry.is_for(places[at]) and entry.descendant_count == 0
  }

  claim entries.size == places.size
  claim every at, entry in entries {
    entry.is_for(places[at]) and 1 + entry.descendant_count == node_count(places[at].node)
  }

  for at in reverse 0..entries.size {
    invariant every i, entry in entries { has_counted(places, i, entry.descendant_count, at) }

    if entries[at].parent is some(parent) {
      proof is_next_to_count(
        places,
        parent,
        entries[parent].descendant_count,
        at,
        entries[at].descendant_count,
      )
      entries[parent].descendant_count += 1 + entries[at].descendant_count
    }
  }

  prove every at, entry in entries {
    1 + entry.descendant_count == node_count(places[at].node)
  } by {
    is_fully_counted(places, at, entry.descendant_count, 0)
  }
}

// Whether this has just the nodes under `root`, in reading order, each with its own fields, parent
// and number of descendants.
pub spec fn Tree.lists(self, root: Node) -> Bool {
  places = reading_order(root, none, 0)
  @entries.size == places.size and every at, entry in @entries {
    entry.is_for(places[at]) and 1 + entry.descendant_count == node_count(places[at].node)
  }
}

// A node as the user gave it, with its children, and its parent's position.
spec data Place { node: Node, parent: Int? }

spec fn Entry.is_for(self, place: Place) -> Bool {
  @node == Node { ..place.node, children: [] } and @parent == place.parent
}

// A node that's at position `at`, and then all that's inside it.
spec fn reading_order(node: Node, parent: Int?, at: Int) -> [Place] {
  decreases (node_count(node), 0)
  claim result.size == node_count(node)

  [Place { node, parent }] + side_by_side(node.children, at, at + 1)
}

// Siblings, of which the first is at position `at`, each followed by all that's inside it.
spec fn side_by_side(nodes: [Node], parent: Int, at: Int) -> [Place] {
  decreases (total_count(nodes), 1)
  claim result.size == total_count(nodes)

  last = nodes.last() else return []
  earlier = nodes[..nodes.size - 1]
  side_by_side(earlier, parent, at) + reading_order(last, parent, at + total_count(earlier))
}

spec fn total_count(nodes: [Node]) -> Int {
  claim result >= 0

  nodes.sum(node => node_count(node))
}

spec fn node_count(node: Node) -> Int {
  claim result >= 1

  1 + node.children.sum(child => node_count(child))
}

pub fn Tree.size(self) -> Size { @entries.size }

pub fn Tree.node(self, at: Size) -> read Node { @entries[at].node }

pub fn Tree.parent(self, at: Size) -> Size? { @entries[at].parent }

// Whether a node is marked hidden, or is mounted in one that is.
pub fn Tree.is_hidden(self, at: Size) -> Bool {
  claim result == @inherits(at, :hidden)

  @hidden[at]
}

// The position that follows a node's last descendant.
pub fn Tree.end(self, at: Size) -> Size {
  claim at < result <= @size()
  claim every inner in 0..@size() { @is_within(inner, at) == (at <= inner < result) }

  at + 1 + @entries[at].descendant_count
}

// Whether the node at `at` is `outer`, or is inside it.
pub fn Tree.holds(self, outer: Size, at: Size) -> Bool {
  claim if at < @size() and outer < @size() { result == @is_within(at, outer) }

  outer <= at < @end(outer)
}

// For each node, whether it's marked or is inside a node that is.
pub fn Tree.spread_down(self, marks: [Bool]) -> List<Bool> {
  require marks.size == @size()
  claim result.size == @size()
  claim every at in 0..@size() {
    result[at] == any outer in 0..@size() { marks[outer] and @is_within(at, outer) }
  }

  spread_down(@entries, marks)
}

fn spread_down(entries: [Entry], marks: [Bool]) -> List<Bool> {
  proved require marks.size == entries.size and parents_come_first(entries)
  claim result.size == entries.size
  claim every at in 0..entries.size {
    result[at] == any outer in 0..entries.size { marks[outer] and lies_within(entries, at, outer) }
  }

  var covered = List<Bool>()
  for at, entry in entries {
    covered.push(marks[at] or (entry.parent is some(parent) and covered[parent]))
  }

  covered
}

// For each node, whether it's marked or has a descendant that is.
pub fn Tree.spread_up(self, take marks: List<Bool>) -> List<Bool> {
  require marks.size == @size()

  for at, entry in reverse @entries {
    if marks[at] and entry.parent is some(parent) { marks[parent] = true }
  }

  marks
}

// For each node, the nearest marked node that it's inside. Its own mark doesn't count.
pub fn Tree.nearest_around(self, marks: [Bool]) -> List<Size?> {
  require marks.size == @size()
  claim result.size == @size()
  claim every at in 0..@size() { @is_nearest_around(marks, at, result[at]) }

  var nearest = List<Size?>()
  for entry in @entries {
    nearest.push(
      if entry.parent is some(parent) and not marks[parent] {
        nearest[parent]
      } else {
        entry.parent
      }
    )
  }

  nearest
}

pub spec fn Tree.is_nearest_around(self, marks: [Bool], at: Int, nearest: Int?) -> Bool {
  (if nearest is some(found) {
    0 <= found < at and marks.get(found) == true and @is_within(at, found)
  })
    and every outer in 0..at {
      if marks.get(outer) == true and @is_within(at, outer) {
        nearest is some(found) and outer <= found
      }
    }
}

// Whether `outer` is one of the ancestors of the node at `at`.
pub spec fn Tree.is_inside(self, at: Int, outer: Int) -> Bool {
  @entries.get(at) is some(entry) and entry.parent is some(parent) and @is_within(parent, outer)
}

// Whether `outer` is the node at `at`, or one of its ancestors.
pub spec fn Tree.is_within(self, at: Int, outer: Int) -> Bool { lies_within(@entries, at, outer) }

spec fn lies_within(entries: [Entry], at: Int, outer: Int) -> Bool {
  decreases max(at, 0)

  entry = entries.get(at) else return false
  at == outer
    or (entry.parent is some(parent) and parent < at and lies_within(entries, parent, outer))
}

// For each node, whether it has the state or is inside a node that does.
pub fn Tree.inherit(self, state: State) -> List<Bool> {
  claim result.size == @size()
  claim every at in 0..@size() { result[at] == @inherits(at, state) }

  @spread_down(@entries.map(entry => entry.node.states.has(state)))
}

pub spec fn Tree.inherits(self, at: Int, state: State) -> Bool {
  inherits_state(@entries, at, state)
}

spec fn inherits_state(entries: [Entry], at: Int, state: State) -> Bool {
  any outer in 0..entries.size {
    entries[outer].node.states.has(state) and lies_within(entries, at, outer)
  }
}
