// Why a Tree lists the nodes that it was given, and why a node's descendants come straight after
// it.

part of tree

// What will be listed from position `at` on. The last of `pending` comes first.
spec fn still_to_list(pending: [Pending], at: Int) -> [Place] {
  next = pending.last() else return []
  reading_order(next.node, next.parent, at)
    + still_to_list(pending[..pending.size - 1], at + node_count(next.node))
}

spec fn end_of(places: [Place], at: Int) -> Int {
  place = places.get(at) else return at
  at + node_count(place.node)
}

// Whether these are whole subtrees, the first at position `start`, whose roots have the parent
// `top`.
spec fn is_forest(places: [Place], top: Int?, start: Int) -> Bool {
  (every at in 0..places.size { end_of(places, at) <= places.size })
    and (every at in 0..places.size {
      places[at].parent == top
        or (places[at].parent is some(parent)
          and start <= parent < start + at
          and end_of(places, at) <= end_of(places, parent - start))
    })
    and (every outer in 0..places.size {
      every at in outer + 1..places.size {
        if at < end_of(places, outer) {
          places[at].parent is some(parent)
            and parent >= start + outer
            and end_of(places, at) <= end_of(places, outer)
        }
      }
    })
}

spec fn is_nested(places: [Place]) -> Bool { is_forest(places, none, 0) }

proof fn is_outline(root: Node) {
  claim is_nested(reading_order(root, none, 0))

  subtree_is_forest(root, none, 0)
}

proof fn subtree_is_forest(node: Node, parent: Int?, at: Int) {
  decreases (node_count(node), 0)
  claim is_forest(reading_order(node, parent, at), parent, at)

  siblings_are_forest(node.children, at, at + 1)
}

proof fn siblings_are_forest(nodes: [Node], parent: Int, at: Int) {
  decreases (total_count(nodes), 1)
  claim is_forest(side_by_side(nodes, parent, at), parent, at)

  if nodes.last() is some(last) {
    earlier = nodes[..nodes.size - 1]

    // The last sibling's subtree is a forest too, and starts where the earlier ones end.
    siblings_are_forest(earlier, parent, at)
    subtree_is_forest(last, parent, at + total_count(earlier))
  }
}

// Whether `count` is the number of nodes in those children of `outer` that are at `done` or later.
// Such children fill the end of its subtree.
spec fn has_counted(places: [Place], outer: Int, count: Int, done: Int) -> Bool {
  first = end_of(places, outer) - count
  count >= 0
    and outer < first
    and (count == 0
      or (done <= first and places.get(first) is some(child) and child.parent == outer))
    and every at in done..first {
      not (places.get(at) is some(place) and place.parent == outer)
    }
}

proof fn is_fully_counted(places: [Place], at: Int, count: Int, done: Int) {
  require is_nested(places) and 0 <= at < places.size and done <= at + 1
  require has_counted(places, at, count, done)
  claim at + 1 + count == end_of(places, at)

  prove if at + 1 < end_of(places, at) { places.get(at + 1) is some(child) and child.parent == at }
}

proof fn is_next_to_count(places: [Place], parent: Int, parent_count: Int, at: Int, count: Int) {
  require is_nested(places) and 0 <= at < places.size and places[at].parent == parent
  require has_counted(places, parent, parent_count, at + 1)
    and has_counted(places, at, count, at + 1)
  claim has_counted(places, parent, parent_count + 1 + count, at)

  is_fully_counted(places, at, count, at + 1)
  end = end_of(places, at)
  prove if end < end_of(places, parent) {
    places.get(end) is some(sibling) and sibling.parent == parent
  }

  // So this child's subtree ends just where the children that were counted begin.
  prove end == end_of(places, parent) - parent_count
}

proof fn parents_agree_with_ends(entries: [Entry], places: [Place], at: Int, outer: Int) {
  require is_nested(places) and entries.size == places.size
  require every i, entry in entries { entry.parent == places[i].parent }
  require 0 <= at < places.size and 0 <= outer < places.size
  decreases at
  claim lies_within(entries, at, outer) == (outer <= at < end_of(places, outer))

  if places[at].parent is some(parent) { parents_agree_with_ends(entries, places, parent, outer) }
}

pub proof fn parent_is_around(tree: Tree, at: Int, outer: Int) {
  require 0 <= outer < tree.size() and tree.is_within(at, outer)
  decreases max(at, 0)
  claim if tree.entries[outer].parent is some(parent) { tree.is_within(at, parent) }

  if at != outer and tree.entries[at].parent is some(next) { parent_is_around(tree, next, outer) }
}

pub proof fn state_passes_down(tree: Tree, state: State, at: Int, outer: Int) {
  decreases max(at, 0)
  claim if tree.is_within(at, outer) and tree.inherits(outer, state) { tree.inherits(at, state) }
  claim if tree.is_inside(at, outer) and tree.inherits(outer, state) { tree.inherits(at, state) }

  if tree.entries.get(at) is some(entry) and entry.parent is some(parent) {
    state_passes_down(tree, state, parent, outer)
  }
}

pub proof fn within_passes_outward(tree: Tree, at: Int, middle: Int, outer: Int) {
  decreases max(at, 0)
  claim if tree.is_within(at, middle) and tree.is_within(middle, outer) {
    tree.is_within(at, outer)
  }

  if tree.entries.get(at) is some(entry) and entry.parent is some(parent) {
    within_passes_outward(tree, parent, middle, outer)
  }
}
