// Which nodes have each id, for label links and `opened_by` to look up.

import ./tree { Tree }

pub type Ids {
  holders: Map<Text, List<Size>>,  // For each id, the nodes that have it, in reading order.
}

pub fn Ids.new(tree: Tree) -> Ids {
  claim result.describes(tree)

  var holders = Map<Text, List<Size>>()
  for at, entry in tree.entries {
    invariant every id, nodes in holders { nodes.size > 0 and first_with_id(tree, id) == nodes[0] }
    invariant every done in 0..at {
      if tree.entries[done].node.id is some(id) { holders.has(id) }
    }

    if entry.node.id is some(id) { holders.get_or_insert(id, []).push(at) }
  }

  Ids { holders }
}

// If nodes share an id, it leads to the first, as it does in a browser.
pub fn Ids.first(self, id: Str) -> Size? { (try @holders.get(id)).first() }

pub fn Ids.is_shared(self, id: Str) -> Bool { @holders.get(id) is some(nodes) and nodes.size > 1 }

pub spec fn Ids.describes(self, tree: Tree) -> Bool {
  (every id, nodes in @holders { nodes.size > 0 and first_with_id(tree, id) == nodes[0] })
    and every entry in tree.entries {
      if entry.node.id is some(id) { @holders.has(id) }
    }
}

pub spec fn first_with_id(tree: Tree, id: Str) -> Int? {
  tree.entries.find_where(entry => entry.node.id == id)
}
