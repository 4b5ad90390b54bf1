// Why no popup on screen is inside a hidden node.

part of popups

// Whatever counts as inside a hidden node is hidden.
pub proof fn hidden_passes_inward(tree: Tree, at: Int, outer: Int) {
  claim if tree.inherits(outer, :hidden) and counts_as_inside(tree, at, outer) {
    tree.inherits(at, :hidden)
  }

  prove every steps: Steps {
    if tree.inherits(outer, :hidden) and leads_to(tree, all_openers(tree), at, outer, steps.count) {
      tree.inherits(at, :hidden)
    }
  } by {
    hidden_in_steps(tree, at, outer, steps.count)
  }
}

proof fn hidden_in_steps(tree: Tree, at: Int, outer: Int, count: Int) {
  require tree.inherits(outer, :hidden)
  decreases max(count, 0)
  claim if leads_to(tree, all_openers(tree), at, outer, count) { tree.inherits(at, :hidden) }

  if count > 0 and tree.entries.get(at) is some(entry) {
    if entry.parent is some(parent) { hidden_in_steps(tree, parent, outer, count - 1) }

    if opener_of(tree, at) is some(opener) { hidden_in_steps(tree, opener, outer, count - 1) }
  }
}
