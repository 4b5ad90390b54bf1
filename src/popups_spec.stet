// What it means to count as inside a node. None of this calls the code that works it out.

part of popups

pub spec fn Popups.describes(self, tree: Tree) -> Bool {
  @nesting.is_complete(tree.size()) and @nesting.openers == all_openers(tree)
}

// Whether one or more steps lead from `at` to `outer`, each to a node's parent or its opener.
pub spec fn counts_as_inside(tree: Tree, at: Int, outer: Int) -> Bool {
  is_inside_by(tree, all_openers(tree), at, outer)
}

pub spec fn all_openers(tree: Tree) -> [Int?] {
  claim result.size == tree.size()
  claim every at, opener in result { opener == opener_of(tree, at) }

  range_list(0, tree.size()).map(at => opener_of(tree, at))
}

pub spec fn opener_of(tree: Tree, at: Int) -> Int? {
  opener = try first_with_id(tree, try (try tree.entries.get(at)).node.opened_by)
  if tree.inherits(opener, :hidden) and not tree.inherits(at, :hidden) { none } else { opener }
}

// Whether a node has an `opened_by` that has some effect.
pub spec fn has_opener(tree: Tree, at: Int) -> Bool { opener_of(tree, at) is not none }
