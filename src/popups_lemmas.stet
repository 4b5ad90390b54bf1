// Why spreading marks gets to just the nodes that count as within them.

part of popups

spec fn covers_descendants(tree: Tree, covered: [Bool]) -> Bool {
  covered.size == tree.size() and every outer in 0..tree.size() {
    every at in 0..tree.size() {
      if covered[outer] and tree.is_within(at, outer) { covered[at] }
    }
  }
}

// Each covered node should be, and only the `pending` popups are still to be covered from them.
spec fn Popups.is_partly_spread(
  self,
  tree: Tree,
  marks: [Bool],
  covered: [Bool],
  pending: [Size],
) -> Bool {
  covers_descendants(tree, covered)
    and (every at in 0..tree.size() {
      not covered[at] or is_within_marked(tree, @detached, marks, at)
    })
    and (every popup, opener in @openers {
      if opener is some(at) and is_covered(covered, at) {
        is_covered(covered, popup) or pending.has(popup)
      }
    })
}

spec fn is_covered(covered: [Bool], at: Int) -> Bool { 0 <= at < covered.size and covered[at] }

proof fn within_by_steps(tree: Tree, detached: Int?, at: Int, outer: Int, steps: Steps) {
  claim if leads_to(tree, detached, at, outer, steps.count) {
    counts_as_within(tree, detached, at, outer)
  }
}

proof fn is_within_itself(tree: Tree, detached: Int?, at: Int) {
  claim if 0 <= at < tree.size() { counts_as_within(tree, detached, at, at) }
}

pub proof fn within_by_one_step(tree: Tree, detached: Int?, at: Int, outer: Int) {
  claim if counts_as_inside(tree, detached, at, outer) {
    counts_as_within(tree, detached, at, outer)
  }

  prove every steps: Steps {
    if tree.entries.get(at) is some(entry)
        and ((entry.parent is some(parent) and leads_to(tree, detached, parent, outer, steps.count))
          or (opener_of(tree, detached, at) is some(opener)
            and leads_to(tree, detached, opener, outer, steps.count))) {
      counts_as_within(tree, detached, at, outer)
    }
  } by {
    within_by_steps(tree, detached, at, outer, Steps { count: max(steps.count, 0) + 1 })
  }
}

proof fn mounted_counts_as_within(tree: Tree, detached: Int?, at: Int, top: Int, outer: Int) {
  decreases max(at, 0)
  claim if tree.is_within(at, top) and counts_as_within(tree, detached, top, outer) {
    counts_as_within(tree, detached, at, outer)
  }

  if tree.entries.get(at) is some(entry) and entry.parent is some(parent) {
    mounted_counts_as_within(tree, detached, parent, top, outer)
    within_by_one_step(tree, detached, at, outer)
  }
}

// Whatever a covered node holds or opens is covered.
spec fn is_fully_spread(tree: Tree, detached: Int?, covered: [Bool]) -> Bool {
  covers_descendants(tree, covered) and every popup in 0..tree.size() {
    if opener_of(tree, detached, popup) is some(at) and is_covered(covered, at) {
      is_covered(covered, popup)
    }
  }
}

proof fn covers_all_within(tree: Tree, detached: Int?, covered: [Bool], at: Int, outer: Int) {
  require is_fully_spread(tree, detached, covered) and is_covered(covered, outer)
  claim if counts_as_within(tree, detached, at, outer) { is_covered(covered, at) }

  prove every steps: Steps {
    if leads_to(tree, detached, at, outer, steps.count) { is_covered(covered, at) }
  } by {
    covers_in_steps(tree, detached, covered, at, outer, steps.count)
  }
}

proof fn covers_in_steps(
  tree: Tree,
  detached: Int?,
  covered: [Bool],
  at: Int,
  outer: Int,
  count: Int,
) {
  require is_fully_spread(tree, detached, covered) and is_covered(covered, outer)
  decreases max(count, 0)
  claim if leads_to(tree, detached, at, outer, count) { is_covered(covered, at) }

  if count > 0 and tree.entries.get(at) is some(entry) {
    if entry.parent is some(parent) {
      covers_in_steps(tree, detached, covered, parent, outer, count - 1)
    }

    if opener_of(tree, detached, at) is some(opener) {
      covers_in_steps(tree, detached, covered, opener, outer, count - 1)
    }
  }
}

// Whatever counts as inside a hidden node is hidden.
pub proof fn hidden_passes_inward(tree: Tree, at: Int, outer: Int) {
  claim if tree.inherits(outer, :hidden) and counts_as_inside(tree, none, at, outer) {
    tree.inherits(at, :hidden)
  }

  prove every steps: Steps {
    if tree.inherits(outer, :hidden) and leads_to(tree, none, at, outer, steps.count) {
      tree.inherits(at, :hidden)
    }
  } by {
    hidden_in_steps(tree, at, outer, steps.count)
  }
}

proof fn hidden_in_steps(tree: Tree, at: Int, outer: Int, count: Int) {
  require tree.inherits(outer, :hidden)
  decreases max(count, 0)
  claim if leads_to(tree, none, at, outer, count) { tree.inherits(at, :hidden) }

  if count > 0 and tree.entries.get(at) is some(entry) {
    if entry.parent is some(parent) { hidden_in_steps(tree, parent, outer, count - 1) }

    if opener_of(tree, none, at) is some(opener) { hidden_in_steps(tree, opener, outer, count - 1) }
  }
}

// From a node that has no opener, and is mounted in none that has one, every step is to a parent.
pub proof fn only_mounting_counts(tree: Tree, detached: Int?, at: Int, outer: Int) {
  require every around, entry in tree.entries {
    if tree.is_within(at, around) {
      entry.node.opened_by is none or (detached is some(inner) and tree.is_within(inner, around))
    }
  }

  decreases max(at, 0)
  claim counts_as_within(tree, detached, at, outer) == tree.is_within(at, outer)
  claim counts_as_inside(tree, detached, at, outer) == tree.is_inside(at, outer)

  within_by_one_step(tree, detached, at, outer)
  if tree.entries.get(at) is some(entry) and entry.parent is some(parent) {
    only_mounting_counts(tree, detached, parent, outer)
  }
}
