// Why spreading marks gets to just the nodes that are within them.

part of nesting

spec fn covers_descendants(tree: Tree, covered: [Bool]) -> Bool {
  covered.size == tree.size() and every outer in 0..tree.size() {
    every at in 0..tree.size() {
      if covered[outer] and tree.is_within(at, outer) { covered[at] }
    }
  }
}

// Each covered node should be, and only the `pending` popups are still to be covered from them.
spec fn Nesting.is_partly_spread(
  self,
  tree: Tree,
  marks: [Bool],
  covered: [Bool],
  pending: [Size],
) -> Bool {
  covers_descendants(tree, covered)
    and (every at in 0..tree.size() {
      not covered[at] or is_within_marked(tree, @openers, marks, at)
    })
    and (every popup, opener in @openers {
      if opener is some(at) and is_covered(covered, at) {
        is_covered(covered, popup) or pending.has(popup)
      }
    })
}

spec fn is_covered(covered: [Bool], at: Int) -> Bool { 0 <= at < covered.size and covered[at] }

proof fn within_by_steps(tree: Tree, openers: [Int?], at: Int, outer: Int, steps: Steps) {
  claim if leads_to(tree, openers, at, outer, steps.count) {
    is_within_by(tree, openers, at, outer)
  }
}

proof fn is_within_itself(tree: Tree, openers: [Int?], at: Int) {
  claim if 0 <= at < tree.size() { is_within_by(tree, openers, at, at) }
}

pub proof fn within_by_one_step(tree: Tree, openers: [Int?], at: Int, outer: Int) {
  claim if is_inside_by(tree, openers, at, outer) { is_within_by(tree, openers, at, outer) }

  prove every steps: Steps {
    if tree.entries.get(at) is some(entry)
        and ((entry.parent is some(parent) and leads_to(tree, openers, parent, outer, steps.count))
          or (opener_among(openers, at) is some(opener)
            and leads_to(tree, openers, opener, outer, steps.count))) {
      is_within_by(tree, openers, at, outer)
    }
  } by {
    within_by_steps(tree, openers, at, outer, Steps { count: max(steps.count, 0) + 1 })
  }
}

proof fn mounted_is_within(tree: Tree, openers: [Int?], at: Int, top: Int, outer: Int) {
  decreases max(at, 0)
  claim if tree.is_within(at, top) and is_within_by(tree, openers, top, outer) {
    is_within_by(tree, openers, at, outer)
  }

  if tree.entries.get(at) is some(entry) and entry.parent is some(parent) {
    mounted_is_within(tree, openers, parent, top, outer)
    within_by_one_step(tree, openers, at, outer)
  }
}

// Whatever a covered node holds or opens is covered.
spec fn is_fully_spread(tree: Tree, openers: [Int?], covered: [Bool]) -> Bool {
  covers_descendants(tree, covered) and every popup in 0..tree.size() {
    if opener_among(openers, popup) is some(at) and is_covered(covered, at) {
      is_covered(covered, popup)
    }
  }
}

proof fn covers_all_within(tree: Tree, openers: [Int?], covered: [Bool], at: Int, outer: Int) {
  require is_fully_spread(tree, openers, covered) and is_covered(covered, outer)
  claim if is_within_by(tree, openers, at, outer) { is_covered(covered, at) }

  prove every steps: Steps {
    if leads_to(tree, openers, at, outer, steps.count) { is_covered(covered, at) }
  } by {
    covers_in_steps(tree, openers, covered, at, outer, steps.count)
  }
}

proof fn covers_in_steps(
  tree: Tree,
  openers: [Int?],
  covered: [Bool],
  at: Int,
  outer: Int,
  count: Int,
) {
  require is_fully_spread(tree, openers, covered) and is_covered(covered, outer)
  decreases max(count, 0)
  claim if leads_to(tree, openers, at, outer, count) { is_covered(covered, at) }

  if count > 0 and tree.entries.get(at) is some(entry) {
    if entry.parent is some(parent) {
      covers_in_steps(tree, openers, covered, parent, outer, count - 1)
    }

    if opener_among(openers, at) is some(opener) {
      covers_in_steps(tree, openers, covered, opener, outer, count - 1)
    }
  }
}

// From a node that has no opener, and is mounted in none that has one, every step is to a parent.
pub proof fn only_mounting_counts(tree: Tree, openers: [Int?], at: Int, outer: Int) {
  require every around in 0..tree.size() {
    if tree.is_within(at, around) { opener_among(openers, around) is none }
  }

  decreases max(at, 0)
  claim is_within_by(tree, openers, at, outer) == tree.is_within(at, outer)
  claim is_inside_by(tree, openers, at, outer) == tree.is_inside(at, outer)

  within_by_one_step(tree, openers, at, outer)
  if tree.entries.get(at) is some(entry) and entry.parent is some(parent) {
    only_mounting_counts(tree, openers, parent, outer)
  }
}
