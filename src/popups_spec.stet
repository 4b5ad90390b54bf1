// What it means to count as inside a node. None of this calls the code that works it out.

part of popups

pub spec fn Popups.describes(self, tree: Tree) -> Bool {
  @openers.size == tree.size()
    and (every at, opener in @openers { opener == opener_of(tree, @detached, at) })
    and (every at, popups in @opened {
      every popup in popups { popup < tree.size() and @openers[popup] == at }
    })
    and (every popup, opener in @openers {
      if opener is some(at) {
        at < tree.size() and @opened.get(at) is some(popups) and popups.has(popup)
      }
    })
}

// `detached` is the front modal dialog when asking what's in front, and is otherwise none.
spec fn opener_of(tree: Tree, detached: Int?, at: Int) -> Int? {
  if detached is some(inner) and tree.is_within(inner, at) { return none }
  opener = try first_with_id(tree, try (try tree.entries.get(at)).node.opened_by)
  if tree.inherits(opener, :hidden) and not tree.inherits(at, :hidden) { none } else { opener }
}

// Whether a node has an `opened_by` that has some effect.
pub spec fn has_opener(tree: Tree, at: Int) -> Bool { opener_of(tree, none, at) is not none }

// Whether one or more steps lead from `at` to `outer`, each to a node's parent or its opener.
pub spec fn counts_as_inside(tree: Tree, detached: Int?, at: Int, outer: Int) -> Bool {
  entry = tree.entries.get(at) else return false
  (entry.parent is some(parent) and counts_as_within(tree, detached, parent, outer))
    or (opener_of(tree, detached, at) is some(opener)
      and counts_as_within(tree, detached, opener, outer))
}

// The same, but a node is also within itself.
pub spec fn counts_as_within(tree: Tree, detached: Int?, at: Int, outer: Int) -> Bool {
  any steps: Steps { leads_to(tree, detached, at, outer, steps.count) }
}

pub spec fn is_within_marked(tree: Tree, detached: Int?, marks: [Bool], at: Int) -> Bool {
  any outer in 0..tree.size() {
    marks.get(outer) == true and counts_as_within(tree, detached, at, outer)
  }
}

spec data Steps { count: Int }

spec fn leads_to(tree: Tree, detached: Int?, at: Int, outer: Int, max_steps: Int) -> Bool {
  decreases max(max_steps, 0)

  entry = tree.entries.get(at) else return false
  if at == outer { return true }
  if max_steps <= 0 { return false }
  (entry.parent is some(parent) and leads_to(tree, detached, parent, outer, max_steps - 1))
    or (opener_of(tree, detached, at) is some(opener)
      and leads_to(tree, detached, opener, outer, max_steps - 1))
}
