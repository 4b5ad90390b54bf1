// What it means to be inside a node, by way of some openers. None of this calls the code that works
// it out.

part of nesting

// Whether this covers `count` nodes, and lists each popup under just its own opener.
pub spec fn Nesting.is_complete(self, count: Int) -> Bool {
  @openers.size == count
    and (every at, popups in @opened {
      every popup in popups { popup < count and @openers[popup] == at }
    })
    and (every popup, opener in @openers {
      if opener is some(at) {
        at < count and @opened.get(at) is some(popups) and popups.has(popup)
      }
    })
}

pub spec fn opener_among(openers: [Int?], at: Int) -> Int? { try openers.get(at) }

// Whether one or more steps lead from `at` to `outer`, each to a node's parent or its opener.
pub spec fn is_inside_by(tree: Tree, openers: [Int?], at: Int, outer: Int) -> Bool {
  entry = tree.entries.get(at) else return false
  (entry.parent is some(parent) and is_within_by(tree, openers, parent, outer))
    or (opener_among(openers, at) is some(opener) and is_within_by(tree, openers, opener, outer))
}

// The same, but a node is also within itself.
pub spec fn is_within_by(tree: Tree, openers: [Int?], at: Int, outer: Int) -> Bool {
  any steps: Steps { leads_to(tree, openers, at, outer, steps.count) }
}

pub spec fn is_within_marked(tree: Tree, openers: [Int?], marks: [Bool], at: Int) -> Bool {
  any outer in 0..tree.size() {
    marks.get(outer) == true and is_within_by(tree, openers, at, outer)
  }
}

pub spec data Steps { count: Int }

pub spec fn leads_to(tree: Tree, openers: [Int?], at: Int, outer: Int, max_steps: Int) -> Bool {
  decreases max(max_steps, 0)

  entry = tree.entries.get(at) else return false
  if at == outer { return true }
  if max_steps <= 0 { return false }
  (entry.parent is some(parent) and leads_to(tree, openers, parent, outer, max_steps - 1))
    or (opener_among(openers, at) is some(opener)
      and leads_to(tree, openers, opener, outer, max_steps - 1))
}
