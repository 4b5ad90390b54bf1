// Why one link from each node is enough to find every heading that it's under.

part of sections

pub spec fn Sections.describes(self, tree: Tree, names: [Name]) -> Bool {
  @last_open.size == tree.size()
    and every at, open in @last_open { is_last_open(tree, names, at, open) }
}

spec fn is_last_open(tree: Tree, names: [Name], at: Int, open: Int?) -> Bool {
  (if open is some(last) { 0 <= last < at }) and every heading in 0..at {
    gets_as_far_as(tree, names, heading, at) == is_open_from(tree, names, heading, open)
  }
}

// Whether `heading` is `last`, or has a section that gets as far as `last`.
spec fn is_open_from(tree: Tree, names: [Name], heading: Int, last: Int?) -> Bool {
  last is some(at) and (heading == at or gets_as_far_as(tree, names, heading, at))
}

spec fn is_last_marked(tree: Tree, names: [Name], marks: [Bool], at: Int, last: Int?) -> Bool {
  (if last is some(found) {
    0 <= found < at and marks.get(found) == true and gets_as_far_as(tree, names, found, at)
  })
    and every heading in 0..at {
      if marks.get(heading) == true and gets_as_far_as(tree, names, heading, at) {
        last is some(found) and heading <= found
      }
    }
}

spec fn is_scope_of(tree: Tree, names: [Name], at: Int, scope: Int?) -> Bool {
  (if scope is some(found) {
    0 <= found < at and confines_headings(tree, names, found) and tree.is_within(at, found)
  })
    and every outer in 0..at {
      if confines_headings(tree, names, outer) and tree.is_within(at, outer) {
        scope is some(found) and outer <= found
      }
    }
}

spec fn ends(tree: Tree, at: Int, heading: Int) -> Bool {
  is_counted_heading(tree, at) and level_of(tree, at) <= level_of(tree, heading)
}

// The sections at a node are those at the latest heading in its scope, or else those at the scope
// itself, less any that the node ends.
proof fn sections_go_on(tree: Tree, names: [Name], scopes: [Size?], at: Int, latest: Int?) {
  require names.size == tree.size() and scopes.size == tree.size() and 0 <= at < tree.size()
  require every i, scope in scopes { is_scope_of(tree, names, i, scope) }
  require if latest is some(last) {
    0 <= last < at and is_counted_heading(tree, last) and scopes[last] == scopes[at]
  }

  require every i in 0..at {
    if is_counted_heading(tree, i) and scopes[i] == scopes[at] {
      latest is some(last) and i <= last
    }
  }

  claim every heading in 0..at {
    gets_as_far_as(tree, names, heading, at)
      == (not ends(tree, at, heading)
        and if latest is not none {
          is_open_from(tree, names, heading, latest)
        } else {
          scopes[at] is some(scope)
            and not is_dialog(tree, scope)
            and gets_as_far_as(tree, names, heading, scope)
        })
  }

  // No heading in between has an effect here, and the same scopes are around both nodes.
  spec from: Int = latest else scopes[at] else -1
  prove every i in from + 1..at { not has_effect_on(tree, names, i, at) }

  prove every outer in 0..from {
    if confines_headings(tree, names, outer) {
      tree.is_within(at, outer) == tree.is_within(from, outer)
    }
  } by {
    if scopes[at] is some(scope) { within_passes_outward(tree, at, scope, outer) }
  }
}

// Nothing on screen is under a hidden heading, or has a section ended by one.
pub proof fn hidden_headings_stay_off_screen(tree: Tree, names: [Name], heading: Int, at: Int) {
  require names.size == tree.size() and tree.inherits(heading, :hidden)
  claim if is_under(tree, names, at, heading) { tree.inherits(at, :hidden) }
  claim if has_effect_on(tree, names, heading, at) { tree.inherits(at, :hidden) }
}
