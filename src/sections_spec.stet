// What it means for a node to be under a heading. None of this calls the code that finds sections.

part of sections

pub spec fn is_under(tree: Tree, names: [Name], at: Int, heading: Int) -> Bool {
  gets_as_far_as(tree, names, heading, at) and not is_dialog(tree, at)
}

// Whether a heading's section has begun by the node at `at`, and nothing has ended it or shut it
// out.
spec fn gets_as_far_as(tree: Tree, names: [Name], heading: Int, at: Int) -> Bool {
  heading < at
    and not tree.is_within(at, heading)
    and has_effect_on(tree, names, heading, at)
    and (every later in heading + 1..at + 1 {
      not has_effect_on(tree, names, later, at) or level_of(tree, later) > level_of(tree, heading)
    })
    and (every outer in heading + 1..at {
      not (is_dialog(tree, outer) and tree.is_within(at, outer))
    })
}

// Whether it's a heading that starts and ends sections where the node at `at` is.
spec fn has_effect_on(tree: Tree, names: [Name], heading: Int, at: Int) -> Bool {
  is_counted_heading(tree, heading) and every outer in 0..heading {
    if confines_headings(tree, names, outer) and tree.is_within(heading, outer) {
      tree.is_within(at, outer)
    }
  }
}

spec fn is_counted_heading(tree: Tree, at: Int) -> Bool {
  tree.entries.get(at) is some(entry)
    and entry.node.role == :heading
    and not entry.node.states.has(:hidden)
}

spec fn confines_headings(tree: Tree, names: [Name], at: Int) -> Bool {
  entry = tree.entries.get(at) else return false
  name = names.get(at) else return false
  if entry.node.states.has(:hidden) or entry.node.states.has(:modal) { return true }
  match entry.node.role {
    :link | :button => false
    :generic | :text | :label | :group => name.text.size > 0
    else => true
  }
}

spec fn is_dialog(tree: Tree, at: Int) -> Bool {
  tree.entries.get(at) is some(entry)
    and (entry.node.role is :dialog | :alert_dialog or entry.node.states.has(:modal))
}

spec fn level_of(tree: Tree, at: Int) -> Int {
  entry = tree.entries.get(at) else return 0
  entry.node.level
}
