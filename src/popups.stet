// What each node counts as inside. A popup is inside the node that opened it, as well as where it's
// mounted.

part popups_spec

import ./tree { Tree }

pub type Popups {
  // This node, and those that it's mounted in, count as having no opener.
  pub readonly detached: Size?,

  openers: List<Size?>,      // For each node, the one that opened it.
  opened: List<List<Size>>,  // For each node, the popups that it opened.
}

pub fn Popups.new(tree: Tree, detached: Size? = none) -> Popups {
  proved require if detached is some(at) { at < tree.size() }
  claim result.describes(tree) and result.detached == detached

  openers = openers_of(tree, detached)
  var opened = List.filled(tree.size(), List<Size>())
  for popup, opener in openers {
    if opener is some(at) { opened[at].push(popup) }
  }

  Popups { detached, openers, opened }
}

fn openers_of(tree: Tree, detached: Size?) -> List<Size?> {
  proved require if detached is some(at) { at < tree.size() }
  claim result.size == tree.size()
  claim every at, opener in result { opener == opener_of(tree, detached, at) }

  // Most screens have no popup, and needn't have their ids looked at.
  if tree.entries.all(entry => entry.node.opened_by is none) {
    return List.filled(tree.size(), none)
  }

  var first_holders = Map<Text, Size>()
  for at, entry in tree.entries {
    if entry.node.id is some(id) and not first_holders.has(id) { first_holders[id] = at }
  }

  List.filled_by(tree.size(), at => {
    id = try tree.node(at).opened_by
    if detached is some(inner) and tree.holds(at, inner) { none } else { first_holders.get(id) }
  })
}

// For each node, whether it counts as inside a node that's marked. Its own mark only counts if
// popups go round in a circle.
pub fn Popups.which_are_inside(self, tree: Tree, marks: [Bool]) -> List<Bool> {
  proved require marks.size == tree.size() and @describes(tree)
  claim result.size == tree.size()
  claim every at in 0..tree.size() {
    result[at] == any outer in 0..tree.size() {
      marks[outer] and counts_as_inside(tree, @detached, at, outer)
    }
  }

  sources = @spread(tree, marks)
  List.filled_by(tree.size(), at => {
    (tree.parent(at) is some(parent) and sources[parent] is not none)
      or (@openers[at] is some(opener) and sources[opener] is not none)
  })
}

// For each node, the first marked node that it is, or counts as inside. Each node is covered once,
// however the popups are chained.
pub fn Popups.spread(self, tree: Tree, marks: [Bool]) -> List<Size?> {
  proved require marks.size == tree.size() and @describes(tree)
  claim terminates
  claim result.size == tree.size()
  claim every at, source in result {
    if source is some(outer) {
      outer < tree.size() and marks[outer] and counts_as_within(tree, @detached, at, outer)
    }
  }

  claim every at, source in result {
    every outer in 0..tree.size() {
      if marks[outer] and counts_as_within(tree, @detached, at, outer) { source is not none }
    }
  }

  var sources = List<Size?>.filled(tree.size(), none), pending = List<Size>()
  for source, is_marked in marks {
    if is_marked { pending.push(source) }
    while pending.pop() is some(top) {
      var at = top
      while at < tree.end(top) {
        if sources[at] is none {
          sources[at] = source
          pending.extend(@opened[at])
          at += 1
        } else {
          at = tree.end(at)
        }
      }
    }
  }

  sources
}
