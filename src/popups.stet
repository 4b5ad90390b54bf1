// What each node counts as inside. A popup is inside the node that opened it, as well as where it's
// mounted.

part popups_spec

import ./tree { Tree }

pub type Popups {
  openers: List<Size?>,      // For each node, the one that opened it.
  opened: List<List<Size>>,  // For each node, the popups that it opened.
}

pub fn Popups.new(tree: Tree) -> Popups {
  claim result.describes(tree)

  openers = openers_of(tree)
  var opened = List.filled(tree.size(), List<Size>())
  for popup, opener in openers {
    if opener is some(at) { opened[at].push(popup) }
  }

  Popups { openers, opened }
}

fn openers_of(tree: Tree) -> List<Size?> {
  claim result.size == tree.size()
  claim every at, opener in result { opener == opener_of(tree, at) }

  // Most screens have no popup, and needn't have their ids looked at.
  if tree.entries.all(entry => entry.node.opened_by is none) {
    return List.filled(tree.size(), none)
  }

  var first_holders = Map<Text, Size>()
  for at, entry in tree.entries {
    if entry.node.id is some(id) and not first_holders.has(id) { first_holders[id] = at }
  }

  tree.entries.map(entry => first_holders.get(try entry.node.opened_by))
}

// For each node, whether it counts as inside a node that's marked. Its own mark only counts if
// popups go round in a circle.
pub fn Popups.which_are_inside(self, tree: Tree, marks: [Bool]) -> List<Bool> {
  proved require marks.size == tree.size() and @describes(tree)
  claim result.size == tree.size()
  claim every at in 0..tree.size() {
    result[at] == any outer in 0..tree.size() { marks[outer] and counts_as_inside(tree, at, outer) }
  }

  sources = @spread(tree, marks)
  List.filled_by(tree.size(), at => {
    (tree.parent(at) is some(parent) and sources[parent] is not none)
      or (@openers[at] is some(opener) and sources[opener] is not none)
  })
}

// For each node, the first marked node that it is, or counts as inside. Each node is covered once,
// however the popups are chained.
pub fn Popups.spread(self, tree: Tree, marks: [Bool]) -> List<Size?> {
  proved require marks.size == tree.size() and @describes(tree)
  claim terminates
  claim result.size == tree.size()
  claim every at, source in result {
    if source is some(outer) {
      outer < tree.size() and marks[outer] and counts_as_within(tree, at, outer)
    }
  }

  claim every at, source in result {
    every outer in 0..tree.size() {
      if marks[outer] and counts_as_within(tree, at, outer) { source is not none }
    }
  }

  var sources = List<Size?>.filled(tree.size(), none), pending = List<Size>()
  for source, is_marked in marks {
    if is_marked { pending.push(source) }
    while pending.pop() is some(top) {
      var at = top
      while at < tree.end(top) {
        if sources[at] is none {
          sources[at] = source
          pending.extend(@opened[at])
          at += 1
        } else {
          at = tree.end(at)
        }
      }
    }
  }

  sources
}
