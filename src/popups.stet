// Which node opened each popup. A popup counts as inside that node, as well as where it's mounted.

part popups_spec, popups_lemmas

import ./ids { Ids, first_with_id }
import ./nesting { Nesting, Steps, is_inside_by, leads_to }
import ./tree { Tree }

pub type Popups { nesting: Nesting }

pub fn Popups.new(tree: Tree, ids: Ids) -> Popups {
  proved require ids.describes(tree)
  claim result.describes(tree)

  openers = List.filled_by(tree.size(), at => find_opener(tree, ids, at))
  Popups { nesting: Nesting(openers) }
}

fn find_opener(tree: Tree, ids: Ids, at: Size) -> Size? {
  proved require ids.describes(tree) and at < tree.size()
  claim result == opener_of(tree, at)

  opener = try ids.first(try tree.node(at).opened_by)

  // A panel outlives the menu that opened it, and is then no longer inside that.
  if tree.is_hidden(opener) and not tree.is_hidden(at) { none } else { opener }
}

pub fn Popups.opener(self, at: Size) -> Size? { @nesting.openers[at] }

pub fn Popups.is_popup(self, at: Size) -> Bool { @opener(at) is not none }

// For each node, whether it counts as inside a node that's marked.
pub fn Popups.which_are_inside(self, tree: Tree, marks: [Bool]) -> List<Bool> {
  proved require marks.size == tree.size() and @describes(tree)
  claim result.size == tree.size()
  claim every at in 0..tree.size() {
    result[at] == any outer in 0..tree.size() { marks[outer] and counts_as_inside(tree, at, outer) }
  }

  @nesting.which_are_inside(tree, marks)
}
