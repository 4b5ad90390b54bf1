// Which nodes a person can get to. Queries and audits leave out the rest unless they're asked.

import ./ids { Ids }
import ./nesting { Nesting, is_within_by, only_mounting_counts, within_by_one_step }
import ./popups { Popups, all_openers, counts_as_inside, has_opener, opener_of }
import ./tree { Tree }

// What can keep a person from a node.
pub type Barrier = hidden | behind_modal

pub data Reach { popups: Popups, front_modal: Size?, is_behind_modal: List<Bool> }

pub fn Reach.new(tree: Tree, ids: Ids) -> Reach {
  proved require ids.describes(tree)
  claim result.describes(tree)

  popups = Popups(tree, ids)
  front_modal = last_open_modal(tree)
  is_behind_modal = if front_modal is some(modal) {
    which_are_in_front(tree, popups, modal).map(is_front => not is_front)
  } else {
    List.filled(tree.size(), false)
  }

  Reach { popups, front_modal, is_behind_modal }
}

// For each node, whether it's the modal dialog, is mounted in it, or is in a popup that leads back
// to it.
fn which_are_in_front(tree: Tree, popups: Popups, modal: Size) -> List<Bool> {
  proved require popups.describes(tree) and modal < tree.size()
  claim result.size == tree.size()
  claim every at in 0..tree.size() { result[at] == is_in_front(tree, at, modal) }

  // A node around the dialog may hold the whole page, so its opener doesn't bring it forward.
  openers =
    List.filled_by(tree.size(), at => if tree.holds(at, modal) { none } else { popups.opener(at) })
  Nesting(openers).spread(tree, List.filled_by(tree.size(), at => at == modal))
}

fn last_open_modal(tree: Tree) -> Size? {
  claim if result is some(modal) { is_open_modal(tree, modal) }
  claim every at in 0..tree.size() {
    if is_open_modal(tree, at) { result is some(modal) and at <= modal }
  }

  for at in reverse 0..tree.size() {
    if tree.node(at).states.has(:modal) and not tree.is_hidden(at) { return at }
  }

  none
}

// Whether a node is within reach, for someone who can pass the `included` barriers.
pub fn Reach.allows(self, tree: Tree, at: Size, included: [Barrier]) -> Bool {
  (included.has(:hidden) or not tree.is_hidden(at))
    and (included.has(:behind_modal) or not @is_behind_modal[at])
}

pub spec fn Reach.describes(self, tree: Tree) -> Bool {
  @popups.describes(tree)
    and @is_behind_modal.size == tree.size()
    and @front_modal == front_modal_before(tree, tree.size())
    and (every at in 0..tree.size() { @is_behind_modal[at] == lies_behind_modal(tree, at) })
}

pub spec fn is_open_modal(tree: Tree, at: Int) -> Bool {
  tree.entries.get(at) is some(entry)
    and entry.node.states.has(:modal)
    and not tree.inherits(at, :hidden)
}

// Of several open modal dialogs, the last in reading order is in front.
pub spec fn lies_behind_modal(tree: Tree, at: Int) -> Bool {
  front_modal_before(tree, tree.size()) is some(modal) and not is_in_front(tree, at, modal)
}

// Whether a node is within a modal dialog, by the openers of popups that are apart from it.
pub spec fn is_in_front(tree: Tree, at: Int, modal: Int) -> Bool {
  is_within_by(tree, openers_apart_from(tree, modal), at, modal)
}

// Each node's opener, with none for the dialog and the nodes that it's mounted in.
spec fn openers_apart_from(tree: Tree, modal: Int) -> [Int?] {
  claim result.size == tree.size()
  claim every at, opener in result {
    opener == if tree.is_within(modal, at) { none } else { opener_of(tree, at) }
  }

  range_list(0, tree.size())
    .map(at => if tree.is_within(modal, at) { none } else { opener_of(tree, at) })
}

spec fn front_modal_before(tree: Tree, end: Int) -> Int? {
  claim if result is some(modal) { modal < end and is_open_modal(tree, modal) }
  claim every at in 0..end {
    if is_open_modal(tree, at) { result is some(modal) and at <= modal }
  }

  if end <= 0 { return none }
  if is_open_modal(tree, end - 1) { end - 1 } else { front_modal_before(tree, end - 1) }
}

// The last open modal dialog is in front, whatever opened it.
pub proof fn last_modal_is_in_front(tree: Tree, modal: Int) {
  require is_open_modal(tree, modal)
  require every later in modal + 1..tree.size() { not is_open_modal(tree, later) }
  claim not lies_behind_modal(tree, modal)
}

// Apart from the dialog itself, a node that's no popup is in front just if its parent is.
pub proof fn front_follows_parent(tree: Tree, modal: Int, at: Int) {
  claim if at != modal
      and not has_opener(tree, at)
      and tree.entries.get(at) is some(entry)
      and entry.parent is some(parent) {
    is_in_front(tree, at, modal) == is_in_front(tree, parent, modal)
  }

  within_by_one_step(tree, openers_apart_from(tree, modal), at, modal)
}

// A node is in front only by being mounted in the front dialog, or in a popup that doesn't hold it.
pub proof fn page_stays_behind_modal(tree: Tree, modal: Int, at: Int) {
  require front_modal_before(tree, tree.size()) == modal
  require every popup, entry in tree.entries {
    if entry.node.opened_by is not none and tree.is_within(at, popup) {
      tree.is_within(modal, popup)
    }
  }

  claim lies_behind_modal(tree, at) == not tree.is_within(at, modal)

  only_mounting_counts(tree, openers_apart_from(tree, modal), at, modal)
}

// With no `opened_by`, what's inside a node or behind a dialog goes by mounting alone.
pub proof fn mounting_decides_without_openers(tree: Tree, at: Int) {
  require every entry in tree.entries { entry.node.opened_by is none }
  claim every outer in 0..tree.size() {
    counts_as_inside(tree, at, outer) == tree.is_inside(at, outer)
  }

  claim lies_behind_modal(tree, at)
    == (front_modal_before(tree, tree.size()) is some(modal) and not tree.is_within(at, modal))

  prove every outer in 0..tree.size() {
    counts_as_inside(tree, at, outer) == tree.is_inside(at, outer)
  } by {
    only_mounting_counts(tree, all_openers(tree), at, outer)
  }

  if front_modal_before(tree, tree.size()) is some(modal) {
    page_stays_behind_modal(tree, modal, at)
  }
}
