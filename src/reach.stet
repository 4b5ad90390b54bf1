// Which nodes a person can get to. Queries and audits leave out the rest unless they're asked.

import ./ids { Ids }
import ./popups { Popups, counts_as_inside, counts_as_within, only_mounting_counts }
import ./tree { Tree }

// What can keep a person from a node.
pub type Barrier = hidden | behind_modal

pub data Reach { popups: Popups, front_modal: Size?, is_behind_modal: List<Bool> }

pub fn Reach.new(tree: Tree, ids: Ids) -> Reach {
  proved require ids.describes(tree)
  claim result.describes(tree)

  front_modal = last_open_modal(tree)
  is_behind_modal = if front_modal is some(modal) {
    // A node around the dialog may hold the whole page, so its opener doesn't bring it forward.
    Popups(tree, ids, detached: modal)
      .spread(tree, List.filled_by(tree.size(), at => at == modal))
      .map(is_covered => not is_covered)
  } else {
    List.filled(tree.size(), false)
  }

  Reach { popups: Popups(tree, ids), front_modal, is_behind_modal }
}

fn last_open_modal(tree: Tree) -> Size? {
  claim if result is some(modal) { is_open_modal(tree, modal) }
  claim every at in 0..tree.size() {
    if is_open_modal(tree, at) { result is some(modal) and at <= modal }
  }

  for at in reverse 0..tree.size() {
    if tree.node(at).states.has(:modal) and not tree.is_hidden(at) { return at }
  }

  none
}

// Whether a node is within reach, for someone who can pass the `included` barriers.
pub fn Reach.allows(self, tree: Tree, at: Size, included: [Barrier]) -> Bool {
  (included.has(:hidden) or not tree.is_hidden(at))
    and (included.has(:behind_modal) or not @is_behind_modal[at])
}

pub spec fn Reach.describes(self, tree: Tree) -> Bool {
  @popups.describes(tree)
    and @popups.detached is none
    and @is_behind_modal.size == tree.size()
    and @front_modal == front_modal_before(tree, tree.size())
    and (every at in 0..tree.size() { @is_behind_modal[at] == lies_behind_modal(tree, at) })
}

pub spec fn is_open_modal(tree: Tree, at: Int) -> Bool {
  tree.entries.get(at) is some(entry)
    and entry.node.states.has(:modal)
    and not tree.inherits(at, :hidden)
}

// Of several open modal dialogs, the last in reading order is in front.
pub spec fn lies_behind_modal(tree: Tree, at: Int) -> Bool {
  front_modal_before(tree, tree.size()) is some(modal) and not is_in_front(tree, at, modal)
}

// Whether a node counts as within a modal dialog, without the openers of the nodes around that.
pub spec fn is_in_front(tree: Tree, at: Int, modal: Int) -> Bool {
  counts_as_within(tree, modal, at, modal)
}

spec fn front_modal_before(tree: Tree, end: Int) -> Int? {
  claim if result is some(modal) { modal < end and is_open_modal(tree, modal) }
  claim every at in 0..end {
    if is_open_modal(tree, at) { result is some(modal) and at <= modal }
  }

  if end <= 0 { return none }
  if is_open_modal(tree, end - 1) { end - 1 } else { front_modal_before(tree, end - 1) }
}

// While a modal dialog is open, openers never leave a screen with nothing within reach.
pub proof fn front_modal_is_in_reach(tree: Tree, modal: Int) {
  require is_open_modal(tree, modal)
  require every later in modal + 1..tree.size() { not is_open_modal(tree, later) }
  claim not tree.inherits(modal, :hidden) and not lies_behind_modal(tree, modal)
}

// A node is in front only by being mounted in the front dialog, or in a popup that doesn't hold it.
pub proof fn page_stays_behind_modal(tree: Tree, modal: Int, at: Int) {
  require front_modal_before(tree, tree.size()) == modal
  require every popup, entry in tree.entries {
    if entry.node.opened_by is not none and tree.is_within(at, popup) {
      tree.is_within(modal, popup)
    }
  }

  claim lies_behind_modal(tree, at) == not tree.is_within(at, modal)

  only_mounting_counts(tree, modal, at, modal)
}

// With no `opened_by`, what's inside a node or behind a dialog goes by mounting alone.
pub proof fn no_popups_change_nothing(tree: Tree, at: Int) {
  require every entry in tree.entries { entry.node.opened_by is none }
  claim every outer in 0..tree.size() {
    counts_as_inside(tree, none, at, outer) == tree.is_inside(at, outer)
  }

  claim lies_behind_modal(tree, at)
    == (front_modal_before(tree, tree.size()) is some(modal) and not tree.is_within(at, modal))

  prove every outer in 0..tree.size() {
    counts_as_inside(tree, none, at, outer) == tree.is_inside(at, outer)
  } by {
    only_mounting_counts(tree, none, at, outer)
  }

  if front_modal_before(tree, tree.size()) is some(modal) {
    page_stays_behind_modal(tree, modal, at)
  }
}
