// Which nodes a person can get to. Queries and audits leave out the rest unless they're asked.

import ./popups {
  Popups, counts_as_inside, counts_as_within, mounted_counts_as_within, only_mounting_counts,
  within_by_one_step, within_is_transitive,
}
import ./tree { Tree }

// What can keep a person from a node.
pub type Barrier = hidden | behind_modal

pub data Reach {
  popups: Popups,

  // This leaves openers out, and is what names and visible text go by.
  is_hidden_as_mounted: List<Bool>,

  // For each node, the first one that's marked hidden that it is, or counts as inside.
  hiders: List<Size?>,

  front_modal: Size?,
  is_behind_modal: List<Bool>,
}

pub fn Reach.new(tree: Tree) -> Reach {
  claim result.describes(tree)

  is_marked_hidden = tree.entries.map(entry => entry.node.states.has(:hidden))
  is_hidden_as_mounted = tree.spread_down(is_marked_hidden)
  front_modal = last_open_modal(tree, is_hidden_as_mounted)
  var popups = Popups(tree), hiders = popups.spread(tree, is_marked_hidden)

  // A dialog outlives the menu that opened it. Hiding it too would leave nothing within reach.
  if front_modal is some(modal) and hiders[modal] is not none {
    popups = Popups(tree, detached: modal)
    hiders = popups.spread(tree, is_marked_hidden)
  }

  is_behind_modal = if front_modal is some(modal) {
    // A node around the dialog may hold the whole page, so its opener doesn't bring it forward.
    Popups(tree, detached: modal)
      .spread(tree, List.filled_by(tree.size(), at => at == modal))
      .map(found => found is none)
  } else {
    List.filled(tree.size(), false)
  }

  Reach { popups, is_hidden_as_mounted, hiders, front_modal, is_behind_modal }
}

fn last_open_modal(tree: Tree, is_hidden: [Bool]) -> Size? {
  proved require is_hidden.size == tree.size()
  proved require every at in 0..tree.size() { is_hidden[at] == tree.inherits(at, :hidden) }
  claim if result is some(modal) { is_open_modal(tree, modal) }
  claim every at in 0..tree.size() {
    if is_open_modal(tree, at) { result is some(modal) and at <= modal }
  }

  for at in reverse 0..tree.size() {
    if tree.node(at).states.has(:modal) and not is_hidden[at] { return at }
  }

  none
}

pub fn Reach.is_hidden(self, at: Size) -> Bool { @hiders[at] is not none }

// Whether a node is within reach, for someone who can pass the `included` barriers.
pub fn Reach.allows(self, at: Size, included: [Barrier]) -> Bool {
  (included.has(:hidden) or not @is_hidden(at))
    and (included.has(:behind_modal) or not @is_behind_modal[at])
}

pub spec fn Reach.describes(self, tree: Tree) -> Bool {
  @popups.describes(tree)
    and @popups.detached == detached_modal(tree)
    and @is_hidden_as_mounted.size == tree.size()
    and @hiders.size == tree.size()
    and @is_behind_modal.size == tree.size()
    and @front_modal == front_modal_before(tree, tree.size())
    and (every at in 0..tree.size() { @is_hidden_as_mounted[at] == tree.inherits(at, :hidden) })
    and (every at in 0..tree.size() { (@hiders[at] is not none) == lies_hidden(tree, at) })
    and (every at, hider in @hiders {
      if hider is some(outer) { hides(tree, detached_modal(tree), outer, at) }
    })
    and (every at in 0..tree.size() { @is_behind_modal[at] == lies_behind_modal(tree, at) })
}

pub spec fn lies_hidden(tree: Tree, at: Int) -> Bool {
  any outer in 0..tree.size() { hides(tree, detached_modal(tree), outer, at) }
}

spec fn hides(tree: Tree, detached: Int?, outer: Int, at: Int) -> Bool {
  tree.entries.get(outer) is some(entry)
    and entry.node.states.has(:hidden)
    and counts_as_within(tree, detached, at, outer)
}

// The front modal dialog, if openers would hide it.
pub spec fn detached_modal(tree: Tree) -> Int? {
  modal = try front_modal_before(tree, tree.size())
  if any outer in 0..tree.size() { hides(tree, none, outer, modal) } { modal } else { none }
}

pub spec fn is_open_modal(tree: Tree, at: Int) -> Bool {
  tree.entries.get(at) is some(entry)
    and entry.node.states.has(:modal)
    and not tree.inherits(at, :hidden)
}

// Of several open modal dialogs, the last in reading order is in front.
pub spec fn lies_behind_modal(tree: Tree, at: Int) -> Bool {
  front_modal_before(tree, tree.size()) is some(modal) and not is_in_front(tree, at, modal)
}

// Whether a node counts as within a modal dialog, without the openers of the nodes around that.
pub spec fn is_in_front(tree: Tree, at: Int, modal: Int) -> Bool {
  counts_as_within(tree, modal, at, modal)
}

spec fn front_modal_before(tree: Tree, end: Int) -> Int? {
  claim if result is some(modal) { modal < end and is_open_modal(tree, modal) }
  claim every at in 0..end {
    if is_open_modal(tree, at) { result is some(modal) and at <= modal }
  }

  if end <= 0 { return none }
  if is_open_modal(tree, end - 1) { end - 1 } else { front_modal_before(tree, end - 1) }
}

// Whatever counts as inside a hidden node is hidden.
pub proof fn hidden_passes_inward(tree: Tree, at: Int, outer: Int) {
  claim if lies_hidden(tree, outer) and counts_as_inside(tree, detached_modal(tree), at, outer) {
    lies_hidden(tree, at)
  }

  detached = detached_modal(tree)
  within_by_one_step(tree, detached, at, outer)
  prove every hider in 0..tree.size() {
    if hides(tree, detached, hider, outer) and counts_as_within(tree, detached, at, outer) {
      hides(tree, detached, hider, at)
    }
  } by {
    within_is_transitive(tree, detached, at, outer, hider)
  }
}

// No opener brings out what's mounted in a hidden node.
pub proof fn mounted_in_hidden_is_hidden(tree: Tree, at: Int) {
  claim if tree.inherits(at, :hidden) { lies_hidden(tree, at) }

  detached = detached_modal(tree)
  prove every outer in 0..tree.size() {
    if tree.entries[outer].node.states.has(:hidden) and tree.is_within(at, outer) {
      hides(tree, detached, outer, at)
    }
  } by {
    mounted_counts_as_within(tree, detached, at, outer, outer)
  }
}

// While a modal dialog is open, openers never leave a screen with nothing within reach.
pub proof fn front_modal_is_in_reach(tree: Tree, modal: Int) {
  require is_open_modal(tree, modal)
  require every later in modal + 1..tree.size() { not is_open_modal(tree, later) }
  claim not lies_hidden(tree, modal) and not lies_behind_modal(tree, modal)

  prove every outer in 0..tree.size() { not hides(tree, modal, outer, modal) } by {
    only_mounting_counts(tree, modal, modal, outer)
  }
}

// A node is in front only by being mounted in the front dialog, or in a popup that doesn't hold it.
pub proof fn page_stays_behind_modal(tree: Tree, modal: Int, at: Int) {
  require front_modal_before(tree, tree.size()) == modal
  require every popup, entry in tree.entries {
    if entry.node.opened_by is not none and tree.is_within(at, popup) {
      tree.is_within(modal, popup)
    }
  }

  claim lies_behind_modal(tree, at) == not tree.is_within(at, modal)

  only_mounting_counts(tree, modal, at, modal)
}

// With no `opened_by`, what's inside a node, hidden or behind a dialog goes by mounting alone.
pub proof fn no_popups_change_nothing(tree: Tree, at: Int) {
  require every entry in tree.entries { entry.node.opened_by is none }
  claim every outer in 0..tree.size() {
    counts_as_inside(tree, detached_modal(tree), at, outer) == tree.is_inside(at, outer)
  }

  claim lies_hidden(tree, at) == tree.inherits(at, :hidden)
  claim lies_behind_modal(tree, at)
    == (front_modal_before(tree, tree.size()) is some(modal) and not tree.is_within(at, modal))

  detached = detached_modal(tree)
  prove every outer in 0..tree.size() {
    counts_as_within(tree, detached, at, outer) == tree.is_within(at, outer)
      and counts_as_inside(tree, detached, at, outer) == tree.is_inside(at, outer)
  } by {
    only_mounting_counts(tree, detached, at, outer)
  }

  if front_modal_before(tree, tree.size()) is some(modal) {
    page_stays_behind_modal(tree, modal, at)
  }
}
