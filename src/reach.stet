// Which nodes a person can get to. Queries and audits leave out the rest unless they're asked.

import ./popups { Popups, counts_as_within }
import ./tree { Tree }

// What can keep a person from a node.
pub type Barrier = hidden | behind_modal

pub data Reach {
  popups: Popups,
  is_hidden: List<Bool>,
  front_modal: Size?,
  is_behind_modal: List<Bool>,
}

pub fn Reach.new(tree: Tree) -> Reach {
  claim result.describes(tree)

  is_hidden = tree.inherit(:hidden)
  front_modal = last_open_modal(tree, is_hidden)
  popups = Popups(tree)
  modals = popups.spread(tree, List.filled_by(tree.size(), at => front_modal == at))
  is_behind_modal = modals.map(modal => front_modal is not none and modal is none)
  Reach { popups, is_hidden, front_modal, is_behind_modal }
}

fn last_open_modal(tree: Tree, is_hidden: [Bool]) -> Size? {
  proved require is_hidden.size == tree.size()
  proved require every at in 0..tree.size() { is_hidden[at] == tree.inherits(at, :hidden) }
  claim if result is some(modal) { is_open_modal(tree, modal) }
  claim every at in 0..tree.size() {
    if is_open_modal(tree, at) { result is some(modal) and at <= modal }
  }

  for at in reverse 0..tree.size() {
    if tree.node(at).states.has(:modal) and not is_hidden[at] { return at }
  }

  none
}

// Whether a node is within reach, for someone who can pass the `included` barriers.
pub fn Reach.allows(self, at: Size, included: [Barrier]) -> Bool {
  (included.has(:hidden) or not @is_hidden[at])
    and (included.has(:behind_modal) or not @is_behind_modal[at])
}

pub spec fn Reach.describes(self, tree: Tree) -> Bool {
  @popups.describes(tree)
    and @is_hidden.size == tree.size()
    and @is_behind_modal.size == tree.size()
    and @front_modal == front_modal_before(tree, tree.size())
    and (every at in 0..tree.size() { @is_hidden[at] == tree.inherits(at, :hidden) })
    and (every at in 0..tree.size() { @is_behind_modal[at] == lies_behind_modal(tree, at) })
}

pub spec fn is_open_modal(tree: Tree, at: Int) -> Bool {
  tree.entries.get(at) is some(entry)
    and entry.node.states.has(:modal)
    and not tree.inherits(at, :hidden)
}

// Of several open modal dialogs, the last in reading order is in front.
pub spec fn lies_behind_modal(tree: Tree, at: Int) -> Bool {
  front_modal_before(tree, tree.size()) is some(modal) and not counts_as_within(tree, at, modal)
}

spec fn front_modal_before(tree: Tree, end: Int) -> Int? {
  claim if result is some(modal) { modal < end and is_open_modal(tree, modal) }
  claim every at in 0..end {
    if is_open_modal(tree, at) { result is some(modal) and at <= modal }
  }

  if end <= 0 { return none }
  if is_open_modal(tree, end - 1) { end - 1 } else { front_modal_before(tree, end - 1) }
}
