// Works out what a screen reader calls each node, much as the W3C's Accessible Name Computation
// does.

import ./links { Links }
import ./node { Role }
import ./tree { Tree }
import ./words { key, say, spoken }

pub data Name {
  text: Text,  // It's empty if the node has no name.
  key: Text,

  // False for a heading, a cell or a row that's named by its contents, which nobody would call its
  // label.
  is_label: Bool,
}

// Whether a node with this role and name is a container that means nothing.
pub fn is_wrapper(role: Role, name: Name) -> Bool {
  (role.kind == :plain or role == :group) and name.text.is_empty()
}

pub fn name_all(tree: Tree, is_hidden: [Bool], links: Links) -> List<Name> {
  claim terminates
  claim result.size == tree.size()
  claim every name in result { name.key == key(name.text) }

  namer = Namer { tree, is_hidden, links }
  List.filled_by(tree.size(), at => namer.name(at))
}

pub data Namer { tree: read Tree, is_hidden: [Bool], links: read Links }

// One pass over `start` and its descendants, for the name of the node at `named`.
data Reading {
  named: Size,
  start: Size,
  purpose: Purpose,
  skipped: [Size] = [],  // Nodes that are said elsewhere in the name.
}

// No `labelled_by` is followed while reading what one led to. That's why naming ends, even if
// labels refer to each other.
type Purpose = contents | label_node | link_target

// The first source that has something to say gives the name.
fn Namer.name(self, at: Size) -> Name {
  node = @tree.node(at)
  var text = @read_links(@links.labelled_by[at], at), is_label = true
  if text.is_empty() { text = spoken(node.label) }
  if text.is_empty() { text = @read_labels(@links.label_nodes[at], at) }
  if text.is_empty() and node.role.is_named_by_contents() {
    text = @read(Reading { named: at, start: at, purpose: :contents })
    is_label = text.is_empty() or node.role.is_control()
  }

  if text.is_empty() { text = spoken(node.hint) }
  Name { key: key(text), is_label: is_label and not text.is_empty(), text }
}

// What some label nodes say, one after another, as the name of the node at `named`.
pub fn Namer.read_labels(self, labels: [Size], named: Size) -> Text {
  var said = ""
  for start in labels {
    say(edit said, @read(Reading { named, start, purpose: :label_node }))
  }

  said
}

// What the targets of one `labelled_by` say, one after another, in the name of the node at `named`.
pub fn Namer.read_links(self, targets: [Size], named: Size) -> Text {
  decreases (links_left(:link_target), 3)

  var said = ""
  for target in targets {
    // allow(deep-input): a reading starts another only for a link's target, and that one starts none.
    var text = @read_labels_of_target(target, targets, named)
    if text.is_empty() {
      text = @read(Reading { named, start: target, purpose: :link_target })
    }

    say(edit said, text)
  }

  said
}

// A target's label nodes speak for it, unless it has a `label` or is a field that says its value.
// They leave out whatever the same `labelled_by` lists, which would be said twice.
fn Namer.read_labels_of_target(self, target: Size, targets: [Size], named: Size) -> Text {
  decreases (links_left(:link_target), 2)

  node = @tree.node(target)
  if not spoken(node.label).is_empty() or (node.role.kind is :field and target != named) {
    return ""
  }

  var said = ""
  for start in @links.label_nodes[target] {
    if targets.any(other => other != target and @tree.holds(other, start)) { continue }
    say(edit said, @read(Reading { named, start, purpose: :link_target, skipped: targets }))
  }

  said
}

fn Namer.read(self, reading: Reading) -> Text {
  claim terminates
  decreases (links_left(reading.purpose), 1)

  var said = "", at = reading.start
  var hinted: Size? = none  // The innermost node that has a hint, and hasn't said anything yet.
  end = @tree.end(reading.start)
  while at < end {
    node = @tree.node(at)
    size_before = said.size
    if at != reading.start and @is_left_out(at, reading) {
      at = @tree.end(at)
    } else if @stand_in(at, reading) is some(text) {
      say(edit said, text)
      at = @tree.end(at)
    } else {
      say(edit said, node.text)
      if at != reading.named and not spoken(node.hint).is_empty() { hinted = at }
      at += 1
    }

    if said.size > size_before { hinted = none }
    if hinted is some(silent) and at >= @tree.end(silent) {
      say(edit said, @tree.node(silent).hint)
      hinted = none
    }
  }

  said
}

// What a node says in place of its text and its descendants', if anything.
fn Namer.stand_in(self, at: Size, reading: Reading) -> Text? {
  decreases (links_left(reading.purpose), 0)

  node = @tree.node(at)
  if node.role.kind is :field {
    return if at == reading.named { node.label } else { node.value }
  }

  if reading.purpose != :link_target {
    targets = @links.labelled_by[at].filter(target => not @is_read_anyway(target, at, reading))
    linked = @read_links(targets, reading.named)
    if not linked.is_empty() { return linked }
  }

  if spoken(node.label).is_empty() { none } else { node.label }
}

// Whether a descendant of the reading's start is no part of what that says.
fn Namer.is_left_out(self, at: Size, reading: Reading) -> Bool {
  stands_alone(@tree.node(at).role)
    or @is_hidden[at] != @is_hidden[reading.start]
    or (at == reading.named and reading.purpose == :label_node)
    or reading.skipped.has(at)
}

// Toolkits nest these in the node that opens them, but they aren't part of its name.
fn stands_alone(role: Role) -> Bool { role is :menu | :dialog | :alert_dialog | :tree_item }

// Whether the target of a link at `holder` is elsewhere in what's being read, so that following the
// link would say it twice.
fn Namer.is_read_anyway(self, target: Size, holder: Size, reading: Reading) -> Bool {
  if not @tree.holds(reading.start, target) or @tree.holds(holder, target) { return false }

  // The reading has got to `holder`, so only the nodes that aren't around that can keep it out.
  var step = target
  while not @tree.holds(step, holder) {
    decreases step

    if @is_left_out(step, reading) or (step != target and @speaks_over(step, target)) {
      return false
    }

    step = @tree.parent(step) else panic("the reading's start is around both")
  }

  true
}

// Whether a node says a value or a label in place of a descendant's words.
fn Namer.speaks_over(self, at: Size, descendant: Size) -> Bool {
  node = @tree.node(at)
  targets = @links.labelled_by[at]
  if node.role.kind is :field { return true }
  if targets.is_empty() { not spoken(node.label).is_empty() } else { not targets.has(descendant) }
}

spec fn links_left(purpose: Purpose) -> Int {
  if purpose == :link_target { 0 } else { 1 }
}
