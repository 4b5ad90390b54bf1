// Works out what a screen reader calls each node, much as the W3C's Accessible Name Computation
// does.

import ./links { Links }
import ./node { Role }
import ./tree { Tree }
import ./words { key, spoken }

pub data Name {
  text: Text,  // It's empty if the node has no name.
  key: Text,

  // False for a heading, a cell or a row that's named by its contents, which nobody would call its
  // label.
  is_label: Bool,
}

// Whether a node with this role and name is a container that means nothing.
pub fn is_wrapper(role: Role, name: Name) -> Bool {
  (role.kind == :plain or role == :group) and name.text.is_empty()
}

pub fn name_all(tree: Tree, links: Links) -> List<Name> {
  claim terminates
  claim result.size == tree.size()
  claim every name in result { name.key == key(name.text) }

  namer = Namer { tree, links }
  List.filled_by(tree.size(), at => namer.name(at))
}

pub data Namer { tree: read Tree, links: read Links }

// One pass over `start` and its descendants, for the name of the node at `named`.
data Reading {
  named: Size,
  start: Size,
  purpose: Purpose,
  skipped: [Size] = [],  // Nodes that are said elsewhere in the name.
}

// No `labelled_by` is followed while reading what one led to. That's why naming ends, even if
// labels refer to each other.
type Purpose = contents | label_node | link_target

// A name as far as it has been said. Only `add` puts words in it.
type Speech {
  text: Text = "",
  speakers: Set<Size> = Set(),

  // How often a node has had words to say. Repeats count, since what says only words that came
  // earlier isn't silent, and so doesn't give way to a label or a hint.
  turns: Int = 0,
}

// A node's words are kept only where they first come.
fn Speech.add(edit self, speaker: Size, text: Str) {
  words = spoken(text)
  if words.is_empty() { return }
  @turns += 1
  if not @speakers.add(speaker) { return }
  if not @text.is_empty() { @text.add(" ") }
  @text.add(words)
}

// The first source that has something to say gives the name.
fn Namer.name(self, at: Size) -> Name {
  node = @tree.node(at)
  var text = @read_links(@links.labelled_by[at], at), is_label = true
  if text.is_empty() { text = spoken(node.label) }
  if text.is_empty() { text = @read_labels(@links.label_nodes[at], at) }
  if text.is_empty() and node.role.is_named_by_contents() {
    text = @read_contents(at)
    is_label = text.is_empty() or node.role.is_control()
  }

  if text.is_empty() { text = spoken(node.hint) }
  Name { key: key(text), is_label: is_label and not text.is_empty(), text }
}

fn Namer.read_contents(self, named: Size) -> Text {
  var speech = Speech {}
  @say(edit speech, Reading { named, start: named, purpose: :contents })
  speech.text
}

// What some label nodes say, one after another, as the name of the node at `named`.
pub fn Namer.read_labels(self, labels: [Size], named: Size) -> Text {
  var speech = Speech {}
  for start in labels {
    @say(edit speech, Reading { named, start, purpose: :label_node })
  }

  speech.text
}

// What the targets of one `labelled_by` say, one after another, as the name of the node at `named`.
pub fn Namer.read_links(self, targets: [Size], named: Size) -> Text {
  var speech = Speech {}
  @say_links(edit speech, targets, named)
  speech.text
}

fn Namer.say_links(self, edit speech: Speech, targets: [Size], named: Size) {
  decreases (links_left(:link_target), 3)

  for target in targets {
    turns_before = speech.turns

    // allow(deep-input): a reading starts another only for a link's target, and that one starts none.
    @say_labels_of_target(edit speech, target, targets, named)
    if speech.turns == turns_before {
      @say(edit speech, Reading { named, start: target, purpose: :link_target })
    }
  }
}

// A target's label nodes speak for it, unless it has a `label` or is a field that says its value.
// They leave out whatever the same `labelled_by` lists, which has its own place in the name.
fn Namer.say_labels_of_target(
  self,
  edit speech: Speech,
  target: Size,
  targets: [Size],
  named: Size,
) {
  decreases (links_left(:link_target), 2)

  node = @tree.node(target)
  if not spoken(node.label).is_empty() or (node.role.kind is :field and target != named) { return }

  for start in @links.label_nodes[target] {
    if targets.any(other => other != target and @tree.holds(other, start)) { continue }
    @say(edit speech, Reading { named, start, purpose: :link_target, skipped: targets })
  }
}

fn Namer.say(self, edit speech: Speech, reading: Reading) {
  claim terminates
  decreases (links_left(reading.purpose), 1)

  var at = reading.start
  var hinted: Size? = none  // The innermost node that has a hint, and hasn't said anything yet.
  end = @tree.end(reading.start)
  while at < end {
    node = @tree.node(at)
    turns_before = speech.turns
    if at != reading.start and @is_left_out(at, reading) {
      at = @tree.end(at)
    } else if @say_stand_in(edit speech, at, reading) {
      at = @tree.end(at)
    } else {
      speech.add(at, node.text)
      if at != reading.named and not spoken(node.hint).is_empty() { hinted = at }
      at += 1
    }

    if speech.turns > turns_before { hinted = none }
    if hinted is some(silent) and at >= @tree.end(silent) {
      speech.add(silent, @tree.node(silent).hint)
      hinted = none
    }
  }
}

// Says what a node has in place of its text and its descendants'. Returns false if it has no such
// thing.
fn Namer.say_stand_in(self, edit speech: Speech, at: Size, reading: Reading) -> Bool {
  decreases (links_left(reading.purpose), 0)

  node = @tree.node(at)
  if node.role.kind is :field {
    speech.add(at, if at == reading.named { node.label } else { node.value })
    return true
  }

  turns_before = speech.turns
  if reading.purpose != :link_target {
    @say_links(edit speech, @links.labelled_by[at], reading.named)
  }

  if speech.turns == turns_before { speech.add(at, node.label) }
  speech.turns > turns_before
}

// Whether a descendant of the reading's start is no part of what that says.
fn Namer.is_left_out(self, at: Size, reading: Reading) -> Bool {
  stands_alone(@tree.node(at).role)
    or @tree.is_hidden(at) != @tree.is_hidden(reading.start)
    or (at == reading.named and reading.purpose == :label_node)
    or reading.skipped.has(at)
}

// Toolkits nest these in the node that opens them, but they aren't part of its name.
fn stands_alone(role: Role) -> Bool { role is :menu | :dialog | :alert_dialog | :tree_item }

spec fn links_left(purpose: Purpose) -> Int {
  if purpose == :link_target { 0 } else { 1 }
}
