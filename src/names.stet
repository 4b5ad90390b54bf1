// Works out what a screen reader calls each node, much as the W3C's Accessible Name Computation
// does.

import ./links { Links }
import ./node { Role }
import ./tree { Tree }
import ./words { key, spoken }

pub data Name {
  text: Text,  // It's empty if the node has no name.
  key: Text,

  // False for a heading, a cell or a row that's named by its contents, which nobody would call its
  // label.
  is_label: Bool,
}

// Whether a node with this role and name is a container that means nothing.
pub fn is_wrapper(role: Role, name: Name) -> Bool {
  (role.kind == :plain or role == :group) and name.text.is_empty()
}

pub fn name_all(tree: Tree, links: Links) -> List<Name> {
  claim terminates
  claim result.size == tree.size()
  claim every name in result { name.key == key(name.text) }

  namer = Namer { tree, links }
  List.filled_by(tree.size(), at => namer.name(at))
}

// Whether `target` has nothing to say when the `labelled_by` of `holder` leads to it.
pub fn is_blank_target(tree: Tree, links: Links, target: Size, holder: Size) -> Bool {
  var speech = Speech {}
  not Namer { tree, links }.say_links(edit speech, [target], holder)
}

// Whether `label` has nothing to say as a label for `control`.
pub fn is_blank_label(tree: Tree, links: Links, label: Size, control: Size) -> Bool {
  var speech = Speech {}
  not Namer { tree, links }.say_labels(edit speech, [label], control)
}

type Namer { tree: read Tree, links: read Links }

// One pass over `start` and its descendants, for the name of the node at `named`.
data Reading {
  named: Size,
  start: Size,
  purpose: Purpose,

  // When a label node speaks for a link's target, these are all the targets of that `labelled_by`.
  // Each has its own place in the name, so the label passes over them. `Speech.speakers` wouldn't
  // do: it would keep a later target's words here, and would let a label that only repeats an
  // earlier target speak in place of this one.
  skipped: [Size] = [],
}

// No `labelled_by` is followed while reading what one led to. That's why naming ends, even if
// labels refer to each other.
type Purpose = contents | label_node | link_target

// A name as far as it has been said. Its methods, and each of the `say` functions, return whether
// they had any words to say. Repeats count, since what says only words that came earlier isn't
// silent, and so doesn't give way to a label or a hint.
type Speech { text: Text = "", speakers: Set<Size> = Set() }

// A node's words are kept only where they first come.
fn Speech.add(edit self, speaker: Size, text: Str) -> Bool {
  words = spoken(text)
  if words.is_empty() { return false }
  if not @speakers.add(speaker) { return true }
  if not @text.is_empty() { @text.add(" ") }
  @text.add(words)
  true
}

// Gives a silent speech its only words. Nothing follows them, so no speaker has to be recorded.
fn Speech.set(edit self, text: Str) -> Bool {
  @text = spoken(text)
  not @text.is_empty()
}

// The first source that has something to say gives the name.
fn Namer.name(self, at: Size) -> Name {
  node = @tree.node(at)
  var speech = Speech {}
  is_given = @say_links(edit speech, @links.labelled_by[at], at)
    or speech.set(node.label)
    or @say_labels(edit speech, @links.label_nodes[at], at)
  is_from_contents = not is_given
    and node.role.is_named_by_contents()
    and @say(edit speech, Reading { named: at, start: at, purpose: :contents })
  has_name = is_given or is_from_contents or speech.set(node.hint)
  is_label = if is_from_contents { node.role.is_control() } else { has_name }
  Name { key: key(speech.text), is_label, text: speech.text }
}

// Says some label nodes, one after another, in the name of the node at `named`.
fn Namer.say_labels(self, edit speech: Speech, labels: [Size], named: Size) -> Bool {
  var has_spoken = false
  for start in labels {
    if @say(edit speech, Reading { named, start, purpose: :label_node }) { has_spoken = true }
  }

  has_spoken
}

// Says the targets of one `labelled_by`, one after another, in the name of the node at `named`.
fn Namer.say_links(self, edit speech: Speech, targets: [Size], named: Size) -> Bool {
  decreases calls_left(:say_links, :link_target)

  var has_spoken = false
  for target in targets {
    // allow(deep-input): a reading starts another only for a link's target, and that one starts none.
    speaks = @say_labels_of_target(edit speech, target, targets, named)
      or @say(edit speech, Reading { named, start: target, purpose: :link_target })
    if speaks { has_spoken = true }
  }

  has_spoken
}

// A target's label nodes speak for it, unless it has a `label` or is a field that says its value.
// They leave out whatever the same `labelled_by` lists, which has its own place in the name.
fn Namer.say_labels_of_target(
  self,
  edit speech: Speech,
  target: Size,
  targets: [Size],
  named: Size,
) -> Bool {
  decreases calls_left(:say_labels_of_target, :link_target)

  node = @tree.node(target)
  if not spoken(node.label).is_empty() or (node.role.kind is :field and target != named) {
    return false
  }

  var has_spoken = false
  for start in @links.label_nodes[target] {
    if targets.any(other => other != target and @tree.holds(other, start)) { continue }
    reading = Reading { named, start, purpose: :link_target, skipped: targets }
    if @say(edit speech, reading) { has_spoken = true }
  }

  has_spoken
}

fn Namer.say(self, edit speech: Speech, reading: Reading) -> Bool {
  claim terminates
  decreases calls_left(:say, reading.purpose)

  var at = reading.start, has_spoken = false
  var hinted: Size? = none  // The innermost node that has a hint, and hasn't said anything yet.
  end = @tree.end(reading.start)
  while at < end {
    node = @tree.node(at)
    var speaks = false
    if at != reading.start and @is_left_out(at, reading) {
      at = @tree.end(at)
    } else if node.role.kind is :field {
      speaks = speech.add(at, if at == reading.named { node.label } else { node.value })
      at = @tree.end(at)
    } else if @say_stand_in(edit speech, at, reading) {
      speaks = true
      at = @tree.end(at)
    } else {
      speaks = speech.add(at, node.text)
      if at != reading.named and not spoken(node.hint).is_empty() { hinted = at }
      at += 1
    }

    if not speaks and hinted is some(silent) and at >= @tree.end(silent) {
      speaks = speech.add(silent, @tree.node(silent).hint)
    }

    if speaks {
      has_spoken = true
      hinted = none
    }
  }

  has_spoken
}

// Says a node's links, or else its `label`. Either takes the place of its text and its
// descendants'.
fn Namer.say_stand_in(self, edit speech: Speech, at: Size, reading: Reading) -> Bool {
  decreases calls_left(:say_stand_in, reading.purpose)

  follows_links = reading.purpose != :link_target
  (follows_links and @say_links(edit speech, @links.labelled_by[at], reading.named))
    or speech.add(at, @tree.node(at).label)
}

// Whether a descendant of the reading's start is no part of what that says.
fn Namer.is_left_out(self, at: Size, reading: Reading) -> Bool {
  stands_alone(@tree.node(at).role)
    or @tree.is_hidden(at) != @tree.is_hidden(reading.start)
    or (at == reading.named and reading.purpose == :label_node)
    or reading.skipped.has(at)
}

// Toolkits nest these in the node that opens them, but they aren't part of its name.
fn stands_alone(role: Role) -> Bool { role is :menu | :dialog | :alert_dialog | :tree_item }

// The functions that call each other. Each calls only those before it here, except that
// `say_stand_in` calls `say_links` to follow a link.
spec type Caller = say_stand_in | say | say_labels_of_target | say_links

// How many calls deeper a function can go. It can go through them all once more if it may still
// follow a link.
spec fn calls_left(caller: Caller, purpose: Purpose) -> Int {
  Int(caller) + if purpose == :link_target { 0 } else { Caller.all.size }
}
