// Works out what a screen reader calls each node, much as the W3C's Accessible Name Computation
// does.

import ./node { Role }
import ./tree { Tree }
import ./words { key, say, tidy }

pub data Name {
  text: Text,  // It's empty if the node has no name.
  key: Text,

  // False for a heading, a cell or a row that's named by its contents, which nobody would call its
  // label.
  is_label: Bool,
}

pub fn name_all(tree: Tree, is_hidden: [Bool]) -> List<Name> {
  claim terminates
  claim result.size == tree.size()

  namer = Namer { tree, is_hidden }
  List.filled_by(tree.size(), at => namer.name(at))
}

type Namer { tree: read Tree, is_hidden: [Bool] }

// The first source that has something to say gives the name.
fn Namer.name(self, at: Size) -> Name {
  node = @tree.node(at)
  var text = tidy(node.label), is_label = true
  if text.is_empty() and node.role.is_named_by_contents() {
    text = @read(at, named: at)
    is_label = text.is_empty() or node.role.is_control()
  }

  if text.is_empty() { text = tidy(node.hint) }
  Name { key: key(text), is_label: is_label and not text.is_empty(), text }
}

// What's said for `start` and its descendants, as part of the name of the node at `named`.
fn Namer.read(self, start: Size, named: Size) -> Text {
  var said = "", at = start
  var hinted: Size? = none  // The innermost node that has a hint, and hasn't said anything yet.
  end = @tree.end(start)
  while at < end {
    node = @tree.node(at)
    size_before = said.size
    if at != start and @is_left_out(at, start) {
      at = @tree.end(at)
    } else if @stand_in(at, named) is some(text) {
      say(edit said, text)
      at = @tree.end(at)
    } else {
      say(edit said, node.text)
      if at != named and not tidy(node.hint).is_empty() { hinted = at }
      at += 1
    }

    if said.size > size_before { hinted = none }
    if hinted is some(silent) and at >= @tree.end(silent) {
      say(edit said, @tree.node(silent).hint)
      hinted = none
    }
  }

  said
}

// Whether a descendant of `start` is no part of what `start` says.
fn Namer.is_left_out(self, at: Size, start: Size) -> Bool {
  stands_alone(@tree.node(at).role) or (@is_hidden[at] and not @is_hidden[start])
}

// Toolkits nest these in the node that opens them, but they aren't part of its name.
fn stands_alone(role: Role) -> Bool { role is :menu | :dialog | :alert_dialog | :tree_item }

// What a node says in place of its text and its descendants', if anything.
fn Namer.stand_in(self, at: Size, named: Size) -> Text? {
  node = @tree.node(at)
  if node.role.kind is :field {
    return if at == named { node.label } else { node.value }
  }

  if tidy(node.label).is_empty() { none } else { node.label }
}
