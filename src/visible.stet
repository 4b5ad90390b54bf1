// The text that a screen shows, and the nodes where given words can be seen.

part visible_spec, visible_lemmas

import ./popups { Popups, has_opener }
import ./reach { front_follows_parent, is_in_front, is_open_modal }
import ./tree { Tree }
import ./words { Wording, key, tidy }

pub type VisibleText {
  written: Layers,
  keys: Layers,

  // For each node, the one that its text is credited to. Text that's laid out inside a control,
  // a heading or a cell belongs to that, and any other node keeps its own.
  owners: List<Size>,
}

// Where some words are seen, with a Bool for each position.
pub data Sightings {
  is_found: List<Bool>,    // The words are in this node, and not just in one that's inside it.
  is_showing: List<Bool>,  // The words are in this node, or in one that's inside it.
}

pub fn VisibleText.new(tree: Tree, popups: Popups) -> VisibleText {
  proved require popups.describes(tree)
  claim result.describes(tree)

  var owners = List<Size>()
  for at, entry in tree.entries {
    invariant owners.size == at and every done, owner in owners { owner == owner_of(tree, done) }

    outer = if entry.node.role.is_layout() { owner_around(tree, popups, owners, at) } else { none }

    owners.push(outer else at)
  }

  VisibleText {
    written: Layers(tree, tree.entries.map(entry => tidy(entry.node.text))),
    keys: Layers(tree, tree.entries.map(entry => key(entry.node.text))),
    owners,
  }
}

// The control, heading or cell that a plain node at `at` would have its text credited to.
fn owner_around(tree: Tree, popups: Popups, owners: [Size], at: Size) -> Size? {
  parent = try tree.parent(at)

  // A modal node or a popup can be within reach when its parent isn't, so it has to keep its text.
  is_apart = tree.is_hidden(at) != tree.is_hidden(parent)
    or tree.node(at).states.has(:modal)
    or popups.is_popup(at)
  if not is_apart and tree.node(owners[parent]).role.owns_text() { owners[parent] } else { none }
}

// The control or field that a node is laid out in.
pub fn VisibleText.enclosing_control(self, tree: Tree, popups: Popups, at: Size) -> Size? {
  proved require @describes(tree) and at < tree.size()
  proved require popups.describes(tree)
  claim result == control_around(tree, at)

  owner = try owner_around(tree, popups, @owners, at)
  if tree.node(owner).role.is_control() { owner } else { none }
}

// All that a node and its descendants show.
pub fn VisibleText.of(self, tree: Tree, at: Size) -> Str {
  from self
  proved require @describes(tree) and at < tree.size()
  claim result.bytes == @as_written(tree, at)

  @written.span(tree, at, tree.end(at))
}

// Words are seen in a node whose own text matches, and in the innermost nodes whose whole text
// does.
pub fn VisibleText.look_for(self, tree: Tree, wording: Wording) -> Sightings {
  proved require @describes(tree)
  claim result.is_found.size == tree.size() and result.is_showing.size == tree.size()
  claim every at in 0..tree.size() { result.is_found[at] == @is_found(tree, wording, at) }
  claim every at in 0..tree.size() { result.is_showing[at] == @is_showing(tree, wording, at) }

  matches_in_full = @keys.which_match_in_full(tree, wording)
  var is_found = List.filled(tree.size(), false), is_showing = List.filled(tree.size(), false)

  // Going backward, a node's descendants have all reported to it by the time it's reached.
  for at in reverse 0..tree.size() {
    invariant is_found.size == tree.size() and is_showing.size == tree.size()
    invariant every i in at..tree.size() { is_showing[i] == @is_showing(tree, wording, i) }
    invariant every i in 0..at { is_showing[i] == @has_child_showing(tree, wording, i, at) }
    invariant every i in 0..tree.size() {
      is_found[i] == any inner in at..tree.size() {
        owner_of(tree, inner) == i and @is_innermost(tree, wording, inner)
      }
    }

    if shows(wording, @keys.span(tree, at, at + 1))
        or (not is_showing[at] and matches_in_full[at]) {
      is_found[@owners[at]] = true
      is_showing[at] = true
    }

    if is_showing[at]
        and tree.parent(at) is some(parent)
        and tree.is_hidden(parent) == tree.is_hidden(at) {
      is_showing[parent] = true
    }
  }

  Sightings { is_found, is_showing }
}

// For each node, whether some text that's credited to it resembles the words. That's a node's own
// text, or its whole text if no child has all of that, or has the words.
pub fn VisibleText.which_resemble(self, tree: Tree, wording: Wording) -> List<Bool> {
  proved require @describes(tree)

  var is_alike = List.filled(tree.size(), false), is_left_to_child = List.filled(tree.size(), false)
  if wording.is_blank() { return is_alike }

  has_words = @keys.which_match_in_full(tree, wording.as_part())
  for at in reverse 0..tree.size() {
    whole = @keys.span(tree, at, tree.end(at))
    is_whole_alike = not is_left_to_child[at] and (has_words[at] or wording.is_close_to(whole))
    if is_whole_alike or wording.resembles(@keys.span(tree, at, at + 1)) {
      is_alike[@owners[at]] = true
    }

    parent = tree.parent(at) else continue
    is_all_of_parent = whole.size == @keys.span(tree, parent, tree.end(parent)).size
    if tree.is_hidden(parent) == tree.is_hidden(at) and (has_words[at] or is_all_of_parent) {
      is_left_to_child[parent] = true
    }
  }

  is_alike
}

fn shows(wording: Wording, key: Str) -> Bool { not key.is_empty() and wording.matches(key) }

// A node that's on screen shows nothing of its hidden descendants. A hidden node is taken to show
// all of them, as it is for names.
type Layers { texts: ProofOnly<[Text]>, on_screen: Transcript, off_screen: Transcript }

fn Layers.new(tree: Tree, texts: [Text]) -> Layers {
  proved require texts.size == tree.size()
  claim result.texts == texts and result.is_of(tree)

  var on_screen = Transcript {}, off_screen = Transcript {}
  for at, text in texts {
    on_screen.add(if tree.is_hidden(at) { "" } else { text })
    off_screen.add(if tree.is_hidden(at) { text } else { "" })
  }

  Layers { texts: proof_only(texts), on_screen, off_screen }
}

// The text of the nodes from `start` up to `end`, as the node at `start` shows it.
fn Layers.span(self, tree: Tree, start: Size, end: Size) -> Str {
  from self
  proved require @is_of(tree)
  claim if start < end <= @texts.size { result.bytes == @shown(tree, start, end) }

  proof spaced_is_slice(@on_screen, tree, @texts, false, start, end)
  proof spaced_is_slice(@off_screen, tree, @texts, true, start, end)
  if tree.is_hidden(start) { @off_screen.span(start, end) } else { @on_screen.span(start, end) }
}

// For each node, whether the text that it and its descendants show matches the words.
fn Layers.which_match_in_full(self, tree: Tree, wording: Wording) -> List<Bool> {
  proved require @is_of(tree)
  claim result.size == tree.size()
  claim every at in 0..tree.size() {
    result[at] == @has_words(tree, wording, at, end_of(tree, at))
  }

  part = wording.part()
    else return List.filled_by(tree.size(), at => shows(wording, @span(tree, at, tree.end(at))))

  // Searching each node's text would read a deep node's again for each of its ancestors.
  on_screen = @on_screen.distances_to(part)
  off_screen = @off_screen.distances_to(part)
  List.filled_by(tree.size(), at => {
    size = @span(tree, at, tree.end(at)).size
    next = if tree.is_hidden(at) { off_screen[at] } else { on_screen[at] }
    proof next_decides(self, tree, at, end_of(tree, at), part, next)
    size > 0 and next is some(distance) and distance <= size - part.size
  })
}

// Each node's text in reading order, so that the text of any subtree is one slice and needs no
// copy.
type Transcript { text: Text = "", offsets: List<Size> = [0] }

fn Transcript.add(edit self, text: Str) {
  if not text.is_empty() { @text.add("{text} ") }
  @offsets.push(@text.size)
}

// It leaves out the space that follows the last text.
fn Transcript.span(self, start: Size, end: Size) -> Str {
  @text[@offsets[start]..max(@offsets[start], @offsets[end] - 1)]
}

// For each node, how many bytes there are from the start of its text to where `part` next appears.
fn Transcript.distances_to(self, part: Str) -> List<Size?> {
  proved require @offsets.is_sorted() and every offset in @offsets { offset <= @text.size }
  claim result.size == @offsets.size
  claim every at, offset in @offsets { is_next(@text, part, offset, result[at]) }

  var distances = List<Size?>(), next = @text.bytes.find_bytes(part)
  for at, offset in @offsets {
    invariant is_first_from(@text, part, if at == 0 { 0 } else { @offsets[at - 1] }, next)

    if next is some(passed) and passed < offset {
      next = @text.bytes[offset..].find_bytes(part).map(distance => offset + distance)
    }

    distances.push(next.map(found => found - offset))
  }

  distances
}
