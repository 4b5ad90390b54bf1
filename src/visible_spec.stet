// What it means for words to be seen in a node. None of this calls the code that looks for them.

part of visible

// Whether this holds the text of the tree's nodes, and knows who owns each.
pub spec fn VisibleText.describes(self, tree: Tree) -> Bool {
  @written.is_of(tree)
    and @keys.is_of(tree)
    and @owners.size == tree.size()
    and (every at, owner in @owners { owner == owner_of(tree, at) })
    and (every at, entry in tree.entries { @written.texts[at] == tidy(entry.node.text) })
    and (every at, entry in tree.entries { @keys.texts[at] == key(entry.node.text) })
}

spec fn Layers.is_of(self, tree: Tree) -> Bool {
  @texts.size == tree.size()
    and @on_screen.records(tree, @texts, false, @texts.size)
    and @off_screen.records(tree, @texts, true, @texts.size)
}

// All that a node and its descendants show.
pub spec fn VisibleText.as_written(self, tree: Tree, at: Int) -> [u8] {
  @written.shown(tree, at, end_of(tree, at))
}

// Whether `by_text` finds this node.
pub spec fn VisibleText.is_found(self, tree: Tree, wording: Wording, at: Int) -> Bool {
  any inner in 0..tree.size() {
    owner_of(tree, inner) == at and @is_innermost(tree, wording, inner)
  }
}

spec fn VisibleText.is_innermost(self, tree: Tree, wording: Wording, at: Int) -> Bool {
  @keys.has_words(tree, wording, at, at + 1)
    or (@keys.has_words(tree, wording, at, end_of(tree, at))
      and not @has_child_showing(tree, wording, at, at + 1))
}

// Whether `showing` keeps this node.
pub spec fn VisibleText.is_showing(self, tree: Tree, wording: Wording, at: Int) -> Bool {
  decreases (max(tree.size() - at, 0), 0)

  if not (0 <= at < tree.size()) { return false }
  @keys.has_words(tree, wording, at, at + 1)
    or @keys.has_words(tree, wording, at, end_of(tree, at))
    or @has_child_showing(tree, wording, at, at + 1)
}

// Only the children at `first` or later count, and a node that's on screen has no hidden ones.
spec fn VisibleText.has_child_showing(
  self,
  tree: Tree,
  wording: Wording,
  at: Int,
  first: Int,
) -> Bool {
  decreases (max(tree.size() - first, 0), 1)

  any child in first..tree.size() {
    tree.entries.get(child) is some(entry)
      and entry.parent == at
      and are_shown_together(tree, child, at)
      and @is_showing(tree, wording, child)
  }
}

spec fn are_shown_together(tree: Tree, a: Int, b: Int) -> Bool {
  tree.inherits(a, :hidden) == tree.inherits(b, :hidden)
}

spec fn owner_of(tree: Tree, at: Int) -> Int { speaker_of(tree, at) else at }

// The control or field that a plain node in this one's place would have its text credited to.
pub spec fn control_around(tree: Tree, at: Int) -> Int? {
  entry = try tree.entries.get(at)
  parent = try entry.parent
  if keeps_its_text(tree, at) or not are_shown_together(tree, at, parent) { return none }
  speaker = try speaker_of(tree, parent)
  if tree.entries[speaker].node.role.kind is :control | :field { speaker } else { none }
}

// The control, heading or cell that a node is, or that it's in with only plain nodes, groups
// and paragraphs between them.
spec fn speaker_of(tree: Tree, at: Int) -> Int? {
  decreases max(at, 0)
  claim if result is some(speaker) {
    tree.entries.get(speaker) is some(entry)
      and entry.node.role.kind is :control | :field | :content
  }

  entry = try tree.entries.get(at)
  if entry.node.role.kind is :control | :field | :content { return at }
  is_layout = entry.node.role.kind == :plain or entry.node.role is :group | :paragraph
  if not is_layout or keeps_its_text(tree, at) { return none }
  parent = try entry.parent
  if parent < at and are_shown_together(tree, at, parent) { speaker_of(tree, parent) } else { none }
}

spec fn keeps_its_text(tree: Tree, at: Int) -> Bool {
  has_opener(tree, at) or (tree.entries.get(at) is some(entry) and entry.node.states.has(:modal))
}

spec fn end_of(tree: Tree, at: Int) -> Int {
  entry = tree.entries.get(at) else return at
  at + 1 + entry.descendant_count
}

spec fn Layers.has_words(self, tree: Tree, wording: Wording, start: Int, end: Int) -> Bool {
  @shown(tree, start, end).size > 0 and wording.accepts(@shown(tree, start, end))
}

// The texts from `start` up to `end` that are hidden just if the first is, with spaces between.
spec fn Layers.shown(self, tree: Tree, start: Int, end: Int) -> [u8] {
  text = spaced(tree, @texts, tree.inherits(start, :hidden), start, end)
  text[..max(text.size - 1, 0)]
}

spec fn spaced(tree: Tree, texts: [Text], layer: Bool, start: Int, end: Int) -> [u8] {
  decreases max(end - start, 0)

  if end <= start { return [] }
  earlier = spaced(tree, texts, layer, start, end - 1)
  last = texts.get(end - 1) else return earlier
  if last.size > 0 and tree.inherits(end - 1, :hidden) == layer {
    earlier + last.bytes + [' ']
  } else {
    earlier
  }
}
