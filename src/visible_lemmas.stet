// Why a slice of a transcript is the text of a subtree, and why one search serves every node.

part of visible

// Whether this has the first `count` texts that are in a layer.
spec fn Transcript.records(self, tree: Tree, texts: [Text], layer: Bool, count: Int) -> Bool {
  @offsets.size == count + 1
    and @text.bytes == spaced(tree, texts, layer, 0, count)
    and @offsets.is_sorted()
    and every at, offset in @offsets {
      offset <= @text.size and offset == spaced(tree, texts, layer, 0, at).size
    }
}

proof fn spaced_splits(tree: Tree, texts: [Text], layer: Bool, middle: Int, end: Int) {
  require 0 <= middle <= end
  decreases end
  claim spaced(tree, texts, layer, 0, end)
    == spaced(tree, texts, layer, 0, middle) + spaced(tree, texts, layer, middle, end)

  if middle < end { spaced_splits(tree, texts, layer, middle, end - 1) }
}

proof fn spaced_is_slice(
  transcript: Transcript,
  tree: Tree,
  texts: [Text],
  layer: Bool,
  start: Int,
  end: Int,
) {
  require transcript.records(tree, texts, layer, texts.size)
  claim if 0 <= start <= end <= texts.size {
    transcript.text.bytes[transcript.offsets[start]..transcript.offsets[end]]
      == spaced(tree, texts, layer, start, end)
  }

  if 0 <= start <= end <= texts.size {
    // The transcript is what comes before `start`, then the slice, and then the rest.
    spaced_splits(tree, texts, layer, start, end)
    spaced_splits(tree, texts, layer, end, texts.size)
  }
}

// Whether `found` is the first place at or after `start` where `part` appears.
spec fn is_first_from(text: [u8], part: [u8], start: Int, found: Int?) -> Bool {
  (found is none or (found is some(at) and start <= at and appears_at(text, part, at)))
    and every earlier in start..(found else text.size + 1) { not appears_at(text, part, earlier) }
}

spec fn is_next(text: [u8], part: [u8], start: Int, distance: Size?) -> Bool {
  is_first_from(text, part, start, if distance is some(bytes) { start + bytes } else { none })
}

// Some nodes' text has `part` in it just if the next place where that appears is soon enough.
proof fn next_decides(layers: Layers, tree: Tree, start: Int, end: Int, part: [u8], next: Size?) {
  spec layer = tree.inherits(start, :hidden)
  spec transcript = if layer { layers.off_screen } else { layers.on_screen }
  spec shown = layers.shown(tree, start, end)

  require layers.is_of(tree) and 0 <= start < end <= layers.texts.size
  require is_next(transcript.text, part, transcript.offsets[start], next)

  claim shown.contains(part) == (next is some(distance) and distance <= shown.size - part.size)

  spaced_is_slice(transcript, tree, layers.texts, layer, start, end)
}

// Text is never credited to a node on the other side of a modal dialog, so if a person can get to
// it, so can `by_text`.
pub proof fn text_stays_in_reach(tree: Tree, modal: Int, at: Int) {
  require is_open_modal(tree, modal)
  decreases max(at, 0)
  claim is_in_front(tree, owner_of(tree, at), modal) == is_in_front(tree, at, modal)

  if tree.entries.get(at) is some(entry) and entry.parent is some(parent) {
    text_stays_in_reach(tree, modal, parent)
    front_follows_parent(tree, modal, at)
  }
}
