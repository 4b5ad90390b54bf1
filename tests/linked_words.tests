// A name has the words that its links lead to, and has no node's words twice. Each node here has a
// word of its own, so these tests need no model.

import controls { Node, Role, Screen, by_id, by_role }
import random
import ./samples { Theme }

fn with_own_words(node: Node, word: Str = "n") -> Node {
  Node {
    ..node,
    text: unless_blank(node.text, word),
    label: unless_blank(node.label, word),
    hint: unless_blank(node.hint, word),
    value: unless_blank(node.value, word),
    children: List.filled_by(
      node.children.size,
      i => with_own_words(node.children[i], "{word}-{i}"),
    ),
  }
}

fn unless_blank(text: Str, word: Str) -> Text {
  if text.is_blank() { text } else { word }
}

test "no name says one node's words twice" (seed: Int) {
  var rng = random.new(seed)
  screen = Screen(with_own_words(Theme.labels.screen(edit rng)))
  for role in Role.all {
    for found in screen.find_all(by_role(role).including(:hidden).including(:behind_modal)) {
      words = found.name.words().list()
      expect Set.of(words).size == words.size
    }
  }
}

test "a row's name begins with all that its first picture's links say" (seed: Int) {
  var rng = random.new(seed)
  (inside, outside) = (Theme.labels.screen(edit rng, 3), Theme.labels.screen(edit rng, 2))
  labelled_by: List<Text> = each(["a"], ["b", "c"], ["e", "d", "a"])
  picture = Node { role: :image, id: "picture", labelled_by }
  row = Node { role: :row, id: "row", children: [picture, inside] }
  screen = Screen(with_own_words(Node { children: [row, outside] }))
  linked = screen.find(by_id("picture").including(:behind_modal)).name.words().list()
  whole = screen.find(by_id("row").including(:behind_modal)).name.words().list()
  expect whole.first_items(linked.size) == linked
}
