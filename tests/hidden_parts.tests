// A hidden heading, header or cell changes no section and no column of anything on screen.

import controls { Element, Node, Query, Role, Screen, by_role }
import random { Rng }
import ./helpers { heading, hidden }
import ./samples { Theme, with_openers }

// None of these has an id or a link, so none is a label.
fn hidden_part(edit rng: Rng) -> Node {
  title = heading("Save", rng.below(4))
  header = Node { role: :column_header, text: "Save", column_span: rng.below(3) }
  row = Node { role: :row, children: [header, header] }
  parts = [title, header, Node { ..header, role: :cell }, row]
  part = parts[rng.below(parts.size)]
  around: List<Role> = [:generic, :group, :link, :button]
  hidden(
    if rng.chance(0.5) {
      part
    } else {
      Node { role: around[rng.below(around.size)], children: [part] }
    }
  )
}

fn with_hidden_parts(edit rng: Rng, node: Node) -> Node {
  // A hidden node may be a label, and it would then say whatever was added to it.
  if node.states.has(:hidden) { return node }

  var children = node.children.map(child => with_hidden_parts(edit rng, child))
  while rng.chance(0.4) {
    children.insert(rng.below(children.size + 1), hidden_part(edit rng))
  }

  Node { ..node, children }
}

fn on_screen(screen: Screen, query: Query) -> List<Element> {
  screen.find_all(query.that_is_not(:hidden)).map(found => Element { ..found, position: 0 })
}

test "hidden headings, headers and cells change no answer about what's on screen" (seed: Int) {
  set_time_limit(120s)
  var rng = random.new(seed)
  layout = Theme.layout.screen(edit rng)
  root = each(layout, with_openers(edit rng, layout))
  (bare, padded) = (Screen(root), Screen(with_hidden_parts(edit rng, root)))
  var queries = Role.all.map(role => by_role(role).including(:behind_modal))
  for _ in 0..8 { queries.push(Theme.layout.request(edit rng).query()) }
  for query in queries { expect on_screen(padded, query) == on_screen(bare, query) }
}
