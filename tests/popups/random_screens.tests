// What openers must and mustn't change, on random screens.

import controls { Element, Node, Query, Role, Screen, by_id, by_role, by_text }
import random
import ../model { Model }
import ../roles { layout_roles }
import ../samples { Theme, with_openers }

fn past_any_modal(screen: Screen, query: Query) -> List<Element> {
  screen.find_all(query.including(:behind_modal))
}

// Being a popup changes what `by_text` and `by_label` find only for a picture or a layout node.
fn without_layout_popups(node: Node) -> Node {
  is_layout = layout_roles.has(node.role) or node.role == :image
  Node {
    ..node,
    opened_by: if is_layout { none } else { node.opened_by },
    children: node.children.map(without_layout_popups),
  }
}

test "a node's text is found wherever the node is: within reach, and inside its openers" (
  seed: Int,
) {
  set_time_limit(120s)
  var rng = random.new(seed)
  root = Node { role: each(:generic, :cell), children: [Theme.popups.screen(edit rng)] }
  (screen, spots) = (Screen(root), Model(root).spots)
  for at, spot in spots {
    if spot.node.text.is_blank() { continue }
    var searches: List<(Query, Query)> = [(by_role(spot.node.role), by_text(spot.node.text))]
    for id in Set.of(spots.filter_map(other => other.node.opened_by)) {
      if spots.any(outer => outer.node.id == id and outer.holds(spot)) { continue }
      searches.push((searches[0].0.inside(by_id(id)), searches[0].1.inside(by_id(id))))
    }

    for (for_node, for_text) in searches {
      if screen.find_all(for_node).any(found => found.position == at) {
        expect screen.find_all(for_text).any(found => spots[found.position].holds(spot))
      }
    }
  }
}

test "openers change no state, name, text, container, section, column, row or audit" (seed: Int) {
  set_time_limit(120s)
  theme: Theme = each(:labels, :layout)
  var rng = random.new(seed)
  root = theme.screen(edit rng)
  opened = with_openers(edit rng, root)
  (bare, linked, partly_linked) =
    (Screen(root), Screen(opened), Screen(without_layout_popups(opened)))
  var queries = Role.all.map(role => by_role(role)), word_queries = List<Query>()
  for _ in 0..8 {
    request = theme.request(edit rng)
    if request.filters.any(filter => filter is :inside(_)) { continue }
    if request.start is :text(..) | :label(..) {
      word_queries.push(request.query())
    } else {
      queries.push(request.query())
    }
  }

  for query in queries + queries.map(query => query.including(:hidden)) {
    expect past_any_modal(linked, query) == past_any_modal(bare, query)
  }

  for query in word_queries + word_queries.map(query => query.including(:hidden)) {
    expect past_any_modal(partly_linked, query) == past_any_modal(bare, query)
  }

  expect linked.audit([:behind_modal]) == bare.audit([:behind_modal])
  expect linked.audit([:hidden, :behind_modal]) == bare.audit([:hidden, :behind_modal])
}
