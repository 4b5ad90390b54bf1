// Compares the package with the model, on random screens.

import controls {
  Ambiguous, Barrier, BrokenLink, Element, Node, NotFound, Problem, Role, Screen, by_role,
}
import random
import ./helpers { complaint }
import ./model { Model }
import ./samples { Theme }

test "every field of every element agrees with the model" (seed: Int) {
  set_time_limit(120s)
  theme = each(Theme.all)
  var rng = random.new(seed)
  root = theme.screen(edit rng)
  (screen, model) = (Screen(root), Model(root))
  for at, spot in model.spots {
    everything =
      screen.find_all(by_role(spot.node.role).including(:hidden).including(:behind_modal))
    expect everything.filter(element => element.position == at) == [model.element(spot)]
  }
}

test "queries agree with the model" (seed: Int) {
  set_time_limit(120s)
  theme = each(Theme.all)
  var rng = random.new(seed)
  root = theme.screen(edit rng)
  (screen, model) = (Screen(root), Model(root))
  for _ in 0..8 {
    request = theme.request(edit rng)
    query = request.query()
    expected =
      model.spots.filter(spot => model.fits(spot, request)).map(spot => model.element(spot))
    expect screen.find_all(query) == expected
    match expected {
      [] => expect screen.find(query) fails NotFound { .. }
      [only] => expect screen.find(query) == only
      else => expect screen.find(query) fails Ambiguous { query, matches: expected }
    }
  }
}

test "audits agree with the model" (seed: Int, including: List<Barrier>) {
  set_time_limit(120s)
  theme = each(Theme.all)
  var rng = random.new(seed)
  root = theme.screen(edit rng)
  model = Model(root)
  audited = model.positions(
    spot => model.is_in_reach(spot, including.has(:hidden), including.has(:behind_modal))
  )
  var unnamed = List<Problem>(), broken = List<Problem>(), alike = List<Problem>()
  for at in audited {
    spot = model.spots[at]
    if spot.is_control() and model.name(spot) == "" { unnamed.push(:unnamed(model.element(spot))) }
    for id in spot.node.labelled_by {
      if model.link_fault(spot, :labelled_by, id) is some(fault) {
        broken.push(:broken_link(BrokenLink {
          holder: model.element(spot),
          kind: :labelled_by,
          id,
          fault,
        }))
      }
    }

    if spot.node.label_for is some(id) and model.link_fault(spot, :label_for, id) is some(fault) {
      broken.push(:broken_link(BrokenLink {
        holder: model.element(spot),
        kind: :label_for,
        id,
        fault,
      }))
    }

    twins = audited.filter(other => model.sound_alike(spot, model.spots[other]))
    if twins.size > 1 {
      alike.push_unique(:sound_alike(twins.map(twin => model.element(model.spots[twin]))))
    }
  }

  expect Screen(root).audit(including) == unnamed + broken + alike
}

fn wrap_some(edit rng: random.Rng, node: Node, role: Role) -> Node {
  var wrapped = Node {
    ..node,
    children: node.children.map(child => wrap_some(edit rng, child, role)),
  }

  while rng.chance(0.4) { wrapped = Node { role, children: [wrapped] } }
  wrapped
}

fn without_positions(elements: List<Element>) -> List<Element> {
  elements.map(element => Element { ..element, position: 0 })
}

test "wrapping widgets in unnamed containers changes no answer, no message and no audit" (
  seed: Int,
) {
  set_time_limit(120s)
  role: Role = each(:generic, :group)
  theme = each(Theme.all)
  var rng = random.new(seed)
  root = theme.screen(edit rng)
  (bare, wrapped) = (Screen(root), Screen(wrap_some(edit rng, root, role)))
  expect bare.audit().map(problem => "{problem}") == wrapped.audit().map(problem => "{problem}")
  for _ in 0..8 {
    query = theme.request(edit rng).query()

    // This one asks for the wrappers themselves.
    if "{query}".contains("role {role.name}") { continue }
    expect without_positions(bare.find_all(query)) == without_positions(wrapped.find_all(query))
    expect complaint(bare, query) == complaint(wrapped, query)
  }
}
