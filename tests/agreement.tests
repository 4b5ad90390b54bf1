// Compares the package with the model, on random screens.

import controls { Ambiguous, NotFound, Screen, State, by_role }
import random
import ./model { Model }
import ./samples { random_node, random_request }

test "names, text and states agree with the model" (seed: Int) {
  set_time_limit(120s)
  var rng = random.new(seed)
  root = random_node(edit rng)
  (screen, model) = (Screen(root), Model(root))
  for at, spot in model.spots {
    everything =
      screen.find_all(by_role(spot.node.role).including(:hidden).including(:behind_modal))
    element = try everything.first_where(element => element.position == at)
    expect element.name == model.name(spot)
    expect element.text == model.text(spot)
    expect element.states == State.all.filter(state => model.has_state(spot, state))
  }
}

test "queries agree with the model" (seed: Int) {
  set_time_limit(120s)
  var rng = random.new(seed)
  root = random_node(edit rng)
  (screen, model) = (Screen(root), Model(root))
  for _ in 0..8 {
    request = random_request(edit rng)
    query = request.query()
    expected = model.positions(spot => model.fits(spot, request))
    expect screen.find_all(query).map(element => Int(element.position)) == expected
    match expected {
      [] => expect screen.find(query) fails NotFound { .. }
      [only] => expect screen.find(query).position == only
      else => expect screen.find(query) fails Ambiguous { .. }
    }
  }
}
