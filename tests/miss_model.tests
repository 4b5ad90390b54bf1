// Works out a failed query's near misses from the model, and compares the package's with them.

import controls { Extent, NearMiss, Query, Reason, Screen, State }
import random
import ./helpers { not_found }
import ./model { Model, Spot, is_match, joined }
import ./samples { Filter, Request, Start, Theme }
import ./typo_model { typo_count }

fn is_like(text: Str, wanted: Str) -> Bool {
  (seen, sought) = (joined([text]).lower_ascii(), joined([wanted]).lower_ascii())
  if seen == "" or sought == "" { return false }
  seen.contains(sought)
    or (sought.contains(seen) and seen.size >= sought.size / 3)
    or typo_count(seen, sought) <= min(sought.char_count() / 3, 3)
}

// A node's whole text counts too, unless one of its children has all of it, or has the words.
fn has_text_like(model: Model, spot: Spot, wanted: Str) -> Bool {
  whole = model.text(spot)
  is_like(spot.node.text, wanted)
    or (is_like(whole, wanted) and not model.shown_children(spot).any(child => {
      model.text(child) == whole or is_match(model.text(child), wanted, :part)
    }))
}

fn has_words_like(model: Model, spot: Spot, wanted: Str) -> Bool {
  is_like(model.name(spot), wanted) or model.spots.any(part => {
    spot.holds(part) and model.owner(part).path == spot.path and has_text_like(model, part, wanted)
  })
}

// One way in which a node fails a query.
data Fault { reason: Reason, is_identity: Bool = false, words: Words = :not_asked }

type Words = not_asked | alike | unlike

fn wrong_words(reason: Reason, is_alike: Bool, is_identity: Bool = true) -> Fault {
  Fault { reason, is_identity, words: if is_alike { :alike } else { :unlike } }
}

fn label_reason(model: Model, spot: Spot, text: Str, extent: Extent) -> Reason {
  name = model.name(spot)
  if name == "" or not is_match(name, text, extent) { return :has_name(name) }
  control = model.control_called(spot, text, extent) else return :has_no_label
  :part_of(model.element(control))
}

fn start_fault(model: Model, spot: Spot, start: Start) -> Fault {
  match start {
    :role(_) => Fault { reason: :has_role(spot.node.role), is_identity: true }
    :id(id) => wrong_words(:has_id(spot.node.id), is_like(spot.node.id else "", id))
    :label(text, extent) =>
      wrong_words(label_reason(model, spot, text, extent), has_words_like(model, spot, text))
    :text(text, _) => wrong_words(:has_text(model.text(spot)), has_words_like(model, spot, text))
  }
}

fn quoted(text: Str, extent: Extent) -> Text {
  if extent == :whole { "\"{joined([text])}\"" } else { "with \"{joined([text])}\" in it" }
}

fn filter_fault(model: Model, spot: Spot, filter: Filter) -> Fault {
  match filter {
    :named(text, _) => wrong_words(:has_name(model.name(spot)), has_words_like(model, spot, text))
    :showing(text, extent) => wrong_words(
      :not_showing("text {quoted(text, extent)}"),
      model.spots.any(part => spot.holds(part) and has_words_like(model, part, text)),
      is_identity: false,
    )
    :that_is(state) => Fault { reason: :not_in_state(state) }
    :that_is_not(state) => Fault { reason: state_reason(model, spot, state) }
    :inside(container) => Fault { reason: :not_inside(container.description()) }
    :under(text, extent) => Fault { reason: :not_under("under heading {quoted(text, extent)}") }
    :in_column(text, extent) => Fault { reason: :not_in_column("in column {quoted(text, extent)}") }
    :in_row_with(header, text, extent) => {
      place = "in row showing text {quoted(text, extent)} in column {quoted(header, :whole)}"
      Fault { reason: :not_in_row_with(place) }
    }
  }
}

fn state_reason(model: Model, spot: Spot, state: State) -> Reason {
  if spot.node.states.has(state) { return :in_state(state) }
  around = model.ancestors(spot)
  source = around.first_where(outer => outer.node.states.has(state)) else panic("it has the state")
  :inherits_state(state, model.element(source))
}

fn barrier_reasons(model: Model, spot: Spot, request: Request) -> List<Reason> {
  var reasons = List<Reason>()
  if model.has_state(spot, :hidden) and not request.asks_for_hidden() {
    reasons.push(state_reason(model, spot, :hidden))
  }

  if model.front_modal() is some(modal)
      and model.is_behind_modal(spot)
      and not request.includes_behind_modal {
    reasons.push(:behind_modal(model.element(modal)))
  }

  reasons
}

fn is_state(reason: Reason) -> Bool {
  reason is :in_state(_) | :inherits_state(..) | :not_in_state(_) | :behind_modal(_)
}

fn is_state_or_place(reason: Reason) -> Bool {
  is_state(reason)
    or reason is :not_inside(_) | :not_under(_) | :not_in_column(_) | :not_in_row_with(_)
}

// Misses are listed by their distance, and then in reading order.
data Ranked { distance: (Int, Int, Int, Int), miss: NearMiss }

fn rank(model: Model, spot: Spot, request: Request) -> Ranked? {
  var faults = List<Fault>()
  if not model.meets_start(spot, request.start) {
    // The text is there, but it's another node's.
    if request.start is :text(text, extent) and model.is_showing(spot, text, extent) { return none }
    faults.push(start_fault(model, spot, request.start))
  }

  for filter in request.filters {
    if not model.meets_filter(spot, filter) { faults.push(filter_fault(model, spot, filter)) }
  }

  // That a wrapper has no name isn't something that it has in common with a query.
  identity_count = 1 + request.filters.count(filter => {
    filter is :named(..) and not (model.is_wrapper(spot) and model.meets_filter(spot, filter))
  })

  if faults.count(fault => fault.is_identity and fault.words != :alike) == identity_count {
    return none
  }

  barriers = barrier_reasons(model, spot, request)
  var reasons = List<Reason>()
  for reason in faults.map(fault => fault.reason) + barriers { reasons.push_unique(reason) }
  Ranked {
    distance: (
      if reasons.all(is_state) { 0 } else if reasons.all(is_state_or_place) { 1 } else { 2 },
      faults.count(fault => fault.words == :unlike),
      faults.count(fault => fault.is_identity),
      faults.count(fault => not fault.is_identity) + min(barriers.size, 1),
    ),
    miss: NearMiss { element: model.element(spot), reasons },
  }
}

// A container's query has no reach of its own, so both sides give it the same one to compare it.
fn Request.description(self) -> Query {
  Request { ..self, includes_hidden: true, includes_behind_modal: false }.query()
}

fn comparable(miss: NearMiss) -> NearMiss {
  reasons = miss.reasons.map(reason => {
    if reason is :not_inside(query) { Reason.not_inside(query.including(:hidden)) } else { reason }
  })

  NearMiss { ..miss, reasons }
}

// Tries some random queries on one random screen.
fn compare_near_misses(edit rng: random.Rng, theme: Theme, depth: Int) {
  root = theme.screen(edit rng, depth)
  (screen, model) = (Screen(root), Model(root))
  for _ in 0..8 {
    request = theme.request(edit rng)
    if model.spots.any(spot => model.fits(spot, request)) { continue }
    ranked = model.spots.filter_map(spot => rank(model, spot, request))
    expected = ranked.sorted_by(each => each.distance).map(each => each.miss)
    for limit in [model.spots.size, rng.below(4)] {
      failure = not_found(screen, request.query(), limit)
      expect failure.query == request.query()
      expect failure.near_misses.all(miss => not miss.reasons.is_empty())
      expect failure.near_misses.map(comparable) == expected.first_items(limit)
      expect failure.unlisted_count == max(expected.size - limit, 0)
    }
  }
}

test "near misses, their order and all of their reasons agree with the model" (seed: Int) {
  set_time_limit(120s)
  theme = each(Theme.all)
  var rng = random.new(seed)

  // A slow test is given fewer seeds, so each seed makes several screens.
  for depth in [3, 3, 4, 4, 4] { compare_near_misses(edit rng, theme, depth) }
}
