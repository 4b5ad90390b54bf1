// Explains a query that found nothing, by the nodes that nearly fit it.

part of screen

// How a node does on one condition.
type Verdict =
  | met
  | close  // It isn't met, but the node has words much like the ones that were asked for.
  | unmet
  | echoed  // The text is there, but it's another node that's found by it.

// How far a node is from fitting. The fields are compared in this order.
data Gap { unlike_words: Int = 0, wrong_identity: Int = 0, wrong_circumstances: Int = 0 }

Gap is Ordered

fn Screen.not_found(self, query: Query, limit: Size) -> NotFound {
  verdicts = query.conditions.map(condition => @verdicts(condition))
  var near = List<(Gap, Size)>()
  for at in 0..@size() {
    if @gap(query, verdicts, at) is some(gap) { near.push((gap, at)) }
  }

  near.sort()
  near_misses = near.first_items(limit).map(((_, at)) => {
    NearMiss { element: @element(at), reasons: @reasons(query, verdicts, at) }
  })

  NotFound { query, near_misses, unlisted_count: near.size - near_misses.size }
}

fn Screen.verdicts(self, condition: Condition) -> List<Verdict> {
  nowhere = List.filled(@size(), false)
  is_met = @which_meet(condition)
  is_echoed = if condition is :text(wording) { @which_meet(:showing(wording)) } else { nowhere }
  is_close = match condition {
    :name(wording) | :label(wording) | :text(wording) => @which_resemble(wording)
    :showing(wording) => @tree.spread_up(@which_resemble(wording))
    :id(id) => {
      wording = Wording(id, :whole)
      @tree.entries.map(entry => entry.node.id is some(other) and wording.resembles(key(other)))
    }
    :role(_) | :state(_) | :not_state(_) | :inside(_) => nowhere
  }

  List.filled_by(@size(), at => {
    if is_met[at] {
      Verdict.met
    } else if is_echoed[at] {
      :echoed
    } else if is_close[at] {
      :close
    } else {
      :unmet
    }
  })
}

// Both names and text count, since taking one for the other is a common reason to find nothing.
fn Screen.which_resemble(self, wording: Wording) -> List<Bool> {
  has_like_text = @text.which_resemble(wording)
  List.filled_by(@size(), at => has_like_text[at] or wording.resembles(@names[at].key))
}

// Returns none unless something about the node's identity is, or is like, what was asked for.
fn Screen.gap(self, query: Query, verdicts: [List<Verdict>], at: Size) -> Gap? {
  var gap = Gap {}, is_related = false
  for i, condition in query.conditions {
    verdict = verdicts[i][at]
    if verdict == :echoed { return none }
    if verdict == :unmet and condition.asks_for_words() { gap.unlike_words += 1 }
    if verdict != :unmet and condition.is_about_identity() { is_related = true }
    if verdict == :met { continue }
    if condition.is_about_identity() {
      gap.wrong_identity += 1
    } else {
      gap.wrong_circumstances += 1
    }
  }

  if not @reach.allows(at, query.included) { gap.wrong_circumstances += 1 }
  if is_related { gap } else { none }
}

fn Screen.reasons(self, query: Query, verdicts: [List<Verdict>], at: Size) -> List<Reason> {
  var reasons = List<Reason>()
  for i, condition in query.conditions {
    if verdicts[i][at] != :met { reasons.push_unique(@reason(condition, at)) }
  }

  if @reach.is_hidden[at] and not query.included.has(:hidden) {
    reasons.push_unique(@reason_for_state(at, :hidden))
  }

  if @reach.is_behind_modal[at] and not query.included.has(:behind_modal) {
    modal = @reach.front_modal else panic("a node can only be behind a dialog that's open")
    reasons.push(:behind_modal(@element(modal)))
  }

  reasons
}

// Why a node doesn't meet a condition.
fn Screen.reason(self, condition: Condition, at: Size) -> Reason {
  name = @names[at]
  match condition {
    :role(_) => :has_role(@tree.node(at).role)
    :id(_) => :has_id(@tree.node(at).id)
    :label(wording) if not name.key.is_empty() and wording.matches(name.key) => :has_no_label
    :name(_) | :label(_) => :has_name(name.text)
    :text(_) => :has_text(@text.of(@tree, at))
    :showing(wording) => :not_showing("text {wording}")
    :state(state) => :not_in_state(state)
    :not_state(state) => @reason_for_state(at, state)
    :inside(container) => :not_inside(Query { conditions: container })
  }
}

// Names the node that's to blame, if the state comes from one further out.
fn Screen.reason_for_state(self, at: Size, state: State) -> Reason {
  claim terminates

  var source = at
  while not @tree.node(source).states.has(state) {
    decreases source

    source = @tree.parent(source) else panic("a state is a node's own, or an ancestor's")
  }

  if source == at { :in_state(state) } else { :inherits_state(state, @element(source)) }
}
