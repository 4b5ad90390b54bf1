// Explains a query that found nothing, by the nodes that nearly fit it.

part of screen

// How a node does on one condition.
type Verdict =
  | met
  | close  // It isn't met, but the node has words much like the ones that were asked for.
  | unmet
  | echoed  // The text is there, but it's another node that's found by it.

// How far a node is from fitting. The fields are compared in this order.
data Gap {
  severity: Int = 0,  // That of the worst condition that it fails. Being out of reach adds nothing.
  unlike_words: Int = 0,
  wrong_identity: Int = 0,
  wrong_circumstances: Int = 0,
}

Gap is Ordered

fn Screen.not_found(self, query: Query, limit: Size) -> NotFound {
  claim @explains(result, query)
  claim @are_in_order(result.near_misses, query)

  verdicts = query.conditions.map(condition => @verdicts(condition))
  near = @nearest_first(query, verdicts)
  near_misses = near.first_items(limit).map(at => @near_miss(query, verdicts, at))
  NotFound { query, near_misses, unlisted_count: near.size - near_misses.size }
}

fn Screen.near_miss(self, query: Query, verdicts: [List<Verdict>], at: Size) -> NearMiss {
  proved require at < @size() and @are_the_verdicts(verdicts, query)
  claim result.element.position == at and @is_explained(result, query)

  NearMiss { element: @element(at), reasons: @reasons(query, verdicts, at) }
}

fn Screen.nearest_first(self, query: Query, verdicts: [List<Verdict>]) -> List<Size> {
  proved require @are_the_verdicts(verdicts, query)
  claim every at in result { at < @size() }
  claim every later, at in result {
    every earlier in 0..later {
      @worst_fault(query, result[earlier]) <= @worst_fault(query, at)
    }
  }

  claim every at in 0..@size() {
    if has_start(query) and @worst_fault(query, at) == 0 { result.has(at) }
  }

  var near = List<(Gap, Size)>()
  for at in 0..@size() {
    invariant every each in near {
      each.1 < at and each.0.severity == @worst_fault(query, each.1)
    }

    invariant every done in 0..at {
      if has_start(query) and @worst_fault(query, done) == 0 {
        any each in near { each.1 == done }
      }
    }

    if @gap(query, verdicts, at) is some(gap) { near.push((gap, at)) }
  }

  near.sort()
  near.map(((_, at)) => at)
}

fn Screen.verdicts(self, condition: Condition) -> List<Verdict> {
  claim result.size == @size()
  claim every at, verdict in result { (verdict == :met) == @meets(condition, at) }
  claim condition is :text(_) or not result.has(:echoed)

  nowhere = List.filled(@size(), false)
  is_met = @which_meet(condition)
  is_echoed = if condition is :text(wording) { @which_meet(:showing(wording)) } else { nowhere }
  is_close = match condition {
    :name(wording) | :label(wording) | :text(wording) => @which_resemble(wording)
    :showing(wording) => @tree.spread_up(@which_resemble(wording))
    :id(id) => {
      wording = Wording(id, :whole)
      @tree.entries.map(entry => entry.node.id is some(other) and wording.resembles(key(other)))
    }
    :role(_) | :state(_) | :not_state(_) => nowhere
    :inside(_) | :under(_) | :in_column(_) | :in_row_with(..) => nowhere
  }

  List.filled_by(@size(), at => {
    if is_met[at] {
      Verdict.met
    } else if is_echoed[at] {
      :echoed
    } else if is_close[at] {
      :close
    } else {
      :unmet
    }
  })
}

// Both names and text count, since taking one for the other is a common reason to find nothing.
fn Screen.which_resemble(self, wording: Wording) -> List<Bool> {
  has_like_text = @text.which_resemble(@tree, wording)
  List.filled_by(@size(), at => has_like_text[at] or wording.resembles(@names[at].key))
}

// Returns none unless something about the node's identity is, or is like, what was asked for.
fn Screen.gap(self, query: Query, verdicts: [List<Verdict>], at: Size) -> Gap? {
  proved require at < @size() and @are_the_verdicts(verdicts, query)
  claim if result is some(gap) { gap.severity == @worst_fault(query, at) }
  claim if has_start(query) and @worst_fault(query, at) == 0 { result is not none }

  var gap = Gap {}, is_related = false
  for i, condition in query.conditions {
    verdict = verdicts[i][at]
    if verdict == :echoed { return none }
    if verdict == :unmet and condition.asks_for_words() { gap.unlike_words += 1 }

    // Every wrapper has the name that `named("")` asks for, and they'd crowd out the real misses.
    is_trivial = verdict == :met and condition is :name(_) and @is_wrapper(at)
    if verdict != :unmet and condition.is_about_identity() and not is_trivial { is_related = true }
    if verdict == :met { continue }
    gap.severity = max(gap.severity, condition.severity())
    if condition.is_about_identity() {
      gap.wrong_identity += 1
    } else {
      gap.wrong_circumstances += 1
    }
  }

  if not @reach.allows(@tree, at, query.included) { gap.wrong_circumstances += 1 }
  if is_related { gap } else { none }
}

fn Screen.reasons(self, query: Query, verdicts: [List<Verdict>], at: Size) -> List<Reason> {
  proved require at < @size() and @are_the_verdicts(verdicts, query)
  claim @are_the_reasons(result, query, at)

  var reasons = List<Reason>()
  for i, condition in query.conditions {
    invariant every reason in reasons { @is_for_a_condition(reason, query, at) }
    invariant every done in 0..i {
      @meets(query.conditions[done], at)
        or any reason in reasons { @tells_why(reason, query.conditions[done], at) }
    }

    if verdicts[i][at] != :met { reasons.push_unique(@reason(condition, at)) }
  }

  if @tree.is_hidden(at) and not query.included.has(:hidden) {
    reasons.push_unique(@reason_for_state(at, :hidden))
  }

  if @reach.is_behind_modal[at] and not query.included.has(:behind_modal) {
    modal = @reach.front_modal else panic("a node can only be behind a dialog that's open")
    reasons.push(:behind_modal(@element(modal)))
  }

  reasons
}

// Why a node doesn't meet a condition.
fn Screen.reason(self, condition: Condition, at: Size) -> Reason {
  proved require at < @size() and not @meets(condition, at)
  claim @tells_why(result, condition, at)

  name = @names[at]
  match condition {
    :role(_) => :has_role(@tree.node(at).role)
    :id(_) => :has_id(@tree.node(at).id)
    :label(wording) if not name.key.is_empty() and wording.matches(name.key) => {
      if not name.is_label { return :has_no_label }
      control =
        @part_of(at) else panic("only its control keeps a node from being found by its label")
      :part_of(@element(control))
    }
    :name(_) | :label(_) => :has_name(name.text)
    :text(_) => :has_text(@text.of(@tree, at))
    :showing(wording) => :not_showing("text {wording}")
    :state(state) => :not_in_state(state)
    :not_state(state) => @reason_for_state(at, state)
    :inside(container) => :not_inside(Query.of(container))
    :under(_) => :not_under(condition.describe())
    :in_column(_) => :not_in_column(condition.describe())
    :in_row_with(..) => :not_in_row_with(condition.describe())
  }
}

// Names the node that's to blame, if the state comes from one further out.
fn Screen.reason_for_state(self, at: Size, state: State) -> Reason {
  proved require at < @size() and @has_state(at, state)
  claim terminates
  claim @tells_of_state(result, state, at)

  var source = at
  while not @tree.node(source).states.has(state) {
    decreases source

    proof parent_is_around(@tree, at, source)
    source = @tree.parent(source) else panic("a state is a node's own, or an ancestor's")
  }

  if source == at { :in_state(state) } else { :inherits_state(state, @element(source)) }
}

// What it means for the likeliest misses to come first.

// No node that fails only by its state or its reach is left out for one that fails in another way.
// That holds if the query has a start, as each that's built by `by_role` and the like does.
pub spec fn Screen.are_in_order(self, misses: [NearMiss], query: Query) -> Bool {
  (every later, miss in misses {
    every earlier in 0..later {
      @worst_fault(query, misses[earlier].element.position)
        <= @worst_fault(query, miss.element.position)
    }
  })
    and every at in 0..@size() {
      if has_start(query) and @worst_fault(query, at) == 0 {
        (any miss in misses { miss.element.position == at })
          or every miss in misses { @worst_fault(query, miss.element.position) == 0 }
      }
    }
}

// 0 if a node fails by nothing but its state or its reach, 1 if by nothing but those and its place,
// and else 2.
spec fn Screen.worst_fault(self, query: Query, at: Int) -> Int {
  if every condition in query.conditions { @meets(condition, at) or is_state(condition) } {
    return 0
  }

  is_only_misplaced = every condition in query.conditions {
    @meets(condition, at) or is_state(condition) or is_place(condition)
  }

  if is_only_misplaced { 1 } else { 2 }
}

spec fn has_start(query: Query) -> Bool {
  query.conditions.first() is some(:role(_) | :id(_) | :label(_) | :text(_))
}

spec fn Screen.are_the_verdicts(self, verdicts: [List<Verdict>], query: Query) -> Bool {
  verdicts.size == query.conditions.size and every i, condition in query.conditions {
    verdicts[i].size == @size() and every at, verdict in verdicts[i] {
      (verdict == :met) == @meets(condition, at) and (verdict != :echoed or condition is :text(_))
    }
  }
}

spec fn is_state(condition: Condition) -> Bool { condition is :state(_) | :not_state(_) }

spec fn is_place(condition: Condition) -> Bool {
  condition is :inside(_) | :under(_) | :in_column(_) | :in_row_with(..)
}

// What it means for a failure's reasons to be true and complete.

pub spec fn Screen.explains(self, failure: NotFound, query: Query) -> Bool {
  failure.query == query and every miss in failure.near_misses { @is_explained(miss, query) }
}

spec fn Screen.is_explained(self, miss: NearMiss, query: Query) -> Bool {
  @describes(miss.element) and @are_the_reasons(miss.reasons, query, miss.element.position)
}

// Each reason is about a condition that the node fails or a barrier that keeps it out of reach, and
// each of those has a reason.
spec fn Screen.are_the_reasons(self, reasons: [Reason], query: Query, at: Int) -> Bool {
  is_hidden = @tree.inherits(at, :hidden) and not query.included.has(:hidden)
  is_behind = lies_behind_modal(@tree, at) and not query.included.has(:behind_modal)
  (every reason in reasons {
    @is_for_a_condition(reason, query, at)
      or (is_hidden and @tells_of_state(reason, :hidden, at))
      or (is_behind and @tells_of_modal(reason, at))
  })
    and (every condition in query.conditions {
      @meets(condition, at) or any reason in reasons { @tells_why(reason, condition, at) }
    })
    and (not is_hidden or any reason in reasons { @tells_of_state(reason, :hidden, at) })
    and (not is_behind or any reason in reasons { @tells_of_modal(reason, at) })
}

spec fn Screen.is_for_a_condition(self, reason: Reason, query: Query, at: Int) -> Bool {
  any condition in query.conditions {
    not @meets(condition, at) and @tells_why(reason, condition, at)
  }
}

// Whether a reason is the kind that goes with a condition, and has the facts about this node right.
spec fn Screen.tells_why(self, reason: Reason, condition: Condition, at: Int) -> Bool {
  entry = @tree.entries.get(at) else return false
  name = @names.get(at) else return false
  match reason {
    :has_role(role) => condition is :role(_) and role == entry.node.role
    :has_id(id) => condition is :id(_) and id == entry.node.id
    :has_name(text) => condition is :name(_) | :label(_) and text == name.text
    :has_no_label => condition is :label(wording)
      and not name.is_label
      and name.key.size > 0
      and wording.accepts(name.key)
    :part_of(control) => condition is :label(wording)
      and @describes(control)
      and @control_of_part(at) == control.position
      and @has_label(wording, at)
      and @has_label(wording, control.position)
    :has_text(text) => condition is :text(_) and text.bytes == @text.as_written(@tree, at)
    :not_showing(_) => condition is :showing(_)
    :in_state(_) | :inherits_state(..) =>
      condition is :not_state(state) and @tells_of_state(reason, state, at)
    :not_in_state(state) => condition == :state(state)
    :not_inside(container) => condition is :inside(wanted) and container.conditions == wanted
    :not_under(_) => condition is :under(_)
    :not_in_column(_) => condition is :in_column(_)
    :not_in_row_with(_) => condition is :in_row_with(..)
    :behind_modal(_) => false
  }
}

spec fn Screen.tells_of_state(self, reason: Reason, state: State, at: Int) -> Bool {
  match reason {
    :in_state(told) => told == state and @has_own_state(at, state)
    :inherits_state(told, source) => told == state
      and @describes(source)
      and @has_own_state(source.position, state)
      and @tree.is_inside(at, source.position)
    else => false
  }
}

spec fn Screen.tells_of_modal(self, reason: Reason, at: Int) -> Bool {
  reason is :behind_modal(modal)
    and @describes(modal)
    and is_open_modal(@tree, modal.position)
    and not is_in_front(@tree, at, modal.position)
    and every later in modal.position + 1..@size() { not is_open_modal(@tree, later) }
}
