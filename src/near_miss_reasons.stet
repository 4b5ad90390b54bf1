// Says why a near miss doesn't fit a query.

part of screen

fn Screen.reasons(self, query: Query, verdicts: [List<Verdict>], at: Size) -> List<Reason> {
  proved require at < @size() and @are_the_verdicts(verdicts, query)
  claim @are_the_reasons(result, query, at)

  var reasons = List<Reason>()
  for i, condition in query.conditions {
    invariant every reason in reasons { @is_for_a_condition(reason, query, at) }
    invariant every done in 0..i {
      @meets(query.conditions[done], at)
        or any reason in reasons { @tells_why(reason, query.conditions[done], at) }
    }

    if verdicts[i][at] != :met { reasons.push_unique(@reason(condition, at)) }
  }

  if @tree.is_hidden(at) and not query.included.has(:hidden) {
    reasons.push_unique(@reason_for_state(at, :hidden))
  }

  if @reach.is_behind_modal[at] and not query.included.has(:behind_modal) {
    modal = @reach.front_modal else panic("a node can only be behind a dialog that's open")
    reasons.push(:behind_modal(@element(modal)))
  }

  reasons
}

// Why a node doesn't meet a condition.
fn Screen.reason(self, condition: Condition, at: Size) -> Reason {
  proved require at < @size() and not @meets(condition, at)
  claim @tells_why(result, condition, at)

  name = @names[at]
  match condition {
    :role(_) => :has_role(@tree.node(at).role)
    :id(_) => :has_id(@tree.node(at).id)
    :label(wording) if not name.key.is_empty() and wording.matches(name.key) => {
      if not name.is_label { return :has_no_label }
      control =
        @part_of(at) else panic("only its control keeps a node from being found by its label")
      :part_of(@element(control))
    }
    :name(_) | :label(_) => :has_name(name.text)
    :text(_) => :has_text(@text.of(@tree, at))
    :showing(wording) => :not_showing("text {wording}")
    :state(state) => :not_in_state(state)
    :not_state(state) => @reason_for_state(at, state)
    :inside(container) => :not_inside(Query.of(container))
    :under(_) => :not_under(condition.describe())
    :in_column(_) => :not_in_column(condition.describe())
    :in_row_with(..) => :not_in_row_with(condition.describe())
  }
}

// Names the node that's to blame, if the state comes from one further out.
fn Screen.reason_for_state(self, at: Size, state: State) -> Reason {
  proved require at < @size() and @has_state(at, state)
  claim terminates
  claim @tells_of_state(result, state, at)

  var source = at
  while not @tree.node(source).states.has(state) {
    decreases source

    proof parent_is_around(@tree, at, source)
    source = @tree.parent(source) else panic("a state is a node's own, or an ancestor's")
  }

  if source == at { :in_state(state) } else { :inherits_state(state, @element(source)) }
}
