// What it means for near misses to be in order, and for their reasons to be true. None of this
// calls the code that ranks or explains them.

part of screen

// What it means for the likeliest misses to come first.

// No node that fails only by its state or its reach is left out for one that fails in another way.
// That holds if the query has a start, as each that's built by `by_role` and the like does.
pub spec fn Screen.are_in_order(self, misses: [NearMiss], query: Query) -> Bool {
  (every later, miss in misses {
    every earlier in 0..later {
      may_precede(
        @group_of(query, misses[earlier].element.position),
        @group_of(query, miss.element.position),
      )
    }
  })
    and every at in 0..@size() {
      if has_start(query) and @group_of(query, at) == :state_or_reach {
        (any miss in misses { miss.element.position == at })
          or every miss in misses { @group_of(query, miss.element.position) == :state_or_reach }
      }
    }
}

// This doesn't use the order of MissGroup's cases, so that a slip in that is noticed.
spec fn may_precede(earlier: MissGroup, later: MissGroup) -> Bool {
  earlier == later or earlier == :state_or_reach or later == :wrong_node
}

// Whether a node fails by nothing but its state or its reach, by nothing but those and its place,
// or by something else.
spec fn Screen.group_of(self, query: Query, at: Int) -> MissGroup {
  if every condition in query.conditions { @meets(condition, at) or asks_about_state(condition) } {
    return :state_or_reach
  }

  is_only_misplaced = every condition in query.conditions {
    @meets(condition, at) or asks_about_state(condition) or asks_about_place(condition)
  }

  if is_only_misplaced { :wrong_place } else { :wrong_node }
}

spec fn has_start(query: Query) -> Bool {
  query.conditions.first() is some(:role(_) | :id(_) | :label(_) | :text(_))
}

spec fn Screen.are_the_verdicts(self, verdicts: [List<Verdict>], query: Query) -> Bool {
  verdicts.size == query.conditions.size and every i, condition in query.conditions {
    verdicts[i].size == @size() and every at, verdict in verdicts[i] {
      (verdict == :met) == @meets(condition, at) and (verdict != :echoed or condition is :text(_))
    }
  }
}

spec fn asks_about_state(condition: Condition) -> Bool { condition is :state(_) | :not_state(_) }

spec fn asks_about_place(condition: Condition) -> Bool {
  condition is :inside(_) | :under(_) | :in_column(_) | :in_row_with(..)
}

// What it means for a failure's reasons to be true and complete.

pub spec fn Screen.explains(self, failure: NotFound, query: Query) -> Bool {
  failure.query == query and every miss in failure.near_misses { @is_explained(miss, query) }
}

spec fn Screen.is_explained(self, miss: NearMiss, query: Query) -> Bool {
  @describes(miss.element) and @are_the_reasons(miss.reasons, query, miss.element.position)
}

// Each reason is about a condition that the node fails or a barrier that keeps it out of reach, and
// each of those has a reason.
spec fn Screen.are_the_reasons(self, reasons: [Reason], query: Query, at: Int) -> Bool {
  is_hidden = @tree.inherits(at, :hidden) and not query.included.has(:hidden)
  is_behind = lies_behind_modal(@tree, at) and not query.included.has(:behind_modal)
  (every reason in reasons {
    @is_for_a_condition(reason, query, at)
      or (is_hidden and @tells_of_state(reason, :hidden, at))
      or (is_behind and @tells_of_modal(reason, at))
  })
    and (every condition in query.conditions {
      @meets(condition, at) or any reason in reasons { @tells_why(reason, condition, at) }
    })
    and (not is_hidden or any reason in reasons { @tells_of_state(reason, :hidden, at) })
    and (not is_behind or any reason in reasons { @tells_of_modal(reason, at) })
}

spec fn Screen.is_for_a_condition(self, reason: Reason, query: Query, at: Int) -> Bool {
  any condition in query.conditions {
    not @meets(condition, at) and @tells_why(reason, condition, at)
  }
}

// Whether a reason is the kind that goes with a condition, and has the facts about this node right.
spec fn Screen.tells_why(self, reason: Reason, condition: Condition, at: Int) -> Bool {
  entry = @tree.entries.get(at) else return false
  name = @names.get(at) else return false
  match reason {
    :has_role(role) => condition is :role(_) and role == entry.node.role
    :has_id(id) => condition is :id(_) and id == entry.node.id
    :has_name(text) => condition is :name(_) | :label(_) and text == name.text
    :has_no_label => condition is :label(wording)
      and not name.is_label
      and name.key.size > 0
      and wording.accepts(name.key)
    :part_of(control) => condition is :label(wording)
      and @describes(control)
      and @control_of_part(at) == control.position
      and @has_label(wording, at)
      and @has_label(wording, control.position)
    :has_text(text) => condition is :text(_) and text.bytes == @text.as_written(@tree, at)
    :not_showing(_) => condition is :showing(_)
    :in_state(_) | :inherits_state(..) =>
      condition is :not_state(state) and @tells_of_state(reason, state, at)
    :not_in_state(state) => condition == :state(state)
    :not_inside(container) => condition is :inside(wanted) and container.conditions == wanted
    :not_under(_) => condition is :under(_)
    :not_in_column(_) => condition is :in_column(_)
    :not_in_row_with(_) => condition is :in_row_with(..)
    :behind_modal(_) => false
  }
}

spec fn Screen.tells_of_state(self, reason: Reason, state: State, at: Int) -> Bool {
  match reason {
    :in_state(told) => told == state and @has_own_state(at, state)
    :inherits_state(told, source) => told == state
      and @describes(source)
      and @has_own_state(source.position, state)
      and @tree.is_inside(at, source.position)
    else => false
  }
}

spec fn Screen.tells_of_modal(self, reason: Reason, at: Int) -> Bool {
  reason is :behind_modal(modal)
    and @describes(modal)
    and is_open_modal(@tree, modal.position)
    and not is_in_front(@tree, at, modal.position)
    and every later in modal.position + 1..@size() { not is_open_modal(@tree, later) }
}
