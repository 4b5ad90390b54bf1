// Explains a query that found nothing, by the nodes that nearly fit it. This judges every node
// on each condition. near_miss_order.stet then ranks them, and near_miss_reasons.stet says why each
// one fails.

part of screen

// How a node does on one condition.
type Verdict =
  | met
  | close  // It isn't met, but the node has words much like the ones that were asked for.
  | unmet
  | echoed  // The text is there, but it's another node that's found by it.

fn Screen.not_found(self, query: Query, limit: Size) -> NotFound {
  claim @explains(result, query)
  claim @are_in_order(result.near_misses, query)

  verdicts = query.conditions.map(condition => @verdicts(condition))
  near = @nearest_first(query, verdicts)
  near_misses = near.first_items(limit).map(at => @near_miss(query, verdicts, at))
  NotFound { query, near_misses, unlisted_count: near.size - near_misses.size }
}

fn Screen.near_miss(self, query: Query, verdicts: [List<Verdict>], at: Size) -> NearMiss {
  proved require at < @size() and @are_the_verdicts(verdicts, query)
  claim result.element.position == at and @is_explained(result, query)

  NearMiss { element: @element(at), reasons: @reasons(query, verdicts, at) }
}

fn Screen.verdicts(self, condition: Condition) -> List<Verdict> {
  claim result.size == @size()
  claim every at, verdict in result { (verdict == :met) == @meets(condition, at) }
  claim condition is :text(_) or not result.has(:echoed)

  nowhere = List.filled(@size(), false)
  is_met = @which_meet(condition)
  is_echoed = if condition is :text(wording) { @which_meet(:showing(wording)) } else { nowhere }
  is_close = match condition {
    :name(wording) | :label(wording) | :text(wording) => @which_resemble(wording)
    :showing(wording) => @tree.spread_up(@which_resemble(wording))
    :id(id) => {
      wording = Wording(id, :whole)
      @tree.entries.map(entry => entry.node.id is some(other) and wording.resembles(key(other)))
    }
    :role(_) | :state(_) | :not_state(_) => nowhere
    :inside(_) | :under(_) | :in_column(_) | :in_row_with(..) => nowhere
  }

  List.filled_by(@size(), at => {
    if is_met[at] {
      Verdict.met
    } else if is_echoed[at] {
      :echoed
    } else if is_close[at] {
      :close
    } else {
      :unmet
    }
  })
}

// Both names and text count, since taking one for the other is a common reason to find nothing.
fn Screen.which_resemble(self, wording: Wording) -> List<Bool> {
  has_like_text = @text.which_resemble(@tree, wording)
  List.filled_by(@size(), at => has_like_text[at] or wording.resembles(@names[at].key))
}
