// Decides which nodes are near misses, and the order that they're listed in.

part of screen

// The three groups of near misses, in the order that they're listed. A node is in the last that any
// of its faults belongs to.
type MissGroup = state_or_reach | wrong_place | wrong_node

// What a condition asks about, and so what failing it means. `is_identity` is true if it's about
// what a node is, and `has_words` if the node's own words may be like those that it asks for.
table Topic | group: MissGroup | is_identity: Bool | has_words: Bool {
  state     | :state_or_reach  | false             | false
  place     | :wrong_place     | false             | false
  contents  | :wrong_node      | false             | true
  role      | :wrong_node      | true              | false
  words     | :wrong_node      | true              | true
}

fn topic_of(condition: Condition) -> Topic {
  match condition {
    :state(_) | :not_state(_) => :state
    :inside(_) | :under(_) | :in_column(_) | :in_row_with(..) => :place
    :showing(_) => :contents
    :role(_) => :role
    :id(_) | :name(_) | :label(_) | :text(_) => :words
  }
}

// How far a node is from fitting. The fields are compared in this order, and reading order breaks a
// tie.
data Gap {
  group_rank: Int = Int(MissGroup.state_or_reach),
  unlike_words: Int = 0,
  wrong_identity: Int = 0,
  wrong_circumstances: Int = 0,
}

Gap is Ordered

fn Screen.nearest_first(self, query: Query, verdicts: [List<Verdict>]) -> List<Size> {
  proved require @are_the_verdicts(verdicts, query)
  claim every at in result { at < @size() }
  claim every later, at in result {
    every earlier in 0..later {
      may_precede(@group_of(query, result[earlier]), @group_of(query, at))
    }
  }

  claim every at in 0..@size() {
    if has_start(query) and @group_of(query, at) == :state_or_reach { result.has(at) }
  }

  var near = List<(Gap, Size)>()
  for at in 0..@size() {
    invariant every each in near {
      each.1 < at and each.0.group_rank == Int(@group_of(query, each.1))
    }

    invariant every done in 0..at {
      if has_start(query) and @group_of(query, done) == :state_or_reach {
        any each in near { each.1 == done }
      }
    }

    if @gap(query, verdicts, at) is some(gap) { near.push((gap, at)) }
  }

  near.sort()
  near.map(((_, at)) => at)
}

// Returns none unless something about the node's identity is, or is like, what was asked for.
fn Screen.gap(self, query: Query, verdicts: [List<Verdict>], at: Size) -> Gap? {
  proved require at < @size() and @are_the_verdicts(verdicts, query)
  claim if result is some(gap) { gap.group_rank == Int(@group_of(query, at)) }
  claim if has_start(query) and @group_of(query, at) == :state_or_reach { result is not none }

  var gap = Gap {}, is_related = false
  for i, condition in query.conditions {
    (verdict, topic) = (verdicts[i][at], topic_of(condition))
    if verdict == :echoed { return none }
    if verdict == :unmet and topic.has_words { gap.unlike_words += 1 }

    // Every wrapper has the name that `named("")` asks for, and they'd crowd out the real misses.
    is_trivial = verdict == :met and condition is :name(_) and @is_wrapper(at)
    if verdict != :unmet and topic.is_identity and not is_trivial { is_related = true }
    if verdict == :met { continue }
    gap.group_rank = max(gap.group_rank, Int(topic.group))
    if topic.is_identity { gap.wrong_identity += 1 } else { gap.wrong_circumstances += 1 }
  }

  if not @reach.allows(@tree, at, query.included) { gap.wrong_circumstances += 1 }
  if is_related { gap } else { none }
}
