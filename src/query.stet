// What a test is looking for. A query is a plain value, and can be used on any screen.

import ./node { Role, State }
import ./reach { Barrier }
import ./words { Extent, Wording }

internal type Condition =
  | role(Role)
  | id(Text)
  | name(Wording)
  | label(Wording)
  | text(Wording)
  | showing(Wording)
  | state(State)
  | not_state(State)
  | inside(List<Condition>)

// A node fits a query if it's within reach and meets all of the conditions.
pub type Query { internal conditions: List<Condition>, internal included: List<Barrier> = [] }

pub fn by_role(role: Role) -> Query { Query { conditions: [:role(role)] } }

pub fn by_id(id: Str) -> Query { Query { conditions: [:id(id)] } }

pub fn by_label(text: Str, extent: Extent) -> Query {
  Query { conditions: [:label(Wording(text, extent))] }
}

pub fn by_text(text: Str, extent: Extent) -> Query {
  Query { conditions: [:text(Wording(text, extent))] }
}

// Keeps the nodes whose spoken name is `text`, or with `:part`, has `text` in it.
pub fn Query.named(take self, text: Str, extent: Extent = :whole) -> Query {
  @conditions.push(:name(Wording(text, extent)))
  self
}

// Keeps the nodes that show `text`, either themselves or anywhere inside them.
pub fn Query.showing(take self, text: Str, extent: Extent = :whole) -> Query {
  @conditions.push(:showing(Wording(text, extent)))
  self
}

// Keeps the nodes that are in a state. Asking for `:hidden` ones includes them.
pub fn Query.that_is(take self, state: State) -> Query {
  @conditions.push(:state(state))
  if state == :hidden { @included.push_unique(:hidden) }
  self
}

pub fn Query.that_is_not(take self, state: State) -> Query {
  @conditions.push(:not_state(state))
  self
}

// Keeps the nodes that aren't disabled, and aren't inside a node that is.
pub fn Query.enabled(take self) -> Query { @that_is_not(:disabled) }

// Keeps the nodes that are inside one that `container` describes, at any depth. Several may fit
// that description. What's within reach is up to this query alone, so `including` has no effect on
// `container`.
pub fn Query.inside(take self, container: Query) -> Query {
  @conditions.push(:inside(container.conditions))
  self
}

// Also looks at nodes that are hidden, or at those that are behind an open modal dialog. A node
// that's both needs both.
pub fn Query.including(take self, barrier: Barrier) -> Query {
  @included.push_unique(barrier)
  self
}

// Prints as, for example, `role button, name "Save"`.
pub Query is Shown {
  fn text(self) -> Text {
    conditions = @conditions.map(condition => condition.describe())
    (conditions + @included.map(barrier => "including {barrier.name}")).join(", ")
  }
}

// Whether it's about what a node is, and not about where it is or what state it's in.
internal fn Condition.is_about_identity(self) -> Bool {
  match self {
    :role(_) | :id(_) | :name(_) | :label(_) | :text(_) => true
    :showing(_) | :state(_) | :not_state(_) | :inside(_) => false
  }
}

internal fn Condition.asks_for_words(self) -> Bool {
  match self {
    :id(_) | :name(_) | :label(_) | :text(_) | :showing(_) => true
    :role(_) | :state(_) | :not_state(_) | :inside(_) => false
  }
}

fn Condition.describe(self) -> Text {
  match self {
    :role(role) => "role {role.name}"
    :id(id) => "id \"{id}\""
    :name(wording) => "name {wording}"
    :label(wording) => "label {wording}"
    :text(wording) => "text {wording}"
    :showing(wording) => "showing text {wording}"
    :state(state) => state.name
    :not_state(state) => "not {state.name}"
    :inside(container) => "inside ({container.map(condition => condition.describe()).join(", ")})"
  }
}
