// What a test is looking for. A query is a plain value, and can be used on any screen.

import ./node { Role, State }
import ./reach { Barrier }
import ./words { Extent, Wording }

internal type Condition =
  | role(Role)
  | id(Text)
  | name(Wording)
  | label(Wording)
  | text(Wording)
  | showing(Wording)
  | state(State)
  | not_state(State)
  | inside(List<Condition>)
  | under(Wording)
  | in_column(Wording)
  | in_row_with(Wording, Wording)  // A header's name, and the text of a cell in its column.

// A node fits a query if it's within reach and meets all of the conditions.
pub type Query {
  internal readonly conditions: List<Condition>,
  internal readonly included: List<Barrier> = [],
}
  // A query that only hidden nodes can meet would otherwise be empty on every screen.
  claim if asks_for_hidden(@conditions) { @included.has(:hidden) }

// Whether `that_is(:hidden)` is among the conditions, or among a container's at any depth.
internal fn asks_for_hidden(conditions: [Condition]) -> Bool {
  conditions.any(condition => {
    condition is :state(:hidden) or (condition is :inside(container) and asks_for_hidden(container))
  })
}

pub fn by_role(role: Role) -> Query {
  claim result.is_only_role(role)

  Query { conditions: [:role(role)] }
}

pub fn by_id(id: Str) -> Query {
  claim result.is_only_id(id)

  Query { conditions: [:id(id)] }
}

pub fn by_label(text: Str, extent: Extent) -> Query {
  claim result.is_only_label(text, extent)

  Query { conditions: [:label(Wording(text, extent))] }
}

pub fn by_text(text: Str, extent: Extent) -> Query {
  claim result.is_only_text(text, extent)

  Query { conditions: [:text(Wording(text, extent))] }
}

// The query that a container's conditions make by themselves.
internal fn Query.of(conditions: [Condition]) -> Query {
  claim result.conditions == conditions

  Query { conditions, included: if asks_for_hidden(conditions) { [:hidden] } else { [] } }
}

// A new query has one condition, and passes no barrier.

pub spec fn Query.is_only_role(self, role: Role) -> Bool {
  @conditions is [:role(wanted)] and wanted == role and @included.is_empty()
}

pub spec fn Query.is_only_id(self, id: Str) -> Bool {
  @conditions is [:id(wanted)] and wanted == id and @included.is_empty()
}

pub spec fn Query.is_only_label(self, text: Str, extent: Extent) -> Bool {
  @conditions is [:label(wording)] and wording.is_for(text, extent) and @included.is_empty()
}

pub spec fn Query.is_only_text(self, text: Str, extent: Extent) -> Bool {
  @conditions is [:text(wording)] and wording.is_for(text, extent) and @included.is_empty()
}

// The condition that this query has after all of `before`'s, if that's the only one that it adds.
spec fn Query.added_to(self, before: Query) -> Condition? {
  last = try @conditions.last()
  if @conditions == before.conditions + [last] { last } else { none }
}

// Keeps the nodes whose spoken name is `text`, or with `:part`, has `text` in it.
pub fn Query.named(take self, text: Str, extent: Extent = :whole) -> Query {
  claim result.added_to(old self) is some(:name(wording)) and wording.is_for(text, extent)
  claim result.included == old @included

  @conditions.push(:name(Wording(text, extent)))
  self
}

// Keeps the nodes that show `text`, either themselves or anywhere inside them.
pub fn Query.showing(take self, text: Str, extent: Extent = :whole) -> Query {
  claim result.added_to(old self) is some(:showing(wording)) and wording.is_for(text, extent)
  claim result.included == old @included

  @conditions.push(:showing(Wording(text, extent)))
  self
}

// Keeps the nodes that are in a state. Asking for `:hidden` ones includes them.
pub fn Query.that_is(take self, state: State) -> Query {
  claim result.added_to(old self) == :state(state)
  claim result.included.has(:hidden) == ((old @included).has(:hidden) or state == :hidden)
  claim result.included.has(:behind_modal) == (old @included).has(:behind_modal)

  @conditions.push(:state(state))
  if state == :hidden { @included.push_unique(:hidden) }
  self
}

pub fn Query.that_is_not(take self, state: State) -> Query {
  claim result.added_to(old self) == :not_state(state)
  claim result.included == old @included

  @conditions.push(:not_state(state))
  self
}

// Keeps the nodes that aren't disabled, and aren't inside a node that is.
pub fn Query.enabled(take self) -> Query {
  claim result.added_to(old self) == :not_state(:disabled)
  claim result.included == old @included

  @that_is_not(:disabled)
}

// Keeps the nodes that are inside one that `container` describes, at any depth. Several may fit
// that description, and a popup is inside its opener. A container that asks for `:hidden` ones, at
// any depth, includes hidden nodes in this query. `including` has no effect on `container`.
pub fn Query.inside(take self, container: Query) -> Query {
  claim result.added_to(old self) is some(:inside(wanted)) and wanted == container.conditions
  claim result.included.has(:hidden)
    == ((old @included).has(:hidden) or asks_for_hidden(container.conditions))
  claim result.included.has(:behind_modal) == (old @included).has(:behind_modal)

  @conditions.push(:inside(container.conditions))
  if asks_for_hidden(container.conditions) { @included.push_unique(:hidden) }
  self
}

// Keeps the nodes that are in the section of any heading with this name, or in its subsections.
pub fn Query.under(take self, heading: Str, extent: Extent = :whole) -> Query {
  claim result.added_to(old self) is some(:under(wording)) and wording.is_for(heading, extent)
  claim result.included == old @included

  @conditions.push(:under(Wording(heading, extent)))
  self
}

// Keeps the cells in any column that has a header with this name, and all that's inside them.
pub fn Query.in_column(take self, header: Str, extent: Extent = :whole) -> Query {
  claim result.added_to(old self) is some(:in_column(wording)) and wording.is_for(header, extent)
  claim result.included == old @included

  @conditions.push(:in_column(Wording(header, extent)))
  self
}

// Keeps the rows that have a cell of their own that's in the column `header` and shows `text`, and
// all that's inside them. `:part` applies only to `text`.
pub fn Query.in_row_with(take self, header: Str, text: Str, extent: Extent = :whole) -> Query {
  claim result.added_to(old self) is some(:in_row_with(column, wording))
    and column.is_for(header, :whole)
    and wording.is_for(text, extent)
  claim result.included == old @included

  @conditions.push(:in_row_with(Wording(header, :whole), Wording(text, extent)))
  self
}

// Also looks at nodes that are hidden, or at those that are behind an open modal dialog. A node
// that's both needs both.
pub fn Query.including(take self, barrier: Barrier) -> Query {
  claim result.conditions == old @conditions
  claim every other: Barrier {
    result.included.has(other) == (other == barrier or (old @included).has(other))
  }

  @included.push_unique(barrier)
  self
}

// Prints as, for example, `role button, name "Save"`.
pub Query is Shown {
  fn text(self) -> Text {
    ([describe_all(@conditions)] + @included.map(barrier => "including {barrier.name}")).join(", ")
  }
}

internal fn describe_all(conditions: [Condition]) -> Text {
  conditions.map(condition => condition.describe()).join(", ")
}

internal fn Condition.describe(self) -> Text {
  match self {
    :role(role) => "role {role.name}"
    :id(id) => "id \"{id}\""
    :name(wording) => "name {wording}"
    :label(wording) => "label {wording}"
    :text(wording) => "text {wording}"
    :showing(wording) => "showing text {wording}"
    :state(state) => state.name
    :not_state(state) => "not {state.name}"
    :inside(container) => "inside ({describe_all(container)})"
    :under(wording) => "under heading {wording}"
    :in_column(wording) => "in column {wording}"
    :in_row_with(column, wording) => "in row showing text {wording} in column {column}"
  }
}
