// What a test is looking for. A query is a plain value, and can be used on any screen.

import ./node { Role }
import ./reach { Barrier }
import ./words { Extent, Wording }

internal type Condition = role(Role) | id(Text) | name(Wording) | label(Wording)

// A node fits a query if it's within reach and meets all of the conditions.
pub type Query { internal conditions: List<Condition>, internal included: List<Barrier> = [] }

pub fn by_role(role: Role) -> Query { Query { conditions: [:role(role)] } }

pub fn by_id(id: Str) -> Query { Query { conditions: [:id(id)] } }

pub fn by_label(text: Str, extent: Extent) -> Query {
  Query { conditions: [:label(Wording(text, extent))] }
}

// Keeps the nodes whose spoken name is `text`, or with `:part`, has `text` in it.
pub fn Query.named(take self, text: Str, extent: Extent = :whole) -> Query {
  @conditions.push(:name(Wording(text, extent)))
  self
}

// Also looks at nodes that are hidden, or at those that are behind an open modal dialog. A node
// that's both needs both.
pub fn Query.including(take self, barrier: Barrier) -> Query {
  @included.push_unique(barrier)
  self
}

// Prints as, for example, `role button, name "Save"`.
pub Query is Shown {
  fn text(self) -> Text {
    conditions = @conditions.map(condition => condition.describe())
    (conditions + @included.map(barrier => "including {barrier.name}")).join(", ")
  }
}

internal fn Condition.describe(self) -> Text {
  match self {
    :role(role) => "role {role.name}"
    :id(id) => "id \"{id}\""
    :name(wording) => "name {wording}"
    :label(wording) => "label {wording}"
  }
}
