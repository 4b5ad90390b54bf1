// What a test is looking for. A query is a plain value, and can be used on any screen.

import ./node { Role }
import ./reach { Barrier }

internal type Condition = role(Role) | id(Text)

// A node fits a query if it's within reach and meets all of the conditions.
pub type Query { internal conditions: List<Condition>, internal included: List<Barrier> = [] }

pub fn by_role(role: Role) -> Query { Query { conditions: [:role(role)] } }

pub fn by_id(id: Str) -> Query { Query { conditions: [:id(id)] } }

// Also looks at nodes that are hidden, or at those that are behind an open modal dialog. A node
// that's both needs both.
pub fn Query.including(take self, barrier: Barrier) -> Query {
  @included.push_unique(barrier)
  self
}

// Prints as, for example, `role button, id "save"`.
pub Query is Shown {
  fn text(self) -> Text {
    conditions = @conditions.map(condition => condition.describe())
    (conditions + @included.map(barrier => "including {barrier.name}")).join(", ")
  }
}

internal fn Condition.describe(self) -> Text {
  match self {
    :role(role) => "role {role.name}"
    :id(id) => "id \"{id}\""
  }
}
