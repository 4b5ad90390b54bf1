// What a test is looking for. A query is a plain value, and can be used on any screen.

import ./node { Role }

internal type Condition = role(Role) | id(Text)

// A node fits a query if it meets all of its conditions.
pub type Query { internal conditions: List<Condition> }

pub fn by_role(role: Role) -> Query { Query { conditions: [:role(role)] } }

pub fn by_id(id: Str) -> Query { Query { conditions: [:id(id)] } }

// Prints as, for example, `role button, id "save"`.
pub Query is Shown {
  fn text(self) -> Text {
    @conditions.map(condition => condition.describe()).join(", ")
  }
}

internal fn Condition.describe(self) -> Text {
  match self {
    :role(role) => "role {role.name}"
    :id(id) => "id \"{id}\""
  }
}
