// Queries and audits an interface tree by role, label and visible text, so that a test finds
// controls the way a screen reader user would.

pub module

import ./src/element
import ./src/node
import ./src/problem
import ./src/query
import ./src/reach
import ./src/screen
import ./src/words

// What a screen is converted into.
pub type Node = node.Node
pub type Role = node.Role
pub type Kind = node.Kind
pub type State = node.State

// Queries, and what they answer.
pub type Screen = screen.Screen
pub type Query = query.Query
pub type Extent = words.Extent
pub type Barrier = reach.Barrier
pub type Element = element.Element
pub type Container = element.Container
pub type NotFound = element.NotFound
pub type NearMiss = element.NearMiss
pub type Reason = element.Reason
pub type Ambiguous = element.Ambiguous

// What an audit reports.
pub type Problem = problem.Problem
pub type BrokenLink = problem.BrokenLink
pub type LinkKind = problem.LinkKind
pub type LinkFault = problem.LinkFault

// Looks for nodes with a role.
pub fn by_role(role: Role) -> Query {
  claim result.is_only_role(role)

  query.by_role(role)
}

// Looks for controls of any role by their spoken name, and for other nodes that were given a label.
// A picture or a plain node is left out if the words fit the control that it's in too. With
// `:part`, the name only has to have `text` in it.
pub fn by_label(text: Str, extent: Extent = :whole) -> Query {
  claim result.is_only_label(text, extent)

  query.by_label(text, extent)
}

// Looks for the nodes where `text` can be seen, and not for those around them. Text inside a
// control, a heading or a cell finds that. With `:part`, there may be more text on either side.
pub fn by_text(text: Str, extent: Extent = :whole) -> Query {
  claim result.is_only_text(text, extent)

  query.by_text(text, extent)
}

// Looks for nodes by id. People don't perceive ids, so keep this for what nothing else can find.
pub fn by_id(id: Str) -> Query {
  claim result.is_only_id(id)

  query.by_id(id)
}
