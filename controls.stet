// Queries and audits an interface tree by role, label and visible text, so that a test finds
// controls the way a screen reader user would.

pub module

import ./src/node

pub type Kind = node.Kind

pub type Node = node.Node
pub type Role = node.Role
pub type State = node.State
