// Turns the ids in label links into positions.

import graph { Graph }
import ./ids { Ids }
import ./node { Role }
import ./tree { Tree }

pub type Links {
  // For each node, the nodes that its `labelled_by` leads to.
  pub readonly labelled_by: List<List<Size>>,

  // For each node, those that are a label for it, in reading order.
  pub readonly label_nodes: List<List<Size>>,
}

pub fn Links.new(tree: Tree, ids: Ids) -> Links {
  var labelled_by = List<List<Size>>(), label_nodes = List.filled(tree.size(), List<Size>())
  for at, entry in tree.entries {
    labelled_by.push(entry.node.labelled_by.filter_map(id => ids.first(id)))
    labelled = match entry.node.label_for {
      some(id) => ids.first(id)
      none => wrapped_control(tree, at)
    }

    if labelled is some(control) { label_nodes[control].push(at) }
  }

  Links { labelled_by, label_nodes }
}

// For each node whose labels lead back to it, a number that it shares with the others on the way.
pub fn Links.cycles(self) -> List<Int?> {
  Graph
    .filled_by(@labelled_by.size, (edit labels, at) => {
      for label in @labelled_by[at] + @label_nodes[at] { labels.add(label) }
    })
    .cycles()
}

// A label with no `label_for` is for the first form control inside it.
fn wrapped_control(tree: Tree, label: Size) -> Size? {
  if tree.node(label).role != :label { return none }
  for at in label + 1..tree.end(label) {
    if is_form_control(tree.node(at).role) and tree.is_hidden(at) == tree.is_hidden(label) {
      return at
    }
  }

  none
}

// A link isn't one, so the label "Accept the terms" is for its checkbox even if "terms" is a link.
fn is_form_control(role: Role) -> Bool {
  role.kind is :field or role is :button | :checkbox | :radio | :switch
}
