// Turns the ids in label links into positions.

import graph { Graph }
import ./node { Role }
import ./tree { Tree }

pub type Links {
  holders: Map<Text, List<Size>>,  // For each id, the nodes that have it.

  // For each node, the nodes that its `labelled_by` leads to.
  pub readonly labelled_by: List<List<Size>>,

  // For each node, those that are a label for it, in reading order.
  pub readonly label_nodes: List<List<Size>>,
}

pub fn Links.new(tree: Tree) -> Links {
  var holders = Map<Text, List<Size>>()
  for at, entry in tree.entries {
    if entry.node.id is some(id) { holders.get_or_insert(id, []).push(at) }
  }

  var labelled_by = List<List<Size>>(), label_nodes = List.filled(tree.size(), List<Size>())
  for at, entry in tree.entries {
    labelled_by.push(entry.node.labelled_by.filter_map(id => first_holder(holders, id)))
    labelled = match entry.node.label_for {
      some(id) => first_holder(holders, id)
      none => wrapped_control(tree, at)
    }

    if labelled is some(control) { label_nodes[control].push(at) }
  }

  Links { holders, labelled_by, label_nodes }
}

pub fn Links.nodes_with_id(self, id: Str) -> [Size] {
  from self

  @holders.get(id) else []
}

// For each node whose labels lead back to it, a number that it shares with the others on the way.
pub fn Links.cycles(self) -> List<Int?> {
  Graph
    .filled_by(@labelled_by.size, (edit labels, at) => {
      for label in @labelled_by[at] + @label_nodes[at] { labels.add(label) }
    })
    .cycles()
}

// If nodes share an id, a link leads to the first, as it does in a browser.
fn first_holder(holders: Map<Text, List<Size>>, id: Str) -> Size? { (try holders.get(id)).first() }

// A label with no `label_for` is for the first form control inside it.
fn wrapped_control(tree: Tree, label: Size) -> Size? {
  if tree.node(label).role != :label { return none }
  for at in label + 1..tree.end(label) {
    if is_form_control(tree.node(at).role) and tree.is_hidden(at) == tree.is_hidden(label) {
      return at
    }
  }

  none
}

// A link isn't one, so the label "Accept the terms" is for its checkbox even if "terms" is a link.
fn is_form_control(role: Role) -> Bool {
  role.kind is :field or role is :button | :checkbox | :radio | :switch
}
