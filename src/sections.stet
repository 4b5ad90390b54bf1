// Which headings each node is under.

part sections_spec

import ./names { Name, is_wrapper }
import ./node { Node }
import ./tree { Tree }

pub type Sections {
  // For each node, the last heading whose section gets as far as it. The others that do are those
  // that get as far as that heading, so following this list goes through them all.
  last_open: List<Size?>,
}

pub fn Sections.new(tree: Tree, names: [Name]) -> Sections {
  scopes =
    tree.nearest_around(List.filled_by(tree.size(), at => is_scope(tree.node(at), names[at])))
  var last_open = List<Size?>(), latest_in_scope = Map<Size?, Size>()
  for at, scope in scopes {
    var open: Size? = latest_in_scope.get(scope)
    if open is none and scope is some(outer) and not starts_afresh(tree.node(outer)) {
      open = last_open[outer]
    }

    node = tree.node(at)
    if starts_section(node) {
      while open is some(heading) and tree.node(heading).level >= node.level {
        decreases open else -1

        open = last_open[heading]
      }

      latest_in_scope[scope] = at
    }

    last_open.push(open)
  }

  Sections { last_open }
}

// For each node, the last of the marked headings that it's under.
pub fn Sections.last_over(self, tree: Tree, marks: [Bool]) -> List<Size?> {
  require marks.size == tree.size()

  var last_marked = List<Size?>()
  for open in @last_open {
    last_marked.push(
      if open is some(heading) and not marks[heading] { last_marked[heading] } else { open }
    )
  }

  List.filled_by(tree.size(), at => {
    if last_marked[at] is none or starts_afresh(tree.node(at)) { none } else { last_marked[at] }
  })
}

fn starts_section(node: Node) -> Bool { node.role == :heading and not node.states.has(:hidden) }

// Whether the headings inside a node have no effect outside it.
fn is_scope(node: Node, name: Name) -> Bool {
  node.states.has(:hidden)
    or node.states.has(:modal)
    or not (node.role is :link | :button or is_wrapper(node.role, name))
}

// Whether the headings outside a node have no effect on it or its contents.
fn starts_afresh(node: Node) -> Bool {
  node.role is :dialog | :alert_dialog or node.states.has(:modal)
}
