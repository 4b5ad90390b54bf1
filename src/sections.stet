// Which headings each node is under.

part sections_spec, sections_lemmas

import ./names { Name, is_wrapper }
import ./node { Node }
import ./tree { Tree, within_passes_outward }

pub type Sections {
  // For each node, the last heading whose section gets as far as it. The others that do are those
  // that get as far as that heading, so following this list goes through them all.
  last_open: List<Size?>,
}

pub fn Sections.new(tree: Tree, names: [Name]) -> Sections {
  proved require names.size == tree.size()
  claim result.describes(tree, names)

  scopes = scopes_of(tree, names)
  var last_open = List<Size?>(), latest_in_scope = Map<Size?, Size>()
  for at, scope in scopes {
    invariant last_open.size == at
    invariant every done in 0..at { is_last_open(tree, names, done, last_open[done]) }
    invariant every outer, heading in latest_in_scope {
      heading < at and is_counted_heading(tree, heading) and scopes[heading] == outer
    }

    invariant every done in 0..at {
      if is_counted_heading(tree, done) {
        latest_in_scope.get(scopes[done]) is some(latest) and done <= latest
      }
    }

    var open: Size? = latest_in_scope.get(scope)
    if open is none and scope is some(outer) and not starts_afresh(tree.node(outer)) {
      open = last_open[outer]
    }

    proof sections_go_on(tree, names, scopes, at, latest_in_scope.get(scope))
    node = tree.node(at)
    if starts_section(node) {
      while open is some(heading) and tree.node(heading).level >= node.level {
        decreases open else -1
        invariant if open is some(last) { last < at and is_counted_heading(tree, last) }
        invariant every earlier in 0..at {
          gets_as_far_as(tree, names, earlier, at)
            == (is_open_from(tree, names, earlier, open) and not ends(tree, at, earlier))
        }

        open = last_open[heading]
      }

      latest_in_scope[scope] = at
    }

    last_open.push(open)
  }

  Sections { last_open }
}

// For each node, the one within which it would start and end sections, or none for the whole
// screen.
fn scopes_of(tree: Tree, names: [Name]) -> List<Size?> {
  proved require names.size == tree.size()
  claim result.size == tree.size()
  claim every at, scope in result { is_scope_of(tree, names, at, scope) }

  tree.nearest_around(List.filled_by(tree.size(), at => is_scope(tree.node(at), names[at])))
}

// For each node, the last of the marked headings that it's under.
pub fn Sections.last_over(
  self,
  tree: Tree,
  names: ProofOnly<[Name]>,
  marks: [Bool],
) -> List<Size?> {
  proved require marks.size == tree.size() and @describes(tree, names)
  claim result.size == tree.size()
  claim every at, last in result {
    if last is some(heading) {
      heading < at and marks[heading] and is_under(tree, names, at, heading)
    }
  }

  claim every at, last in result {
    every heading in 0..at {
      if marks[heading] and is_under(tree, names, at, heading) {
        last is some(found) and heading <= found
      }
    }
  }

  var last_marked = List<Size?>()
  for at, open in @last_open {
    invariant last_marked.size == at
    invariant every done, last in last_marked { is_last_marked(tree, names, marks, done, last) }

    last_marked.push(
      if open is some(heading) and not marks[heading] { last_marked[heading] } else { open }
    )
  }

  List.filled_by(tree.size(), at => {
    if last_marked[at] is none or starts_afresh(tree.node(at)) { none } else { last_marked[at] }
  })
}

fn starts_section(node: Node) -> Bool { node.role == :heading and not node.states.has(:hidden) }

// Whether the headings inside a node have no effect outside it.
fn is_scope(node: Node, name: Name) -> Bool {
  node.states.has(:hidden)
    or node.states.has(:modal)
    or not (node.role is :link | :button or is_wrapper(node.role, name))
}

// Whether the headings outside a node have no effect on it or its contents.
fn starts_afresh(node: Node) -> Bool {
  node.role is :dialog | :alert_dialog or node.states.has(:modal)
}
