// Looks for what would keep a screen reader user from telling controls apart.

part of screen

// Reports unnamed controls, then broken label links, and then siblings that sound the same, each in
// reading order. As a query does, it leaves out what's beyond a barrier that isn't included.
pub fn Screen.audit(self, including: [Barrier] = []) -> List<Problem> {
  var audited = List<Size>()
  for at in 0..@size() {
    if @reach.allows(at, including) { audited.push(at) }
  }

  @unnamed_controls(audited) + @broken_links(audited) + @sound_alikes(audited)
}

fn Screen.unnamed_controls(self, audited: [Size]) -> List<Problem> {
  audited
    .filter(at => @tree.node(at).role.is_control() and @names[at].text.is_empty())
    .map(at => Problem.unnamed(@element(at)))
}

fn Screen.broken_links(self, audited: [Size]) -> List<Problem> {
  cycles = @links.cycles()
  var problems = List<Problem>()
  for at in audited {
    node = @tree.node(at)
    var links = node.labelled_by.map(id => (LinkKind.labelled_by, id))
    if node.label_for is some(id) { links.push((:label_for, id)) }
    for (kind, id) in links {
      fault = @link_fault(at, kind, id, cycles) else continue
      problems.push(:broken_link(BrokenLink { holder: @element(at), kind, id, fault }))
    }
  }

  problems
}

fn Screen.link_fault(self, holder: Size, kind: LinkKind, id: Str, cycles: [Int?]) -> LinkFault? {
  candidates = @links.nodes_with_id(id)
  target = candidates.first() else return :missing
  if candidates.size > 1 { return :duplicated }

  // A node's `labelled_by` may list the node itself, to add to what it would say anyway.
  is_on_cycle = cycles[holder] is not none and cycles[holder] == cycles[target]
  if is_on_cycle and not (kind == :labelled_by and target == holder) { return :circular }

  namer = Namer { tree: @tree, is_hidden: @reach.is_hidden, links: @links }
  is_blank = match kind {
    // A field says its value, and may just not have been filled in yet.
    :labelled_by => @tree.node(target).role.kind != :field
      and namer.read_each([target], holder, :link_target).is_empty()
    :label_for => namer.read_each([holder], target, :label_node).is_empty()
  }

  if is_blank { :blank } else { none }
}

// Cells and headings are left out unless they have labels, since data may well repeat.
fn Screen.sound_alikes(self, audited: [Size]) -> List<Problem> {
  parents = @heard_parents()
  var groups = Map<(Size?, Role, Text), List<Size>>()
  for at in audited {
    name = @names[at]
    if name.is_label {
      groups.get_or_insert((parents[at], @tree.node(at).role, sound(name.key)), []).push(at)
    }
  }

  groups.values()
    .filter(group => group.size > 1)
    .map(group => Problem.sound_alike(group.map(at => @element(at))))
}

// For each node, the nearest ancestor that a screen reader announces. Nodes that share one are
// siblings to a listener, whatever they're wrapped in.
fn Screen.heard_parents(self) -> List<Size?> {
  var parents = List<Size?>()
  for entry in @tree.entries {
    parents.push(
      if entry.parent is some(parent) and @is_wrapper(parent) {
        parents[parent]
      } else {
        entry.parent
      }
    )
  }

  parents
}

fn Screen.is_wrapper(self, at: Size) -> Bool {
  role = @tree.node(at).role
  (role.kind == :plain or role == :group) and @names[at].text.is_empty()
}
