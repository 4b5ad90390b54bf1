// Looks for what would keep a screen reader user from telling controls apart.

part of screen

// Reports unnamed controls, then broken label links, and then siblings that sound the same, each in
// reading order. As a query does, it leaves out what's beyond a barrier that isn't included.
pub fn Screen.audit(self, including: [Barrier] = []) -> List<Problem> {
  claim every problem in result {
    if problem is :unnamed(control) {
      @describes(control)
        and @is_in_reach(control.position, including)
        and @is_unnamed_control(control.position)
    }
  }

  claim every at in 0..@size() {
    if @is_in_reach(at, including) and @is_unnamed_control(at) { reports_unnamed(result, at) }
  }

  var audited = List<Size>()
  for at in 0..@size() {
    invariant every earlier in audited { earlier < @size() and @is_in_reach(earlier, including) }
    invariant every earlier in 0..at {
      not @is_in_reach(earlier, including) or audited.has(earlier)
    }

    if @reach.allows(@tree, at, including) { audited.push(at) }
  }

  @unnamed_controls(audited) + @broken_links(audited) + @sound_alikes(audited)
}

pub spec fn reports_unnamed(problems: [Problem], at: Int) -> Bool {
  any problem in problems { problem is :unnamed(control) and control.position == at }
}

pub spec fn Screen.is_unnamed_control(self, at: Int) -> Bool {
  @tree.entries.get(at) is some(entry)
    and entry.node.role.kind is :control | :field
    and @names.get(at) is some(name)
    and name.text.size == 0
}

fn Screen.unnamed_controls(self, audited: [Size]) -> List<Problem> {
  proved require every at in audited { at < @size() }
  claim every problem in result {
    problem is :unnamed(control)
      and @describes(control)
      and audited.has(control.position)
      and @is_unnamed_control(control.position)
  }

  claim every at in audited { not @is_unnamed_control(at) or reports_unnamed(result, at) }

  audited
    .filter(at => @tree.node(at).role.is_control() and @names[at].text.is_empty())
    .map(at => Problem.unnamed(@element(at)))
}

fn Screen.broken_links(self, audited: [Size]) -> List<Problem> {
  claim every problem in result { problem is :broken_link(_) }

  cycles = @links.cycles()
  var problems = List<Problem>()
  for at in audited {
    node = @tree.node(at)
    var links = node.labelled_by.map(id => (LinkKind.labelled_by, id))
    if node.label_for is some(id) { links.push((:label_for, id)) }
    for (kind, id) in links {
      fault = @link_fault(at, kind, id, cycles) else continue
      problems.push(:broken_link(BrokenLink { holder: @element(at), kind, id, fault }))
    }
  }

  problems
}

fn Screen.link_fault(self, holder: Size, kind: LinkKind, id: Str, cycles: [Int?]) -> LinkFault? {
  target = @ids.first(id) else return :missing
  if @ids.is_shared(id) { return :duplicated }

  // A node's `labelled_by` may list the node itself, to add to what it would say anyway.
  is_on_cycle = cycles[holder] is not none and cycles[holder] == cycles[target]
  if is_on_cycle and not (kind == :labelled_by and target == holder) { return :circular }

  is_blank = match kind {
    // A field says its value, and may just not have been filled in yet.
    :labelled_by =>
      @tree.node(target).role.kind != :field and is_blank_target(@tree, @links, target, holder)
    :label_for => is_blank_label(@tree, @links, holder, target)
  }

  if is_blank { :blank } else { none }
}

// Cells and headings are left out unless they have labels, since data may well repeat.
fn Screen.sound_alikes(self, audited: [Size]) -> List<Problem> {
  claim every problem in result { problem is :sound_alike(_) }

  parents = @heard_parents()
  var groups = Map<(Size?, Role, Text), List<Size>>()
  for at in audited {
    name = @names[at]
    if name.is_label {
      groups.get_or_insert((parents[at], @tree.node(at).role, sound(name.key)), []).push(at)
    }
  }

  groups.values()
    .filter(group => group.size > 1)
    .map(group => Problem.sound_alike(group.map(at => @element(at))))
}

// For each node, the nearest ancestor that a screen reader announces. Nodes that share one are
// siblings to a listener, whatever they're wrapped in.
fn Screen.heard_parents(self) -> List<Size?> {
  @tree.nearest_around(List.filled_by(@size(), at => not @is_wrapper(at)))
}

fn Screen.is_wrapper(self, at: Size) -> Bool { is_wrapper(@tree.node(at).role, @names[at]) }
