// A screen as a screen reader presents it, and the queries that it answers.

part matching, near_misses, near_miss_order, near_miss_reasons, near_misses_spec, audit

import ./columns { Columns, is_headed_by, row_of }
import ./element { Ambiguous, Container, Element, NearMiss, NotFound, Reason, shorten }
import ./ids { Ids }
import ./links { Links }
import ./names { Name, is_blank_label, is_blank_target, is_wrapper, name_all }
import ./node { Node, Role, State }
import ./popups { counts_as_inside, hidden_passes_inward }
import ./problem { BrokenLink, LinkFault, LinkKind, Problem }
import ./query { Condition, Query, asks_for_hidden }
import ./reach { Barrier, Reach, is_in_front, is_open_modal, lies_behind_modal }
import ./sections { Sections, is_under }
import ./tree { Tree, parent_is_around }
import ./visible { VisibleText, control_around }
import ./words { Wording, key, sound }

// A snapshot of an interface. Make a new one after the interface changes.
pub type Screen {
  tree: Tree,
  ids: Ids,
  reach: Reach,
  is_disabled: List<Bool>,
  links: Links,
  names: List<Name>,
  text: VisibleText,
  sections: Sections,
  headings: List<Size?>,  // For each node, the last named heading that it's under.
  columns: Columns,
  headers: List<Size?>,  // For each node, the last named header of its column.
}
  claim @names.size == @tree.size()
  claim every name in @names { name.key == key(name.text) }
  claim @reach.describes(@tree)
  claim @text.describes(@tree)
  claim @sections.describes(@tree, @names)
  claim @columns.describes(@tree)
  claim @is_disabled.size == @tree.size()
  claim every at, is_disabled in @is_disabled { is_disabled == @tree.inherits(at, :disabled) }

pub fn Screen.new(take root: Node) -> Screen {
  claim terminates
  claim result.is_of(old root)

  tree = Tree(root)
  ids = Ids(tree)
  reach = Reach(tree, ids)
  links = Links(tree, ids)
  names = name_all(tree, links)
  is_disabled = tree.inherit(:disabled)
  text = VisibleText(tree, reach.popups)
  is_named = names.map(name => not name.text.is_empty())
  sections = Sections(tree, names)
  headings = sections.last_over(tree, proof_only(names), is_named)
  columns = Columns(tree)
  headers = columns.last_over(tree, is_named)
  Screen { tree, ids, reach, is_disabled, links, names, text, sections, headings, columns, headers }
}

// Whether the nodes that the other claims speak of are the ones that the user gave.
pub spec fn Screen.is_of(self, root: Node) -> Bool { @tree.lists(root) }

// Returns the only node that fits the query. If none does, the failure lists the nearest misses.
pub fn Screen.find(self, query: Query, max_near_misses: Size = 5) -> Element
    fails NotFound | Ambiguous {
  claim if succeeds {
    result.position < @size()
      and every at in 0..@size() { @fits(query, at) == (at == result.position) }
  }

  claim if succeeds { @describes(result) }

  claim if fails NotFound(_) {
    every at in 0..@size() { not @fits(query, at) }
  }

  claim if fails NotFound(failure) { @explains(failure, query) }
  claim if fails NotFound(failure) { @are_in_order(failure.near_misses, query) }

  claim if fails Ambiguous(_) {
    any second in 0..@size() {
      @fits(query, second) and any first in 0..second { @fits(query, first) }
    }
  }

  claim if fails Ambiguous(failure) {
    failure.query == query and @are_the_matches(failure.matches, query)
  }

  matches = @find_all(query)
  if matches.is_empty() { fail @not_found(query, max_near_misses) }
  if matches.size > 1 { fail Ambiguous { query, matches } }
  matches[0]
}

// Returns every node that fits the query, in reading order. There may be none.
pub fn Screen.find_all(self, query: Query) -> List<Element> {
  claim @are_the_matches(result, query)

  // A test never gets a control that a person couldn't get to, unless it asks.
  claim query.included.has(:hidden)
    or every element in result { not @tree.inherits(element.position, :hidden) }

  claim query.included.has(:behind_modal) or every element in result {
    every open in 0..@size() {
      if is_open_modal(@tree, open) {
        any modal in open..@size() {
          is_open_modal(@tree, modal) and is_in_front(@tree, element.position, modal)
        }
      }
    }
  }

  var found = List<Element>()
  for at, is_match in @which_fit(query) {
    // Stating this saves the prover a long search for why the result is in order.
    invariant every element in found { element.position < at }

    if is_match { found.push(@element(at)) }
  }

  found
}

// Whether the elements are those of all the nodes that fit, once each and in reading order.
pub spec fn Screen.are_the_matches(self, elements: [Element], query: Query) -> Bool {
  (every element in elements { @describes(element) and @fits(query, element.position) })
    and (every at in 0..@size() {
      not @fits(query, at) or elements.any(element => element.position == at)
    })
    and (every i in 1..elements.size { elements[i - 1].position < elements[i].position })
}

// Whether an element says what's true of the node at its position.
pub spec fn Screen.describes(self, element: Element) -> Bool {
  entry = @tree.entries.get(element.position) else return false
  name = @names.get(element.position) else return false
  element.id == entry.node.id
    and element.role == entry.node.role
    and element.value == entry.node.value
    and element.name == name.text
    and element.text.bytes == @text.as_written(@tree, element.position)
    and every state: State {
      element.states.has(state) == @has_state(element.position, state)
    }
}

fn Screen.size(self) -> Size { @tree.size() }

fn Screen.is_in_state(self, at: Size, state: State) -> Bool {
  match state {
    :hidden => @tree.is_hidden(at)
    :disabled => @is_disabled[at]
    else => @tree.node(at).states.has(state)
  }
}

fn Screen.element(self, at: Size) -> Element {
  claim result.position == at and @describes(result)
  claim result.states.has(:hidden) == @tree.inherits(at, :hidden)

  node = @tree.node(at)
  Element {
    position: at,
    id: node.id,
    role: node.role,
    name: @names[at].text,
    text: @text.of(@tree, at),
    value: node.value,
    states: State.all.filter(state => @is_in_state(at, state)),
    container: @container(at),
    heading: @headings[at].map(heading => shorten(@names[heading].text)),
    column: @headers[at].map(header => shorten(@names[header].text)),
  }
}

// A cell that holds just a button has the button's name, so it's passed over for its row.
fn Screen.container(self, at: Size) -> Container? {
  claim terminates

  var outer = at
  while @tree.parent(outer) is some(parent) {
    decreases outer

    outer = parent
    name = @names[outer]
    if not name.key.is_empty() and name.key != @names[at].key {
      return Container { role: @tree.node(outer).role, name: shorten(name.text) }
    }
  }

  none
}
