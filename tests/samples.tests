// Random screens and queries. They draw on few ids and words, so that links tangle and names clash.

import controls { Extent, Node, Query, Role, State, by_id, by_label, by_role, by_text }
import random { Rng }

const ids: List<Text> = ["a", "b", "c", "d", "e"]
pub const glyph = "\u{e801}"

const phrases: List<Text> = [
  "Save",
  " save ",
  "Save.",
  "save  all",
  "all",
  "Open",
  " ",
  glyph,
  "{glyph}Save",
]

const usual_roles: List<Role> = [
  :generic,
  :generic,
  :text,
  :label,
  :button,
  :button,
  :link,
  :checkbox,
  :text_box,
  :tree_item,
  :cell,
  :dialog,
  :menu,
  :group,
  :image,
]

const usual_states: List<State> = [:hidden, :modal, :disabled, :checked]

fn pick<T: Copy>(edit rng: Rng, choices: [T]) -> T { choices[rng.below(choices.size)] }

// Any role or state can come up, but most draws are from a few, so that queries find something.
fn random_role(edit rng: Rng) -> Role {
  if rng.chance(0.2) { pick(edit rng, Role.all) } else { pick(edit rng, usual_roles) }
}

fn random_state(edit rng: Rng) -> State {
  if rng.chance(0.15) { pick(edit rng, State.all) } else { pick(edit rng, usual_states) }
}

fn maybe_phrase(edit rng: Rng, chance: F64) -> Text {
  if rng.chance(chance) { pick(edit rng, phrases) } else { "" }
}

fn random_node(edit rng: Rng, depth: Int = 4) -> Node {
  var node = Node { role: random_role(edit rng) }
  node.text = maybe_phrase(edit rng, 0.5)
  node.label = maybe_phrase(edit rng, 0.15)
  node.hint = maybe_phrase(edit rng, 0.2)
  node.value = maybe_phrase(edit rng, 0.5)

  // It's too long for a container's name.
  if rng.chance(0.03) { node.label = "Open all ".repeat(7) }
  if rng.chance(0.4) { node.id = pick(edit rng, ids) }
  if rng.chance(0.1) { node.label_for = pick(edit rng, ids) }
  while rng.chance(0.25) { node.labelled_by.push(pick(edit rng, ids)) }
  while rng.chance(0.2) { node.states.push(random_state(edit rng)) }
  if depth > 0 {
    for _ in 0..rng.below(4) { node.children.push(random_node(edit rng, depth - 1)) }
  }

  node
}

// Labels tangle best with little around them, and sections and columns need plenty. Only the
// last theme has any `opened_by`.
pub type Theme = labels | layout | popups

pub fn Theme.screen(self, edit rng: Rng, depth: Int = 4) -> Node {
  match self {
    :labels => random_node(edit rng, depth)
    :layout => Node { children: random_blocks(edit rng, depth - 1) }
    :popups => with_openers(edit rng, Node { children: random_layers(edit rng, depth - 1) })
  }
}

pub fn Theme.request(self, edit rng: Rng) -> Request {
  match self {
    :labels => random_request(edit rng)
    :layout => random_layout_request(edit rng)
    :popups => random_popup_request(edit rng)
  }
}

const layer_roles: List<Role> = [:generic, :dialog, :menu, :menu_item, :button]

fn random_layers(edit rng: Rng, depth: Int) -> List<Node> {
  var layers = List<Node>()
  for _ in 0..rng.below(2) + depth {
    var node = random_node(edit rng, 0)
    if rng.chance(0.8) { node.role = pick(edit rng, layer_roles) }
    if rng.chance(0.7) { node.children = random_layers(edit rng, max(depth - 2, 0)) }
    if node.role == :dialog and rng.chance(0.5) { node.states.push(:modal) }
    layers.push(node)
  }

  layers
}

// Any node may be a popup. Its opener may be missing, have a shared id, or be inside it.
pub fn with_openers(edit rng: Rng, node: Node) -> Node {
  Node {
    ..node,
    opened_by: if rng.chance(0.35) { pick(edit rng, ids) } else { none },
    children: node.children.map(child => with_openers(edit rng, child)),
  }
}

fn random_popup_request(edit rng: Rng) -> Request {
  var request = random_request(edit rng)
  if rng.chance(0.2) { return request }
  request.start = if rng.chance(0.6) {
    :role(pick(edit rng, layer_roles))
  } else {
    :id(pick(edit rng, ids))
  }

  request.filters = match rng.below(8) {
    0..=3 => [:inside(random_popup_request(edit rng))]
    4 => [:that_is(:hidden)]
    else => []
  }

  request
}

const titles: List<Text> = ["Save", "save  all", "Open", ""]
const block_roles: List<Role> = [:generic, :generic, :group, :link, :button, :list_item, :dialog]
const cell_roles: List<Role> = [:cell, :cell, :column_header, :column_header, :row_header]

// A node that's usually plain, and now and then is hidden, modal or anything at all.
fn random_part(edit rng: Rng, role: Role, take children: List<Node>) -> Node {
  var node = Node { role, text: pick(edit rng, titles), children }
  if rng.chance(0.1) {
    node = Node { ..random_node(edit rng, 0), role, children: node.children }
  }

  if rng.chance(0.04) { node.role = pick(edit rng, Role.all) }
  if rng.chance(0.12) { node.states.push(:hidden) }
  if rng.chance(0.02) { node.states.push(:modal) }
  if rng.chance(0.6) { node.level = rng.below(4) }
  if rng.chance(0.3) { node.column_span = rng.below(5) - 1 }
  node
}

fn random_blocks(edit rng: Rng, depth: Int) -> List<Node> {
  var blocks = List<Node>()
  if depth < 0 { return blocks }
  for _ in 0..rng.below(depth + 3) {
    if depth > 0 and rng.chance(0.12) {
      blocks.push(random_table(edit rng, depth))
      continue
    }

    is_heading = rng.chance(0.45)
    children = random_blocks(edit rng, if is_heading { depth - 3 } else { depth - 1 })
    role: Role = if is_heading { :heading } else { pick(edit rng, block_roles) }
    blocks.push(random_part(edit rng, role, children))
  }

  blocks
}

fn random_table(edit rng: Rng, depth: Int) -> Node {
  var rows = List<Node>()
  for _ in 0..1 + rng.below(3) {
    var cells = List<Node>()
    for _ in 0..1 + rng.below(3) {
      contents = if rng.chance(0.25) { random_blocks(edit rng, depth - 1) } else { [] }
      cells.push(random_part(edit rng, pick(edit rng, cell_roles), contents))
    }

    rows.push(random_part(edit rng, :row, group_some(edit rng, cells)))
  }

  random_part(edit rng, if rng.chance(0.5) { :table } else { :grid }, group_some(edit rng, rows))
}

// Now and then puts the first few rows or cells in a node, which may keep them from their table.
fn group_some(edit rng: Rng, nodes: List<Node>) -> List<Node> {
  if rng.chance(0.7) { return nodes }
  count = rng.below(nodes.size + 1)
  role = pick(edit rng, block_roles + [:row, :cell, :table])
  [random_part(edit rng, role, copy nodes[..count])] + nodes[count..]
}

fn random_layout_request(edit rng: Rng) -> Request {
  start: Start = match rng.below(3) {
    0 => :role(pick(edit rng, block_roles + cell_roles + [:heading, :row]))
    1 => :text(pick(edit rng, titles), :part)
    else => :label("", :part)
  }

  var request = Request {
    start,
    filters: [],
    includes_hidden: rng.chance(0.5),
    includes_behind_modal: rng.chance(0.7),
  }

  while request.filters.is_empty() or rng.chance(0.2) {
    (title, extent) = (pick(edit rng, titles), pick(edit rng, Extent.all))
    request.filters.push(match rng.below(7) {
      0 => :inside(random_layout_request(edit rng))
      1..=2 => :in_column(title, extent)
      3..=4 => :in_row_with(pick(edit rng, titles), title, extent)
      else => :under(title, extent)
    })
  }

  if rng.chance(0.15) { request.filters += random_request(edit rng).filters }
  request
}

// A query in a form that the model can read.
pub data Request {
  start: Start,
  filters: List<Filter>,
  includes_hidden: Bool,
  includes_behind_modal: Bool,
}

pub type Start = role(Role) | id(Text) | label(Text, Extent) | text(Text, Extent)

pub type Filter =
  | named(Text, Extent)
  | showing(Text, Extent)
  | that_is(State)
  | that_is_not(State)
  | inside(Request)
  | under(Text, Extent)
  | in_column(Text, Extent)
  | in_row_with(Text, Text, Extent)

fn random_request(edit rng: Rng) -> Request {
  start: Start = match rng.below(4) {
    0 => :role(random_role(edit rng))
    1 => :id(pick(edit rng, ids))
    2 => :label(pick(edit rng, phrases), pick(edit rng, Extent.all))
    else => :text(pick(edit rng, phrases), pick(edit rng, Extent.all))
  }

  var filters = List<Filter>()
  while rng.chance(0.45) {
    filters.push(match rng.below(5) {
      0 => :named(pick(edit rng, phrases), pick(edit rng, Extent.all))
      1 => :showing(pick(edit rng, phrases), pick(edit rng, Extent.all))
      2 => :that_is(random_state(edit rng))
      3 => :that_is_not(random_state(edit rng))
      else => :inside(random_request(edit rng))
    })
  }

  Request {
    start,
    filters,
    includes_hidden: rng.chance(0.3),
    includes_behind_modal: rng.chance(0.3),
  }
}

pub fn Request.asks_for_hidden(self) -> Bool { @includes_hidden or @says_hidden() }

fn Request.says_hidden(self) -> Bool {
  @filters.has(:that_is(:hidden))
    or @filters.any(filter => filter is :inside(container) and container.says_hidden())
}

pub fn Request.query(self) -> Query {
  var query = match @start {
    :role(role) => by_role(role)
    :id(id) => by_id(id)
    :label(text, extent) => by_label(text, extent)
    :text(text, extent) => by_text(text, extent)
  }

  for filter in @filters {
    query = match filter {
      :named(text, extent) => query.named(text, extent)
      :showing(text, extent) => query.showing(text, extent)
      :that_is(state) => query.that_is(state)
      :that_is_not(state) => query.that_is_not(state)
      :inside(container) => query.inside(container.query())
      :under(text, extent) => query.under(text, extent)
      :in_column(text, extent) => query.in_column(text, extent)
      :in_row_with(header, text, extent) => query.in_row_with(header, text, extent)
    }
  }

  if @includes_hidden { query = query.including(:hidden) }
  if @includes_behind_modal { query = query.including(:behind_modal) }
  query
}
