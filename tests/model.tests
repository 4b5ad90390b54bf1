// A slow, plain version of the rules, for the ASCII words and the glyph that samples.tests draws
// on. It knows a node by its path from the root, and calls none of the package's code.

import controls { Container, Element, Extent, LinkFault, LinkKind, Node, State }
import ./roles {
  field_roles, form_roles, is_operated, layout_roles, owns_text, plain_roles, says_contents,
  standalone_roles,
}
import ./samples { Filter, Request, Start, glyph }

pub data Spot { path: List<Int>, node: Node }
pub data Model { spots: List<Spot> }

pub fn Model.new(root: Node) -> Model { Model { spots: spots_under(root, []) } }

fn spots_under(node: Node, path: List<Int>) -> List<Spot> {
  var spots: List<Spot> = [Spot { path, node }]
  for i, child in node.children { spots += spots_under(child, path + [i]) }
  spots
}

pub fn Spot.holds(self, other: Spot) -> Bool { other.path.first_items(@path.size) == @path }

pub fn Spot.is_control(self) -> Bool { is_operated(@node.role) }

fn Spot.is_field(self) -> Bool { field_roles.has(@node.role) }

pub fn Spot.is_plain(self) -> Bool { plain_roles.has(@node.role) }

fn Spot.is_named_by_contents(self) -> Bool { says_contents(@node.role) }

// The innermost comes first.
pub fn Model.ancestors(self, spot: Spot) -> List<Spot> {
  @spots.filter(outer => outer.holds(spot) and outer.path != spot.path).reversed()
}

fn children(spot: Spot) -> List<Spot> {
  List.filled_by(spot.node.children.size, i => Spot {
    path: spot.path + [i],
    node: spot.node.children[i],
  })
}

pub fn Model.with_id(self, id: Str) -> List<Spot> { @spots.filter(spot => spot.node.id == id) }

fn Model.opener(self, spot: Spot) -> Spot? {
  opener = try @with_id(try spot.node.opened_by).first()
  if @has_state(opener, :hidden) and not @has_state(spot, :hidden) { none } else { opener }
}

// The nodes that a node is mounted in, its opener, and all that any of those is inside. The openers
// of the `unopened` nodes are left out.
fn Model.all_around(self, spot: Spot, unopened: [Spot] = []) -> List<Spot> {
  var found = List<Spot>(), inner = copy spot, next = 0
  loop {
    for outer in @ancestors(inner) { found.push_unique(outer) }
    if @opener(inner) is some(opener) and not unopened.has(inner) { found.push_unique(opener) }
    inner = found.get(next) else return found
    next += 1
  }
}

pub fn Model.has_state(self, spot: Spot, state: State) -> Bool {
  if state is not :hidden | :disabled { return spot.node.states.has(state) }
  @spots.any(outer => outer.holds(spot) and outer.node.states.has(state))
}

fn Model.same_layer(self, a: Spot, b: Spot) -> Bool {
  @has_state(a, :hidden) == @has_state(b, :hidden)
}

pub fn Model.front_modal(self) -> Spot? {
  @spots.filter(spot => spot.node.states.has(:modal) and not @has_state(spot, :hidden)).last()
}

// The openers of the nodes that the front dialog is mounted in bring nothing out from behind it.
pub fn Model.is_behind_modal(self, spot: Spot) -> Bool {
  @front_modal() is some(modal)
    and spot.path != modal.path
    and not @all_around(spot, @ancestors(modal)).has(modal)
}

pub fn Model.is_in_reach(
  self,
  spot: Spot,
  includes_hidden: Bool,
  includes_behind_modal: Bool,
) -> Bool {
  (includes_hidden or not @has_state(spot, :hidden))
    and (includes_behind_modal or not @is_behind_modal(spot))
}

// Names.

pub fn joined(texts: List<Text>) -> Text { texts.join(" ").words().list().join(" ") }

fn spoken(texts: List<Text>) -> Text { joined(texts.map(text => text.replace(glyph, ""))) }

fn is_silent(text: Str) -> Bool { spoken([text]) == "" }

pub fn Model.targets(self, spot: Spot) -> List<Spot> {
  spot.node.labelled_by.flat_map(id => copy @with_id(id).first_items(1))
}

pub fn Model.labels(self, control: Spot) -> List<Spot> {
  @spots.filter(label => {
    labelled = match label.node.label_for {
      some(id) => @with_id(id)
      none => @spots.filter(inner => {
        label.node.role == :label
          and label.holds(inner)
          and form_roles.has(inner.node.role)
          and @same_layer(label, inner)
      })
    }

    labelled.first()?.path == control.path
  })
}

// Some words of a name, and the path of the node that they're from.
data Said { path: List<Int>, words: Text }

fn said_by(spot: Spot, text: Str) -> List<Said> {
  if is_silent(text) { [] } else { [Said { path: spot.path, words: spoken([text]) }] }
}

fn first_said(sources: List<List<Said>>) -> List<Said> {
  sources.first_where(source => not source.is_empty()) else []
}

// What the targets of one `labelled_by` say in the name of `named`.
fn Model.links_say(self, targets: List<Spot>, named: Spot) -> List<Said> {
  targets.flat_map(target => {
    others = targets.filter(other => other != target)
    labels = @labels(target).filter(label => not others.any(other => other.holds(label)))
    is_labelled = is_silent(target.node.label) and (target == named or not target.is_field())
    first_said([
      if is_labelled {
        labels.flat_map(label => @says(label, label, named, true, targets))
      } else {
        []
      },
      @says(target, target, named, true),
    ])
  })
}

// What `spot` says, as `start` or a part of it, in the name of `named`. It may have repeats.
fn Model.says(
  self,
  spot: Spot,
  start: Spot,
  named: Spot,
  is_linked: Bool,
  skipped: [Spot] = [],
) -> List<Said> {
  node = spot.node
  is_named = spot.path == named.path
  if spot.path != start.path {
    if standalone_roles.has(node.role) or not @same_layer(spot, start) { return [] }
    if (is_named and not is_linked) or skipped.has(spot) { return [] }
  }

  if spot.is_field() {
    return said_by(spot, if is_named { node.label } else { node.value })
  }

  first_said([
    if is_linked { [] } else { @links_say(@targets(spot), named) },
    said_by(spot, node.label),
    said_by(spot, node.text)
      + children(spot).flat_map(child => @says(child, start, named, is_linked, skipped)),
    if is_named { [] } else { said_by(spot, node.hint) },
  ])
}

fn Model.given_name(self, spot: Spot) -> List<Said> {
  first_said([
    @links_say(@targets(spot), spot),
    said_by(spot, spot.node.label),
    @labels(spot).flat_map(label => @says(label, label, spot, false)),
  ])
}

fn Model.contents(self, spot: Spot) -> List<Said> {
  if spot.is_named_by_contents() { @says(spot, spot, spot, false) } else { [] }
}

pub fn Model.name(self, spot: Spot) -> Text {
  var kept = List<Said>()
  for said in first_said([@given_name(spot), @contents(spot), said_by(spot, spot.node.hint)]) {
    kept.push_unique(said)
  }

  joined(kept.map(said => said.words))
}

pub fn Model.has_label(self, spot: Spot) -> Bool {
  @name(spot) != ""
    and (spot.is_control() or not @given_name(spot).is_empty() or @contents(spot).is_empty())
}

// Visible text.

fn Model.shown_parts(self, spot: Spot) -> List<Spot> {
  @spots.filter(part => spot.holds(part) and @same_layer(spot, part))
}

pub fn Model.shown_children(self, spot: Spot) -> List<Spot> {
  children(spot).filter(child => @same_layer(spot, child))
}

pub fn Model.text(self, spot: Spot) -> Text {
  joined(@shown_parts(spot).map(part => part.node.text))
}

pub fn is_match(text: Str, wanted: Str, extent: Extent) -> Bool {
  (seen, sought) = (joined([text]).lower_ascii(), joined([wanted]).lower_ascii())
  if extent == :whole { seen == sought } else { seen.contains(sought) }
}

fn is_seen(text: Str, wanted: Str, extent: Extent) -> Bool {
  not text.is_blank() and is_match(text, wanted, extent)
}

pub fn Model.is_showing(self, spot: Spot, wanted: Str, extent: Extent) -> Bool {
  @shown_parts(spot)
    .any(part => is_seen(part.node.text, wanted, extent) or is_seen(@text(part), wanted, extent))
}

fn Model.is_innermost(self, spot: Spot, wanted: Str, extent: Extent) -> Bool {
  is_seen(spot.node.text, wanted, extent)
    or (is_seen(@text(spot), wanted, extent)
      and not @shown_children(spot).any(child => @is_showing(child, wanted, extent)))
}

pub fn Model.owner(self, spot: Spot) -> Spot {
  for outer in [spot] + @ancestors(spot) {
    if not @same_layer(spot, outer) { break }
    if owns_text(outer.node.role) { return outer }
    if not layout_roles.has(outer.node.role) or outer.node.states.has(:modal) { break }
    if @opener(outer) is not none { break }
  }

  spot
}

// The control that a picture or a plain node is in, if its name fits the words.
pub fn Model.control_called(self, spot: Spot, wanted: Str, extent: Extent) -> Spot? {
  if not spot.is_plain() and spot.node.role != :image { return none }
  owner = @owner(Spot { ..spot, node: Node { ..spot.node, role: :generic } })
  if owner.is_control() and is_seen(@name(owner), wanted, extent) { owner } else { none }
}

// Sections.

// The node within which a heading starts and ends sections.
fn Model.scope(self, heading: Spot) -> Spot {
  ancestors = @ancestors(heading)
  ancestors.first_where(outer => {
    is_marked = outer.node.states.has(:hidden) or outer.node.states.has(:modal)
    is_marked or not (outer.node.role is :link | :button or @is_wrapper(outer))
  }) else @spots[0]
}

// The headings that a node is under, found by reading the screen from its start to that node.
pub fn Model.headings_over(self, spot: Spot) -> List<Spot> {
  var open = List<Spot>()
  for passed in @spots[..@position(spot) + 1] {
    node = passed.node
    is_around = passed.holds(spot)
    if is_around and (node.role is :dialog | :alert_dialog or node.states.has(:modal)) { open = [] }
    if node.role == :heading and not node.states.has(:hidden) and @scope(passed).holds(spot) {
      open.retain(heading => heading.node.level < node.level)
      if not is_around { open.push(passed) }
    }
  }

  open
}

// Tables.

fn Spot.is_cell(self) -> Bool { @node.role is :cell | :row_header | :column_header }

fn Spot.is_table(self) -> Bool { @node.role is :table | :grid }

// A row or a cell, and whether it's hidden within its table or its row.
data Part { spot: Spot, is_hidden: Bool }

// The cells, rows and tables inside a node that have none of those in between.
fn parts_of(outer: Spot, is_in_hidden: Bool = false) -> List<Part> {
  children(outer).flat_map(spot => {
    is_hidden = is_in_hidden or spot.node.states.has(:hidden)
    is_part = spot.is_cell() or spot.is_table() or spot.node.role == :row
    if is_part { [Part { spot, is_hidden }] } else { parts_of(spot, is_hidden) }
  })
}

fn rows_of(table: Spot) -> List<Part> {
  parts_of(table).filter(part => part.spot.node.role == :row)
}

// The cell that's in each of a row's columns.
fn slots(row: Spot) -> List<Spot> {
  parts_of(row)
    .filter(part => part.spot.is_cell() and not part.is_hidden)
    .flat_map(part => List.filled(max(part.spot.node.column_span, 1), part.spot))
}

// The headers of each column that a cell covers.
fn Model.headers_by_column(self, cell: Spot) -> List<List<Spot>> {
  var columns = List<List<Spot>>()
  if not cell.is_cell() { return columns }
  for table in @ancestors(cell).filter(outer => outer.is_table()) {
    rows = rows_of(table)
    for row in rows {
      for column, slot in slots(row.spot) {
        if slot.path != cell.path { continue }
        in_column = rows
          .filter(other => not other.is_hidden)
          .map(other => slots(other.spot))
          .filter(cells => column < cells.size)
          .map(cells => cells[column])
        columns.push(in_column.filter(other => other.node.role == :column_header))
      }
    }
  }

  columns
}

fn Model.is_in_column(self, cell: Spot, wanted: Str, extent: Extent) -> Bool {
  @headers_by_column(cell)
    .any(headers => headers.any(header => is_match(@name(header), wanted, extent)))
}

// Elements.

pub fn Model.position(self, spot: Spot) -> Size {
  @spots.find_where(other => other.path == spot.path) else panic("a spot is from this model")
}

fn Model.container(self, spot: Spot) -> Container? {
  own_name = @name(spot).lower_ascii()
  ancestors = @ancestors(spot)
  outer = try ancestors.first_where(
    outer => @name(outer) != "" and @name(outer).lower_ascii() != own_name
  )
  Container { role: outer.node.role, name: cut(@name(outer)) }
}

fn cut(name: Str) -> Text {
  if name.size > 60 { "{name[..60]}…" } else { name }
}

fn Model.last_name(self, spots: [Spot]) -> Text? {
  spots.map(spot => cut(@name(spot))).filter(name => name != "").last()
}

fn Model.column(self, spot: Spot) -> Text? {
  around = [spot] + @ancestors(spot)
  columns = @headers_by_column(try around.first_where(outer => outer.is_cell()))
  @last_name(try columns.first())
}

pub fn Model.element(self, spot: Spot) -> Element {
  Element {
    position: @position(spot),
    id: spot.node.id,
    role: spot.node.role,
    name: @name(spot),
    text: @text(spot),
    value: spot.node.value,
    states: State.all.filter(state => @has_state(spot, state)),
    container: @container(spot),
    heading: @last_name(@headings_over(spot)),
    column: @column(spot),
  }
}

// Queries.

pub fn Model.meets(self, spot: Spot, request: Request) -> Bool {
  @meets_start(spot, request.start) and request.filters.all(filter => @meets_filter(spot, filter))
}

pub fn Model.meets_start(self, spot: Spot, start: Start) -> Bool {
  match start {
    :role(role) => spot.node.role == role
    :id(id) => spot.node.id == id
    :label(text, extent) => @has_label(spot)
      and is_match(@name(spot), text, extent)
      and @control_called(spot, text, extent) is none
    :text(text, extent) => @shown_parts(spot)
      .any(part => @owner(part).path == spot.path and @is_innermost(part, text, extent))
  }
}

pub fn Model.meets_filter(self, spot: Spot, filter: Filter) -> Bool {
  match filter {
    :named(text, extent) => is_match(@name(spot), text, extent)
    :showing(text, extent) => @is_showing(spot, text, extent)
    :that_is(state) => @has_state(spot, state)
    :that_is_not(state) => not @has_state(spot, state)
    :inside(container) => @all_around(spot).any(outer => @meets(outer, container))
    :under(text, extent) =>
      @headings_over(spot).any(heading => is_match(@name(heading), text, extent))
    :in_column(text, extent) =>
      @spots.any(cell => cell.holds(spot) and @is_in_column(cell, text, extent))
    :in_row_with(header, text, extent) => @spots.any(row => {
      row.node.role == :row and row.holds(spot) and slots(row).any(cell => {
        @is_in_column(cell, header, :whole) and @is_showing(cell, text, extent)
      })
    })
  }
}

pub fn Model.fits(self, spot: Spot, request: Request) -> Bool {
  @is_in_reach(spot, request.asks_for_hidden(), request.includes_behind_modal)
    and @meets(spot, request)
}

pub fn Model.positions(self, test: fn(Spot) -> Bool) -> List<Int> {
  List.filled_by(@spots.size, at => at).filter(at => test(@spots[at]))
}

// Audits.

fn Model.leads_to(self, start: Spot, goal: Spot) -> Bool {
  var reached: List<Spot> = [start], next = 0
  while next < reached.size {
    for label in @targets(reached[next]) + @labels(reached[next]) { reached.push_unique(label) }
    next += 1
  }

  reached.has(goal)
}

pub fn Model.link_fault(self, holder: Spot, kind: LinkKind, id: Str) -> LinkFault? {
  [target] = @with_id(id) else {
    return if @with_id(id).is_empty() { :missing } else { :duplicated }
  }

  match kind {
    :labelled_by if target != holder and @leads_to(target, holder) => :circular
    :labelled_by if not target.is_field() and @links_say([target], holder).is_empty() => :blank
    :label_for if @leads_to(holder, target) => :circular
    :label_for if @says(holder, holder, target, false).is_empty() => :blank
    else => none
  }
}

pub fn Model.is_wrapper(self, spot: Spot) -> Bool {
  @name(spot) == "" and (spot.is_plain() or spot.node.role == :group)
}

fn Model.heard_parent(self, spot: Spot) -> Spot? {
  @ancestors(spot).first_where(outer => not @is_wrapper(outer))
}

fn Model.sound(self, spot: Spot) -> Text { @name(spot).lower_ascii().trim_chars(ascii_set(". ")) }

pub fn Model.sound_alike(self, a: Spot, b: Spot) -> Bool {
  a.node.role == b.node.role
    and @has_label(a)
    and @has_label(b)
    and @sound(a) == @sound(b)
    and @heard_parent(a) == @heard_parent(b)
}
