// Decides which nodes fit a query. Each function answers for all of a screen's nodes at once, with
// a Bool for each position.

part of screen

fn Screen.which_fit(self, query: Query) -> List<Bool> {
  claim result.size == @size()
  claim every at in 0..@size() { result[at] == @fits(query, at) }

  meet_all = @which_meet_all(query.conditions)
  List.filled_by(@size(), at => meet_all[at] and @reach.allows(@tree, at, query.included))
}

fn Screen.which_meet_all(self, conditions: [Condition]) -> List<Bool> {
  claim result.size == @size()
  claim every at in 0..@size() { result[at] == @meets_all(conditions, at) }

  var meet_all = List.filled(@size(), true)
  for condition in conditions {
    meet_this = @which_meet(condition)
    meet_all = List.filled_by(@size(), at => meet_all[at] and meet_this[at])
  }

  meet_all
}

fn Screen.which_meet(self, condition: Condition) -> List<Bool> {
  claim result.size == @size()
  claim every at in 0..@size() { result[at] == @meets(condition, at) }

  match condition {
    :role(role) => @tree.entries.map(entry => entry.node.role == role)
    :id(id) => @tree.entries.map(entry => entry.node.id == id)
    :name(wording) => @which_are_named(wording)
    :label(wording) => @which_are_labelled(wording)
    :text(wording) => @text.look_for(@tree, wording).is_found
    :showing(wording) => @text.look_for(@tree, wording).is_showing
    :state(state) => List.filled_by(@size(), at => @is_in_state(at, state))
    :not_state(state) => List.filled_by(@size(), at => not @is_in_state(at, state))
    :inside(container) => @reach.popups.which_are_inside(@tree, @which_meet_all(container))
    :under(wording) => @which_are_under(wording)
    :in_column(wording) => @tree.spread_down(@which_cells_are_in(wording))
    :in_row_with(column, wording) => @tree.spread_down(@which_rows_show(column, wording))
  }
}

fn Screen.which_are_under(self, wording: Wording) -> List<Bool> {
  claim result.size == @size()
  claim every at in 0..@size() { result[at] == @is_under_heading(wording, at) }

  headings = @sections.last_over(@tree, proof_only(@names), @which_are_named(wording))
  headings.map(heading => heading is not none)
}

fn Screen.which_cells_are_in(self, column: Wording) -> List<Bool> {
  claim result.size == @size()
  claim every at in 0..@size() { result[at] == @is_cell_in_column(column, at) }

  @columns.which_are_headed(@tree, @which_are_named(column))
}

fn Screen.which_rows_show(self, column: Wording, wording: Wording) -> List<Bool> {
  claim result.size == @size()
  claim every at in 0..@size() { result[at] == @is_row_with(column, wording, at) }

  is_in_column = @which_cells_are_in(column)
  is_showing = @text.look_for(@tree, wording).is_showing
  @columns.which_rows_have(
    @tree,
    List.filled_by(@size(), at => is_in_column[at] and is_showing[at]),
  )
}

fn Screen.which_are_named(self, wording: Wording) -> List<Bool> {
  @names.map(name => wording.matches(name.key))
}

// A listener hears a control and its picture as one thing, so words that fit both find the control.
fn Screen.which_are_labelled(self, wording: Wording) -> List<Bool> {
  claim result.size == @size()
  claim every at in 0..@size() { result[at] == @is_found_by_label(wording, at) }

  has_label = @names.map(name => name.is_label and wording.matches(name.key))
  List.filled_by(@size(), at => {
    has_label[at] and not (@part_of(at) is some(control) and has_label[control])
  })
}

// The control that a node is part of, if it's a picture or a plain node.
fn Screen.part_of(self, at: Size) -> Size? {
  proved require at < @size()
  claim result == @control_of_part(at)

  if not @tree.node(at).role.is_part_of_control() { return none }
  @text.enclosing_control(@tree, @reach.popups, at)
}

// What it means for one node to fit a query. The claims are written in these terms.

pub spec fn Screen.fits(self, query: Query, at: Int) -> Bool {
  @meets_all(query.conditions, at) and @is_in_reach(at, query.included)
}

pub spec fn Screen.is_in_reach(self, at: Int, included: [Barrier]) -> Bool {
  (included.has(:hidden) or not @tree.inherits(at, :hidden))
    and (included.has(:behind_modal) or not lies_behind_modal(@tree, at))
}

spec fn Screen.meets_all(self, conditions: [Condition], at: Int) -> Bool {
  every condition in conditions { @meets(condition, at) }
}

spec fn Screen.meets(self, condition: Condition, at: Int) -> Bool {
  entry = @tree.entries.get(at) else return false
  name = @names.get(at) else return false
  match condition {
    :role(role) => entry.node.role == role
    :id(id) => entry.node.id == id
    :name(wording) => wording.accepts(name.key)
    :label(wording) => @is_found_by_label(wording, at)
    :text(wording) => @text.is_found(@tree, wording, at)
    :showing(wording) => @text.is_showing(@tree, wording, at)
    :state(state) => @has_state(at, state)
    :not_state(state) => not @has_state(at, state)
    :inside(container) => any outer in 0..@size() {
      @meets_all(container, outer) and counts_as_inside(@tree, at, outer)
    }
    :under(wording) => @is_under_heading(wording, at)
    :in_column(wording) => any cell in 0..@size() {
      @is_cell_in_column(wording, cell) and @tree.is_within(at, cell)
    }
    :in_row_with(column, wording) => any row in 0..@size() {
      @is_row_with(column, wording, row) and @tree.is_within(at, row)
    }
  }
}

spec fn Screen.is_under_heading(self, wording: Wording, at: Int) -> Bool {
  any heading in 0..@size() {
    @has_name(wording, heading) and is_under(@tree, @names, at, heading)
  }
}

spec fn Screen.is_row_with(self, column: Wording, wording: Wording, at: Int) -> Bool {
  any cell in 0..@size() {
    row_of(@tree, cell) == at
      and @is_cell_in_column(column, cell)
      and @text.is_showing(@tree, wording, cell)
  }
}

spec fn Screen.is_cell_in_column(self, wording: Wording, at: Int) -> Bool {
  any header in 0..@size() {
    @has_name(wording, header) and is_headed_by(@tree, at, header)
  }
}

spec fn Screen.has_name(self, wording: Wording, at: Int) -> Bool {
  @names.get(at) is some(name) and wording.accepts(name.key)
}

spec fn Screen.is_found_by_label(self, wording: Wording, at: Int) -> Bool {
  @has_label(wording, at)
    and not (@control_of_part(at) is some(control) and @has_label(wording, control))
}

spec fn Screen.has_label(self, wording: Wording, at: Int) -> Bool {
  @names.get(at) is some(name) and name.is_label and wording.accepts(name.key)
}

// Only a picture or a plain node is heard as part of the control that it's in.
spec fn Screen.control_of_part(self, at: Int) -> Int? {
  role = (try @tree.entries.get(at)).node.role
  if role == :image or role.kind == :plain { control_around(@tree, at) } else { none }
}

spec fn Screen.has_state(self, at: Int, state: State) -> Bool {
  if state is :hidden | :disabled { return @tree.inherits(at, state) }
  @has_own_state(at, state)
}

spec fn Screen.has_own_state(self, at: Int, state: State) -> Bool {
  @tree.entries.get(at) is some(entry) and entry.node.states.has(state)
}

// When a query asks for hidden nodes by its conditions, including them lets in nothing else.
pub proof fn only_hidden_nodes_meet(screen: Screen, conditions: [Condition], at: Int) {
  require asks_for_hidden(conditions) and screen.meets_all(conditions, at)
  claim screen.tree.inherits(at, :hidden)

  prove every condition in conditions {
    every outer in 0..screen.size() {
      if condition is :inside(container)
          and asks_for_hidden(container)
          and screen.meets_all(container, outer)
          and counts_as_inside(screen.tree, at, outer) {
        screen.tree.inherits(at, :hidden)
      }
    }
  } by {
    if condition is :inside(container) { only_hidden_nodes_meet(screen, container, outer) }
    hidden_passes_inward(screen.tree, at, outer)
  }
}
