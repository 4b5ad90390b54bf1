// What queries return, and how they fail.

import unicode
import ./node { Role, State }
import ./query { Query, describe_all }
import ./words { quote }

// A node that was found.
pub data Element {
  position: Size,  // How many nodes come before it in reading order, counting hidden ones.
  id: Text?,
  role: Role,
  name: Text,  // What a screen reader calls it, which is empty if it has no name.
  text: Text,  // All that it and its descendants show.
  value: Text,
  states: List<State>,  // These include `hidden` and `disabled` from the nodes that it's inside.

  // The nearest node around it that has a different name, to tell it from others like it.
  container: Container?,

  // The name of the last named heading that it's under, cut as a container's is.
  heading: Text? = none,

  // The name of the last named header of the first column of the innermost cell that it is, or is
  // in. It's cut too.
  column: Text? = none,
}

// A name of over 60 characters is cut to those and "…", since each element has its own copy.
pub data Container { role: Role, name: Text }

// Prints as, for example, `cell "Ann" in row "Report Ann" in column "Owner" under "Files"`.
pub Element is Shown {
  fn text(self) -> Text {
    var line = @summary()
    if @container is some(container) {
      line.add(" in {container.role.name} {quote_start(container.name)}")
    }

    if @column is some(column) { line.add(" in column {quote_start(column)}") }

    // A dialog or a region is often named by its heading.
    if @heading is some(heading) and @container?.name != heading {
      line.add(" under {quote_start(heading)}")
    }

    line
  }
}

fn Element.summary(self) -> Text {
  var line = copy @role.name
  if not @name.is_empty() {
    line.add(" {quote(@name)}")
  } else if not @text.is_empty() {
    line.add(" showing {quote_start(@text)}")
  }

  if @id is some(id) { line.add(" #{id}") }
  line
}

// A container's name or text may be a whole page, and the start is enough to recognize it.
internal fn shorten(text: Str) -> Text {
  start = unicode.first_graphemes(text, 60)
  if start.size < text.size { "{start}…" } else { start }
}

fn quote_start(text: Str) -> Text { quote(shorten(text)) }

// A query for one node found none.
pub data NotFound {
  query: Query,
  near_misses: List<NearMiss>,  // The nearest comes first.
  unlisted_count: Size,         // How many more there were than `find` was asked to list.
}

pub NotFound is Shown {
  fn text(self) -> Text {
    var message = "nothing matches: {@query}"
    for miss in @near_misses { message.add("\n  {miss}") }
    if @unlisted_count > 0 { message.add("\n  and {@unlisted_count} more") }
    message
  }
}

// A node that nearly fits a query, with every reason why it doesn't.
pub data NearMiss { element: Element, reasons: List<Reason> }

pub NearMiss is Shown {
  fn text(self) -> Text {
    "{@element}: {@reasons.map(reason => "{reason}").join("; ")}"
  }
}

// Something that's true of a node, and keeps it from fitting a query.
pub type Reason =
  | has_role(Role)
  | has_id(Text?)
  | has_name(Text)
  | has_no_label  // Its name is right, but it's a heading or a cell that's named by its contents.
  | part_of(Element)  // Its name is right, but so is that of this control, which it's in.
  | has_text(Text)
  | not_showing(Text)
  | in_state(State)
  | inherits_state(State, Element)  // It's hidden or disabled because this node around it is.
  | not_in_state(State)
  | not_inside(Query)
  | not_under(Text)  // This and the next two hold their condition, as the query prints it.
  | not_in_column(Text)
  | not_in_row_with(Text)
  | behind_modal(Element)

pub Reason is Shown {
  fn text(self) -> Text {
    match self {
      :has_role(role) => "its role is {role.name}"
      :has_id(some(id)) => "its id is \"{id}\""
      :has_id(none) => "it has no id"
      :has_name("") => "it has no name"
      :has_name(name) => "its name is {quote(name)}"
      :has_no_label => "it has no label, and is named by its contents"
      :part_of(control) => "it's part of the {control.summary()}"
      :has_text("") => "it shows no text"
      :has_text(text) => "its text is {quote(text)}"
      :not_showing(text) => "it doesn't show {text}"
      :in_state(state) => "it's {state.name}"
      :inherits_state(state, source) => "it's inside a {state.name} {source.summary()}"
      :not_in_state(state) => "it isn't {state.name}"
      :not_inside(container) => "it isn't inside ({describe_all(container.conditions)})"
      :not_under(place) | :not_in_column(place) | :not_in_row_with(place) => "it isn't {place}"
      :behind_modal(modal) => "it's behind the modal {modal.summary()}"
    }
  }
}

// A query for one node found several.
pub data Ambiguous { query: Query, matches: List<Element> }

// A message lists this many matches, and counts the rest.
const listed_matches = 10

pub Ambiguous is Shown {
  fn text(self) -> Text {
    var message = "{@matches.size} nodes match: {@query}"
    for element in @matches.first_items(listed_matches) { message.add("\n  {element}") }
    if @matches.size > listed_matches {
      message.add("\n  and {@matches.size - listed_matches} more")
    }

    message
  }
}
