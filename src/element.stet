// What queries return, and how they fail.

import ./node { Role, State }
import ./query { Query }
import ./words { quote }

// A node that was found.
pub data Element {
  position: Size,  // How many nodes come before it in reading order, counting hidden ones.
  id: Text?,
  role: Role,
  name: Text,  // What a screen reader calls it, which is empty if it has no name.
  text: Text,  // All that it and its descendants show.
  value: Text,
  states: List<State>,  // These include `hidden` and `disabled` from the nodes that it's inside.
}

// Prints as, for example, `button "Save" #save`.
pub Element is Shown {
  fn text(self) -> Text {
    var line = copy @role.name
    if not @name.is_empty() {
      line.add(" {quote(@name)}")
    } else if not @text.is_empty() {
      line.add(" showing {quote(@text)}")
    }

    if @id is some(id) { line.add(" #{id}") }
    line
  }
}

// A query for one node found none.
pub data NotFound { query: Query }

pub NotFound is Shown {
  fn text(self) -> Text { "nothing matches: {@query}" }
}

// A query for one node found several.
pub data Ambiguous { query: Query, matches: List<Element> }

// A message lists this many matches, and counts the rest.
const listed_matches = 10

pub Ambiguous is Shown {
  fn text(self) -> Text {
    var message = "{@matches.size} nodes match: {@query}"
    for element in @matches.first_items(listed_matches) { message.add("\n  {element}") }
    if @matches.size > listed_matches {
      message.add("\n  and {@matches.size - listed_matches} more")
    }

    message
  }
}
