// Converts the widgets of an imaginary toolkit into nodes, and then queries and audits them.

import controls { Node, Query, Screen, State, by_label, by_role }

// Your toolkit will have types of its own.
type Widget =
  | stack(List<Widget>)
  | sheet(Text, List<Widget>)
  | caption(Caption)
  | input(Input)
  | push_button(PushButton)

data Caption { text: Text, buddy: Text }
data Input { key: Text, content: Text = "" }
data PushButton { key: Text, title: Text, is_enabled: Bool = true }

// This is the one function that you write for each toolkit. A widget's key becomes its node's id,
// so that a test can act on the widget that a query found.
fn to_node(widget: Widget) -> Node {
  match widget {
    :stack(children) => Node { children: children.map(to_node) }
    :sheet(title, children) => Node {
      role: :dialog,
      label: title,
      states: [:modal],
      children: children.map(to_node),
    }
    :caption(caption) => Node { role: :label, text: caption.text, label_for: caption.buddy }
    :input(input) => Node { role: :text_box, id: input.key, value: input.content }
    :push_button(button) => {
      states: List<State> = if button.is_enabled { [] } else { [:disabled] }
      Node { role: :button, id: button.key, text: button.title, states }
    }
  }
}

fn editor_with_settings_open() -> Widget {
  :stack([
    :push_button(PushButton { key: "save_file", title: "Save" }),
    :push_button(PushButton { key: "print", title: "Print" }),
    :sheet("Settings", [
      :caption(Caption { text: "Email", buddy: "email" }),
      :input(Input { key: "email", content: "ann@example.com" }),
      :caption(Caption { text: "Phone", buddy: "telephone" }),
      :input(Input { key: "phone" }),
      :stack([
        :push_button(PushButton { key: "save_settings", title: "Save" }),
        :push_button(PushButton { key: "save_copy", title: "Save…", is_enabled: false }),
      ]),
    ]),
  ])
}

fn show(screen: Screen, query: Query) {
  element = screen.find(query) catch failure { return Console.print("{failure}\n") }
  Console.print("found {element}\n")
}

fn main() {
  screen = Screen(to_node(editor_with_settings_open()))
  show(screen, by_role(:button).named("Save").enabled().inside(by_role(:dialog).named("Settings")))
  show(screen, by_label("Email"))
  show(screen, by_label("Print"))
  show(screen, by_role(:button).named("Save").including(:behind_modal))
  for problem in screen.audit() { Console.print("{problem}") }
}
