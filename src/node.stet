// The tree that a user converts a screen into.

// One widget, or one run of text. Every field has a default, so give only those that apply.
pub data Node {
  role: Role = :generic,

  // What label links and `opened_by` refer to, and how to tell which widget a query found.
  id: Text? = none,

  // The text that the node itself shows. It's read before the children.
  text: Text = "",

  // A name that's spoken and not shown, such as aria-label or a picture's alt text.
  label: Text = "",

  // The ids of the nodes whose text names this one, in the order that they're read.
  labelled_by: List<Text> = [],

  // The id of the node that this one is a label for.
  label_for: Text? = none,

  // The id of the node that opened this one, such as a dropdown's combo box. This node then counts
  // as inside that one, as well as where it's mounted, unless that one is hidden and this one
  // isn't.
  opened_by: Text? = none,

  // A tooltip or a placeholder. It's the name only if nothing else gives one.
  hint: Text = "",

  // What a field holds, such as the text in a text box or a combo box's choice.
  value: Text = "",

  // A heading's section runs until a heading with the same level or a smaller one.
  level: Int = 2,

  // How many columns a cell covers. Anything less than 1 counts as 1.
  column_span: Int = 1,

  states: List<State> = [],
  children: List<Node> = [],
}

// `hidden` and `disabled` cover everything that's mounted in the node too, but not the popups that
// it opened. A node that's `modal` and isn't hidden is an open modal dialog.
pub type State =
  | hidden
  | modal
  | disabled
  | checked
  | mixed
  | selected
  | expanded
  | pressed
  | focused
  | required
  | invalid
  | read_only
  | busy

// What the rules need to know about a role.
pub type Kind =
  | plain      // It means nothing by itself, and only holds text or other nodes.
  | control    // It's operated, and its contents can name it.
  | field      // It's operated, and holds a value, so it needs a label.
  | content    // It's read, and its contents can name it.
  | structure  // Only a label names it.

// The roles follow WAI-ARIA's. Convert a widget that has no role here to the closest one.
pub table Role       | kind: Kind {
  generic            | :plain
  text               | :plain
  label              | :plain

  button             | :control
  checkbox           | :control
  link               | :control
  menu_item          | :control
  menu_item_checkbox | :control
  menu_item_radio    | :control
  option             | :control
  radio              | :control
  switch             | :control
  tab                | :control
  tree_item          | :control

  combo_box          | :field
  list_box           | :field
  search_box         | :field
  slider             | :field
  spin_button        | :field
  text_box           | :field

  cell               | :content
  column_header      | :content
  heading            | :content
  row                | :content
  row_header         | :content
  tooltip            | :content

  alert              | :structure
  alert_dialog       | :structure
  article            | :structure
  banner             | :structure
  complementary      | :structure
  content_info       | :structure
  dialog             | :structure
  figure             | :structure
  form               | :structure
  grid               | :structure
  group              | :structure
  image              | :structure
  list               | :structure
  list_item          | :structure
  log                | :structure
  main               | :structure
  menu               | :structure
  menu_bar           | :structure
  meter              | :structure
  navigation         | :structure
  paragraph          | :structure
  progress_bar       | :structure
  radio_group        | :structure
  region             | :structure
  scroll_bar         | :structure
  search             | :structure
  separator          | :structure
  status             | :structure
  tab_list           | :structure
  tab_panel          | :structure
  table              | :structure
  toolbar            | :structure
  tree               | :structure
  window             | :structure
}

// Whether a person operates nodes of this role, and so needs each to have a name.
pub fn Role.is_control(self) -> Bool { @kind is :control | :field }

pub fn Role.is_named_by_contents(self) -> Bool { @kind is :control | :content }

// Whether `by_text` finds a node of this role by the text that's laid out inside it.
internal fn Role.owns_text(self) -> Bool { @kind is :control | :field | :content }

// Whether a node of this role is heard as part of the control that it's in.
internal fn Role.is_part_of_control(self) -> Bool { @kind is :plain or self is :image }

// Whether a node of this role only lays text out, for a node further out to own.
internal fn Role.is_layout(self) -> Bool { @kind is :plain or self is :group | :paragraph }
