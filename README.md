# controls

Finds the controls in any interface tree the way a screen reader user would: by role, label and visible text. A test that asks for "the enabled Save button in the Settings dialog" keeps passing when the widgets around that button change.

Add it to a Stet project with `stet add PATH_TO_THIS_FOLDER ui/controls`. It uses no ports. Convert a screen into `Node`s, and ask:

```stet
import ui/controls { Element, Node, Query, Screen, by_label, by_role }

// The test runner prints a failure as raw data, so this prints its message instead.
fn find(screen: Screen, query: Query) -> Element {
  screen.find(query) catch failure { panic("{failure}") }
}

test "the settings can be saved" {
  screen = Screen(Node {
    children: [
      Node { role: :button, id: "save_file", text: "Save" },
      Node {
        role: :dialog,
        label: "Settings",
        states: [:modal],
        children: [
          Node { role: :label, text: "Email", label_for: "email" },
          Node { role: :text_box, id: "email", value: "ann@example.com" },
          Node { role: :button, id: "save_settings", text: "Save" },
        ],
      },
    ],
  })

  settings = by_role(:dialog).named("Settings")
  expect find(screen, by_role(:button).named("Save").enabled().inside(settings)).id == "save_settings"
  expect find(screen, by_label("Email")).value == "ann@example.com"
  expect screen.audit().map(problem => "{problem}") == []
}
```

On that screen, `by_role(:button).named("Save").that_is(:pressed)` fails with:

```
nothing matches: role button, name "Save", pressed
  button "Save" #save_settings in dialog "Settings": it isn't pressed
  button "Save" #save_file: it isn't pressed; it's behind the modal dialog "Settings"
```

[demo/main.stet](demo/main.stet) converts a small toolkit's widgets, and is a good file to start from. [src/node.stet](src/node.stet) lists a node's fields, and the roles and states. Give a node its widget's key as its `id`, so that your test can act on what it finds. If a widget has no key, or a label has no target, leave the field as `none`, since `""` is an id like any other.

## Queries

| Start with | It looks for |
|-|-|
| `by_role(:button)` | Nodes with that role |
| `by_label("Email")` | Controls with that spoken name, and other nodes that were given it as a label. A picture or a plain node is left out if the words also fit the control or field that it's in |
| `by_text("Saved")` | The innermost nodes that show that text. Text inside a control, a heading or a cell finds that, if only plain nodes, groups and paragraphs are in between, and none is modal or a popup |
| `by_id("save")` | Nodes with that id, for what nothing else can find |

| Then add | To |
|-|-|
| `.named("Save")` | Keep those with that spoken name |
| `.showing("Ann")` | Keep those that show that text anywhere inside them, as a table's row does |
| `.enabled()`, `.that_is(:checked)`, `.that_is_not(:expanded)` | Keep those that are in a state, or aren't. `hidden` and `disabled` cover all that's inside a node |
| `.inside(query)` | Keep those inside a node that the other query describes, at any depth, or in a popup that it opened. If that query asks for `that_is(:hidden)`, or its own container does, hidden nodes are included |
| `.under("Pro")` | Keep those in the section of any heading with that name |
| `.in_column("Owner")` | Keep the cells in any column that has a header with that name, and all that's inside them |
| `.in_row_with("Owner", "Ann")` | Keep the rows where such a cell of their own shows that text, as `showing` means it, and all that's inside them. `:part` applies only to the text |
| `.including(:hidden)`, `.including(:behind_modal)` | Also look at what's hidden, or behind an open modal dialog. Both are left out otherwise |

Words have to be the whole name or text, unless you add `:part`, as in `by_text("saved", :part)`. For `showing`, that's the whole text of the node or of one inside it. Case, extra spaces, invisible characters and the encoding of accents make no difference, except that Turkish ı and İ don't match I and i.

| Ask | It returns |
|-|-|
| `screen.find(query)` | The only `Element` that fits. It fails with `NotFound`, which has the five nearest misses and their reasons (pass `max_near_misses` for more), or with `Ambiguous`, which has every match |
| `screen.find_all(query)` | All that fit, in reading order. Use it to check that something is absent |
| `screen.audit()` | A list of `Problem`s. Pass `[:hidden]`, `[:behind_modal]` or both to audit those parts too |

Near misses that fail only by their state, or by being hidden or behind a dialog, come first. Next come those that also, or only, fail `inside`, `under`, `in_column` or `in_row_with`, and then the rest.

## Dropdowns and menus

Many toolkits mount a popup at the root, apart from the control that opened it. Put that control's id in the popup's `opened_by`. To find an option in a dialog's dropdown, with `find` as above:

```stet
test "a country can be picked" {
  screen = Screen(Node {
    children: [
      Node {
        role: :dialog,
        label: "Address",
        states: [:modal],
        children: [Node { role: :combo_box, id: "country", label: "Country" }],
      },
      Node {
        role: :list_box,
        label: "Countries",
        opened_by: "country",
        children: [Node { role: :option, id: "fr", text: "France" }],
      },
    ],
  })

  expect find(screen, by_role(:option).named("France").inside(by_label("Country"))).id == "fr"
}
```

A popup and its contents count as inside the opener, and inside all that the opener is inside, as well as where they're mounted. So `inside` finds them, and queries and audits reach them if they were opened from the front modal dialog. A popup may have any role, come before or after its opener, and open another, to any depth. If nodes share the id, the opener is the first, and if none has it, `opened_by` has no effect. An audit reports neither. On a node that the front modal dialog is mounted in, `opened_by` counts for `inside`, but brings nothing out from behind that dialog.

**A converter must mark a closed popup as hidden.** The tree can't tell a popup that's left over from one that's still on screen, such as a panel that a closed menu opened. So a node is hidden only if it's marked so, or is mounted in one that is. If an opener is hidden and its popup isn't, `opened_by` has no effect.

Names, visible text, reading order, `hidden`, `disabled`, sections, columns, rows, an audit's siblings, an element's container and which modal dialog is in front all go by where a popup is mounted.

A popup keeps its text and its contents' text, as a modal node does: `by_text` doesn't credit it to a cell, a heading or a control that the popup is mounted in, though `showing` and an element's text still have it. A node whose `opened_by` has no effect is no popup.

## Headings and tables

A heading's section starts after its contents, and runs in reading order until a heading with the same or a smaller `level`, which is 2 unless you give it. A heading starts and ends sections only within the nearest node around it, such as a list item or a sidebar, and after that node the earlier sections go on. Links, buttons, and unnamed plain nodes and groups don't count as that node. A dialog, an alert dialog or a node that's marked modal is under no heading outside it, and nor are its contents.

Cells, which include row headers and column headers, fill the columns of a table or a grid in order. Give a cell a `column_span` if it covers several. It's then in all of them, and a column header names every column that it covers, whichever row it's in.

An `Element`'s `heading` is the name of the last named heading that it's under. Its `column` is that of the last named header of the first column of the innermost cell that it is, or is in. It prints them after its container, as in `cell "Ann" in row "Report Ann" in column "Owner" under "Files"`.

There are two limits:

- **There are no row spans.** If a cell covers several rows, put a cell in its place in each of the later ones, or the cells after it will be in the wrong columns.
- **What precedes a heading in a plain card belongs to the section before.** So a badge above a card's title is under the title of the card before. Convert each card to a list item or an article, or name it, to keep its section inside it.

## Names

A node's name comes from the first of these that says anything, much as in a browser:

1. The nodes that its `labelled_by` lists. A field says its value, and any other node its label or else its contents. Their own `labelled_by` isn't followed.
2. Its `label`.
3. The nodes whose `label_for` is its id, and a `:label` node that's around it.
4. Its contents, if it's a button, a link, a heading, a cell or the like, and not a field or a container.
5. Its `hint`.

Every `labelled_by` in a node's contents and label nodes is followed too. Whatever the source, each node's words are then kept only where they first come. So a row whose checkbox is labelled by its last cell begins with that cell's words, and doesn't end with them. Two nodes with the same words are both said.

Names are worked out as if Unicode's private-use characters weren't there, since a screen reader can't say an icon font's glyphs. So a source that has nothing else says nothing, and a link to it is blank. Visible text and values keep them, so `by_text` tells icons apart. A query's words keep them too, and then fit no name.

## Audits

- **Unnamed controls:** anything that a person operates, apart from a scroll bar, and that has no name.
- **Broken label links:** no node has the id, several do, the labels go round in a circle, or the label says nothing.
- **Siblings that sound identical:** they have the same role, and the same name apart from closing punctuation in any script, as "Save" and "Save…" do. Unnamed wrappers don't keep them apart, but a row or a list item does.

## What's proved, and what's only tested

Proved, for every screen and query:

- Making a `Screen`, which works out every name, comes to an end, whatever the labels and `opened_by` refer to.
- A `Screen` has just the nodes that you gave it, in reading order, each inside the nodes that you put it in.
- Each call that builds a query adds the one condition that it's named for, and keeps the others. `including` adds none.
- A query reaches behind a modal dialog only with `including(:behind_modal)`. It reaches hidden nodes only with `including(:hidden)`, or with a condition that only hidden nodes can meet, such as `that_is(:hidden)`.
- `find` returns a node only if it's the only one that fits. It reports `NotFound` only if none fits, and `Ambiguous` only if at least two do.
- `find_all` returns exactly the nodes that are within reach and meet every condition, once each and in order. `Ambiguous` has that same list.
- Nothing hidden or inside a hidden node is a match, and while a modal dialog is open nothing outside the front one is, unless the query includes it. A near miss may be such a node, and then says so.
- For that rule and for `inside`, a node is inside its parent, its opener and all that they're inside, and nothing else. The opener is the first node with the id. It doesn't count if it's hidden and the popup isn't.
- `opened_by` on a node that the front modal dialog is mounted in brings nothing out from behind that dialog.
- A node is hidden just if it's marked so, or is mounted in one that is. So no opener changes what's hidden or which modal dialog is in front, and none puts that dialog out of reach. With no `opened_by`, what's inside a node or behind a dialog goes by mounting alone too.
- `by_text` and `showing` find the nodes that the tables above describe. A node that's on screen is never found by text that's hidden inside it, and text is never credited to a node on the other side of a modal dialog.
- `by_label` leaves out a picture or a plain node just when the words also fit the name of the control that it's in.
- `under` keeps just the nodes in the sections of the headings with that name, and `in_column` and `in_row_with` just those in the columns and rows that are described above, whatever the levels and spans.
- Nothing on screen is under a hidden heading, has a section ended by one, or is a cell in a hidden header's column. A hidden cell or header takes no place in a row that's on screen, so the next one gets its column.
- An `Element` has its node's id, role, value, name, text and states.
- A near miss has a reason for each condition that it fails and each barrier that keeps it out of reach, and no other reasons. The role, id, name, text, state or other node that a reason gives is the true one.
- The near misses that are listed come in the three groups above. A node that fails only by its state or reach is never left out for one that fails in another way.
- An audit reports as unnamed exactly the controls within its reach that have no name.

The proofs are about calls that return. They assume that three things are right: each node's name, what each role means, and how text is tidied before it's compared. Those and the rest of this list are only tested, by examples and by comparing random screens with a slow, plain model:

- What each name is, that it has no node's words twice, and whether it counts as a label.
- That private-use characters change no name and no audit, wherever they're put.
- That `opened_by` changes no name, container, heading, column, broken link or set of siblings.
- What each role means. Every role is tried against lists that are written out in [tests/roles.tests](tests/roles.tests).
- That `that_is(:hidden)` on a container in `inside` includes hidden nodes.
- That case, spacing and the like make no difference. Text beyond ASCII has examples only.
- An `Element`'s container, heading and column, and how their names are shortened.
- That adding hidden headings, headers and cells changes no answer about what's on screen.
- Which other nodes are near misses, which of those are left out of a long list, the order within each group, which of several hidden nodes a reason blames, and the words that a reason quotes from `showing`, `under`, `in_column` or `in_row_with`.
- An audit's broken links, and its siblings that sound identical.
- That wrapping a widget in a plain container or an unnamed group changes no answer, message or audit, except in positions, and for a query that asks for the wrapper's role.
- The wording of messages, which has examples only.
- That nothing panics. Indexes are checked at run time.

Nothing has been compared with a real browser or screen reader.

## Cost

There's no limit on a screen's size or depth. A table of 100,000 nodes is named, queried and audited in about 0.2 s, and so are 100,000 levels of plain containers. A cell's span costs nothing, however large. A chain of 20,000 submenus is made and queried in about 0.05 s. An `Element` has only the first 60 characters of its container's, heading's and column's names, so a page that's laid out in one table cell costs no more than any other.

Each name and each `Element` is worked out in full, so the cost grows with the square of the size where thousands of them cover the same thousands of nodes or words:

- Making a screen, if thousands of labels, or of nodes that are named by their contents, are nested in each other, or if thousands of links lead to one huge or very deep label. Each cell, row or control around those links follows them again. 5,000 nested buttons take about 2 s.
- A query or an audit that returns thousands of elements, if each is thousands of levels deep, or has a huge text or name of its own. A near miss's reasons hold elements too, such as the modal dialog that it's behind, which matters if you ask for thousands of near misses. 20,000 buttons, each a level deeper than the last, take about 4 s.

Making a screen also slows down if sections are nested thousands of levels deep, and thousands of list items or the like within them each have a heading that ends them all. 20,000 of each take about 1 s.
