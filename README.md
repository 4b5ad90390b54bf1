# controls

This Stet package finds the controls in any interface the way a screen reader user would: by role, label and visible text. A test that asks for "the enabled Save button in the Settings dialog" keeps passing when the widgets around that button change. The package can also audit a screen for unnamed controls, broken label links and siblings that sound the same.

## Finding a control

Make a project and add the package to it. It needs no permissions.

```sh
stet new my_app tool empty
cd my_app
stet add PATH_TO_THIS_FOLDER ui/controls
mkdir tests
```

Save this as `tests/settings.tests`, and run it with `stet test`. It describes a screen as a tree of `Node`s, finds two controls in it, and audits it.

```stet
import ui/controls { Element, Node, Query, Screen, by_label, by_role }

// The test runner prints a failure as raw data, so this prints its message instead.
fn find(screen: Screen, query: Query) -> Element {
  screen.find(query) catch failure { panic("{failure}") }
}

test "the settings can be saved" {
  screen = Screen(Node {
    children: [
      Node { role: :button, id: "save_file", text: "Save" },
      Node {
        role: :dialog,
        label: "Settings",
        states: [:modal],
        children: [
          Node { role: :label, text: "Email", label_for: "email" },
          Node { role: :text_box, id: "email", value: "ann@example.com" },
          Node { role: :button, id: "save", text: "Save" },
        ],
      },
    ],
  })

  settings = by_role(:dialog).named("Settings")
  expect find(screen, by_role(:button).named("Save").enabled().inside(settings)).id == "save"
  expect find(screen, by_label("Email")).value == "ann@example.com"
  expect screen.audit().map(problem => "{problem}") == []
}
```

`find` fails unless exactly one node fits. It leaves out whatever is hidden or behind an open modal dialog, unless the query asks for that. When nothing fits, it lists the near misses, so `by_role(:button).named("Save").that_is(:pressed)` fails with this message:

```
nothing matches: role button, name "Save", pressed
  button "Save" #save in dialog "Settings": it isn't pressed
  button "Save" #save_file: it isn't pressed; it's behind the modal dialog "Settings"
```

For a real interface, you write one function that converts your toolkit's widgets into nodes. [demo/main.stet](demo/main.stet) has one to start from, and [src/node.stet](src/node.stet) lists the fields, roles and states. Use each widget's key as its node's `id`, so that your test can act on what it finds. Leave a missing id or link as `none`, since `""` is an id like any other.

## What's proved, and what's only tested

These things are proved for every screen and query:

- Making a screen always ends, even when labels or popups refer to each other. The screen has just the nodes that you gave it, in the same order and nesting.
- `find_all` returns exactly the nodes that are within reach and meet every condition, once each and in order. `find` returns a node only if it's the only one, and otherwise fails for the right reason. An `Element` has its node's id, role, value, name, text and states.
- Each call that builds a query adds the condition that it's named for, which means what [Queries](#queries) says. That covers popups, sections, columns and rows.
- A query never returns what's hidden or behind the front dialog unless it asks. No opener changes what's hidden or which dialog is in front, and the page around that dialog stays behind it.
- A node on screen is never found by text that's hidden inside it, and text is never credited across a modal dialog. Nothing on screen is under a hidden heading, has a section ended by one, or is a cell in a hidden header's column.
- A near miss has a reason for each way that it fails, and no others. The role, id, name, text, state or other node that a reason gives is the true one.
- Near misses come in their three groups, and one that fails only by its state or reach is never left out for a worse one.
- An audit reports as unnamed exactly the controls within its reach that have no name.

The proofs are about calls that return. They take three things as given: each node's name, what each role means, and how text is tidied before it's compared. Those are only tested, by examples and by comparing random screens with a slow, plain model. Text beyond ASCII and the wording of messages have examples alone. These things are only tested too:

- No call panics.
- An audit finds the right broken links, and the right siblings that sound the same.
- `that_is(:hidden)` on a container includes hidden nodes in the query.
- An element has the right container, heading and column.
- The right nodes are near misses, in the right order within each group. A reason blames the nearest hidden node, and quotes the query correctly.
- A wrapper that means nothing changes only positions, unless a query asks for its role. Icon glyphs and openers change no name, and hidden headings and cells change no answer about what's on screen.

Nothing has been compared with a real browser or screen reader. To run the checks, use `stet prove` and `stet test --scripts` in this folder.

## The finer rules

[NOTES.md](NOTES.md) has the corner cases that these sections leave out.

### Queries

| Start with | It looks for |
|-|-|
| `by_role(:button)` | Nodes with that role |
| `by_label("Email")` | Controls with that spoken name, and other nodes that were given it as a label. A picture or a plain node is left out if the words also fit the control that it's in |
| `by_text("Saved")` | The innermost nodes that show that text. Text inside a control, a heading or a cell finds that, if only plain nodes, groups and paragraphs are in between, and none is modal or a popup |
| `by_id("save")` | Nodes with that id, for what nothing else can find |

| Then add | To keep the nodes that |
|-|-|
| `.named("Save")` | Have that spoken name |
| `.showing("Ann")` | Show that text, themselves or in any node inside them |
| `.enabled()`, `.that_is(:checked)`, `.that_is_not(:expanded)` | Are in a state, or aren't. `hidden` and `disabled` cover all that's mounted in a node |
| `.inside(query)` | Are inside a node that the other query describes, at any depth, or in a popup that it opened |
| `.under("Pro")` | Are in the section of any heading with that name |
| `.in_column("Owner")` | Are cells in a column with that header, or are inside them |
| `.in_row_with("Owner", "Ann")` | Are rows whose own cell in that column shows that text, or are inside them |

Add `.including(:hidden)` or `.including(:behind_modal)` to look at those nodes too. Asking for `that_is(:hidden)`, in the query or in a container at any depth, also includes hidden nodes.

Words have to be the whole name or text, unless you add `:part`, as in `by_text("saved", :part)`. In `in_row_with`, that applies only to the text. Case, extra spaces, invisible characters and the encoding of accents make no difference.

`screen.find(query)` fails with `Ambiguous`, which has every match, or with `NotFound`, which has five near misses unless you pass `max_near_misses`. Those that fail only by their state or reach come first, then those that are in the wrong place, and then the rest. `screen.find_all(query)` returns every match in reading order, so use it to check that something is absent.

### Names

A node's name comes from the first of these that says anything, much as in a browser:

1. The nodes that its `labelled_by` lists. A field says its value, and any other node its label or else its contents. Their own `labelled_by` isn't followed.
2. Its `label`.
3. The nodes whose `label_for` is its id, and a `:label` node that's around it.
4. Its contents, if it's a button, a link, a heading, a cell or the like.
5. Its `hint`.

Links inside a node's contents and label nodes are followed too, and each node's words are kept only where they first come. An icon font's private-use characters are left out of names, but `by_text` can still find them.

### Dropdowns and menus

Many toolkits mount a popup at the root, apart from the control that opened it. Put that control's id in the popup's `opened_by`, as in `Node { role: :list_box, opened_by: "country" }`. The popup then counts as inside its opener, and all that the opener is inside, as well as where it's mounted. So `by_role(:option).inside(by_label("Country"))` finds its options, even while the opener is in a modal dialog.

Your converter must mark a closed popup as hidden, because a popup isn't hidden with its opener. A panel may well outlive the menu that opened it.

### Headings and tables

A heading's section starts after its contents, and runs until a heading with the same or a smaller `level`, which is 2 unless you give it. A heading has effect only within the nearest node around it, such as a list item or a sidebar, and after that node the earlier sections go on. Links, buttons, and unnamed plain nodes and groups don't count as that node. A dialog or a modal node, with its contents, is under no heading outside it.

Cells, including headers, fill the columns of a table or a grid in order. A cell with a `column_span` is in every column that it covers, and a column header names every one that it covers, whichever row it's in.

### Audits

`screen.audit()` returns a list of `Problem`s. Pass `[:hidden]`, `[:behind_modal]` or both to audit those parts too.

- A control is unnamed if a person operates it and it has no name. A scroll bar doesn't count.
- A label link is broken if no node has its id, several do, the labels go round in a circle, or the label says nothing.
- Siblings sound the same if they have the same role and name, apart from closing punctuation in any script, as "Save" and "Save…" do. Unnamed wrappers don't keep them apart, but a row or a list item does.

## Limits

- The flags of England and Scotland count as the same text, and an audit doesn't ignore a closing U+0387, the Greek semicolon.
- Case is ignored by Unicode's default pairs, so the Turkish "ÇIKIŞ" doesn't match "çıkış".
- U+FFFC and U+2800 count as a name, so a button that shows only one of them passes an audit.
- A page that's laid out in a cell has its plain text credited to that cell, so `by_text` with `under` or `inside` can be empty.
- A hidden header takes no place, so its cells must be marked hidden too. There are no row spans, so put a cell in each row that a tall one covers. Otherwise the later cells are in the wrong columns.
- Whatever precedes the heading in a plain card belongs to the section before. Name each card, or make it a list item or an article, to keep its section inside it.
- A hidden label can name a field on screen that shares its target's id, with a clean audit. Thousands of repeated ids with links are slow.
- A picture in a control's label makes `by_label` ambiguous. Use `by_role` with `named` there.

There's no limit on a screen's size or depth, and a table of 100,000 nodes is named, queried and audited in about 0.2 s. But each name and each `Element` is worked out in full, so the cost grows with the square of the size in a few odd shapes:

- Making a screen is slow if thousands of labels or nodes that are named by their contents are nested, or if thousands of links lead to one huge label. Each cell, row or control around those links follows them again. 5,000 nested buttons take about 2 s.
- It's also slow if sections are nested thousands of levels deep, and thousands of list items in them each have a heading that ends them all. 20,000 of each take about 1 s.
- Returning thousands of elements or near misses is slow if each is thousands of levels deep, or holds a huge name or text. 20,000 buttons, each a level deeper than the last, take about 4 s.
