# Notes

## Rules that must always hold
1. When I ask for one control, I get it only if exactly one fits. None is a failure, and so are several.
2. I never get anything that's inside a hidden node, or behind an open modal dialog, unless I asked for it. A popup is inside its opener for this too, but `opened_by` on a node that the front dialog is mounted in brings nothing out from behind that dialog.
3. Everything that I get fits all of my query, and nothing within reach that fits is left out.
4. Making a screen always ends, even when labels refer to each other or popups open each other.
5. Wrapping a widget in a container that means nothing changes no name, no answer and no audit.
6. A failed query tells me what nearly fitted, and each reason that it gives is true.
7. An audit reports every unnamed control, broken label link and set of siblings that sound the same, and nothing else.
8. A hidden heading, header or cell never changes the section or the column of anything on screen, except by being a label.
9. Saying who opened a popup never changes what's hidden, any name, or which modal dialog is in front.
10. A node that fails my query only by its state or reach comes before every near miss that fails in another way.
11. No name says one node's words twice.

## Other rules that a user would notice
These are the ones that neither SPEC.md nor README.md gives.

### Reach and popups
- A node of any role can be modal. Of several open ones, the last in reading order is in front, so a toolkit that stacks them in another order has to mark only its front one. The nodes around it are behind it, but can still be the container in `inside`.
- A node that's both hidden and behind a modal dialog is found only by including both. `that_is(:hidden)` includes only the first, and the query then prints with "including hidden".
- A container in `inside` needn't be unique, and `including` on its query has no effect.
- A popup is in front if it's mounted in the front dialog or in one of its popups, or was opened by any of those or by a node in them. That goes for an earlier modal dialog too. A hidden opener brings no popup that's on screen to the front, and the opener of a dialog isn't in that dialog.
- A popup may have any role, come before or after its opener, and open another, to any depth. If nodes share the id, the opener is the first. A node is no popup if none has the id, or if its opener is hidden and it isn't. An audit reports none of these.
- Names, visible text, reading order, `hidden`, `disabled`, sections, columns, rows, an audit's siblings and an element's container all go by where a popup is mounted. `opened_by` on a node around the front dialog counts for `inside` like any other.
- Popups may open each other in a circle, or open themselves. Each is then inside itself, and the circle alone brings none out from behind a modal dialog.

### Text
- Each node's text is read as words of its own, so "Hello", "Ann" and "!" read as "Hello Ann !". A converter has to join a word that's split over several nodes.
- Labels, hints and values aren't visible text, and a node that shows nothing is never found by text. Punctuation counts in a query.
- Hidden contents are no part of a name or a text, unless the node that's being read is hidden too. So in a closed dialog, a Save button that has a hidden spinner of its own is "Save Loading".
- The node that a popup or a modal node is mounted in has its words too, for `showing` and in its element's text. Words that run across the edge belong to neither side, so `by_text` finds the innermost node that shows them all, which may be the cell that it's mounted in.
- For `by_label`, a picture or a plain node is in a control just where `by_text` would credit a plain node's text to that control. As a near miss, it says which control it's part of.

### Names
- A hidden node can be a label. If nodes share an id, even an empty one, a link leads to the first.
- A `:label` with no `label_for` names the first field, button, checkbox, radio or switch inside it that it doesn't hide. If the label is hidden itself, it names the first of them all.
- Two nodes with the same words are both said.
- A source that has only private-use characters says nothing, and a link to it is blank. Values and a query's words keep those characters, and such words fit no name.
- A field inside a name or a label says its value, but a field's value is never part of its own name.
- A menu, a dialog or a tree item that's nested in a node isn't part of that node's name.
- A descendant's hint is part of a name only if that descendant says nothing else.
- A node that a `labelled_by` lists says its label nodes, apart from what the same list has too. A node that's only among another's contents doesn't say its label nodes.
- A node may list itself in `labelled_by`, and then says its label or its contents, but not its hint.
- Repeats are dropped from a name last. So a node whose `labelled_by` leads only to words that came earlier adds nothing, and doesn't fall back on its label, contents or hint.

### Headings and tables
- A heading isn't in its own section, or in one that it ends, and nor are its contents. A link or a button around a heading comes before it, so it's in the section before.
- A heading that's itself marked hidden starts and ends nothing. A node of any role that's marked hidden or modal keeps the sections of its headings inside it.
- A heading with no name starts and ends sections like any other, and `under("")` finds its section.
- Any number can be a `level` or a `column_span`. A span of less than 1 counts as 1.
- A row's cells are those inside it with no cell, row, table or grid in between, and a table's or a grid's rows are found the same way. A cell with no row, or whose row has no table, is in no column.
- A cell that's marked hidden, or is in a node so marked within its row, takes no place and is in none of that table's columns. The headers of a row that's hidden within its table name nothing, but its cells keep their places.
- A table inside a cell is in that cell's columns too, but `in_row_with` goes by the headers of the row's own table.
- An element's `heading` is the last named heading that it's under. Its `column` is the last named header of the first column of the innermost cell that it is, or is in, so a header's may be one below it.

### Near misses and messages
- A near miss has the role, id, name or text that was asked for, or words like them. A container, a heading or a header with a similar name brings a node no nearer, and having no name doesn't make a wrapper a near miss of `named("")`.
- Words are like those that were asked for if they contain them, are a third or more of them, or differ by one typo in three characters, up to three typos. Text that's split over several nodes is compared as a whole too, and the smallest node that has it is the near miss.
- A near miss is in the wrong place if it fails `inside`, `under`, `in_column` or `in_row_with`, and otherwise only its state or reach. Within each of README.md's three groups, those that are wrong in role, id, name or text come after the others, and those with quite different words come last. Fewer faults break a tie, and then reading order.
- A near miss that's hidden blames the nearest hidden node that it's mounted in.
- The names in an element's `container`, `heading` and `column`, and an unnamed node's text in a message, are whole up to 60 characters, and else are the first 60 and "…". A letter with its accents, or an emoji, is one character.
- A message lists ten of an ambiguous query's matches. An element prints its container, its column and then its heading. It leaves the heading out only if that would print exactly as the container's name does, so a difference of case keeps it in.

### Audits
- Cells, rows, headers, headings and tooltips that are named by their contents may sound the same. Any other named siblings, such as two dialogs, may not.
- A link to an empty field isn't broken, and a shared id that nothing links to isn't reported.
