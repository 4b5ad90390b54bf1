# Reviews

## 2027-01-07, at 83e9390

I read the code and its claims, and tried the package through a caller. That covered popups with dialogs, hidden openers, shared ids and cells; labels that wrap, repeat or list their own control; hidden headers; and case, accents, emoji and invisible characters in several scripts. I also timed screens of 50,000 rows, columns, menus, links or shared ids, and made one that's a million levels deep. Nothing panicked, and nothing was slow beyond what README.md says.

### Bugs, worst first

**1. `by_text` doesn't reach a dialog's popup if that's mounted in a cell.**
- Input: a table's only cell, #cell, holds an open modal dialog "Edit" with button "Help" #help. After the dialog, the cell holds paragraph #tip, which shows "Use 8 characters" and is opened by #help. Ask for `by_text("Use 8 characters")`.
- Right answer: #tip. The ticket says that queries reach a popup of any role that was opened from the front dialog, and that no near miss says it's behind it. `by_id("tip")` does find it. So does `by_text`, if there's no table or if #tip is mounted in the dialog.
- What it did: `find_all` is empty, so a check that the message is absent passes while it's on screen. `find` fails with the near miss `cell "Use 8 characters" #cell: it's behind the modal dialog "Edit"`.
- With #help and #tip in the cell and no dialog, `by_text("Use 8 characters").inside(by_id("help"))` is empty too, though it finds the paragraph if there's no table.
- The ticket does say that visible text goes by mounting, and README.md that text inside a cell finds the cell. But here the text of a popup that's within reach finds nothing at all.

**2. A name says linked text twice.**
- Input: a row has two cells. The first holds a checkbox that's labelled by "title". The second holds a link that's labelled by "body". The link holds plain node #body, which holds plain node #title with the text "Report". Ask for `by_role(:row).named("Report")`.
- Right answer: the row. NOTES.md says that a `labelled_by` inside a node's contents isn't followed to text that's said elsewhere in those contents. The row is found if the link is labelled by "title".
- What it did: nothing matches, since the row's name is "Report Report".

**3. The flags of England and Scotland count as the same text.**
- Input: button #sco shows Scotland's flag, `"\u{1f3f4}\u{e0067}\u{e0062}\u{e0073}\u{e0063}\u{e0074}\u{e007f}"`. Ask `by_text` for England's, `"\u{1f3f4}\u{e0067}\u{e0062}\u{e0065}\u{e006e}\u{e0067}\u{e007f}"`. Then audit two sibling buttons with one flag each, as in an emoji picker.
- Right answer: nothing matches, and the audit finds nothing. README.md says that invisible characters make no difference, but these are two emoji that look and sound different.
- What it did: `find` returns #sco, and the audit reports that the two sound alike.

### For the owner to decide

Each of these follows README.md or NOTES.md, but could give a test a wrong answer with no warning.

- **Should a dialog vanish when the menu that opened it closes?** This is NOTES.md's open question. Dialog "Edit" is opened by an item of a menu that's now hidden. If it isn't modal, `by_role(:dialog)` is empty and the audit skips its unnamed button. If it's modal, it's found until it opens a modal "Confirm". Then `including(:behind_modal)` misses its buttons, and "Confirm" isn't `inside` the button that opened it.
- **Should a hidden popup's text be found?** A cell holds a hidden button, and a paragraph that the button opened. The paragraph counts as hidden, but `by_text` of its text returns the cell, though the query didn't ask for anything hidden.
- **Should a modal dialog be in front of the one that opened it?** If "Confirm" is mounted before "Edit", and is opened by Edit's Save button, both are within reach. So a test can find Save, which a person can't press.
- **Should a hidden header shift the others?** The headers are a hidden "Pick", "Name" and "Owner", over an empty cell, "Report" and "Ann". `by_role(:cell).in_column("Owner")` returns "Report". A converter would cause this by marking a header as hidden when it's only out of sight.
- **Should `in_row_with` see a field's value?** If the Owner cell holds a combo box with the value "Ann", `in_row_with("Owner", "Ann")` is empty, though the row's name has "Ann" in it.
- **Should a control that lists itself and a node around it say its words twice?** Label #l shows "Sort" and holds button #c, which shows "Newest" and is labelled by "l" and "c". Its name is "Sort Newest Newest".
- **Which field does a label name in a closed dialog?** Label "Email" holds a text box that's marked hidden, and then one that isn't. On screen it names the second. In a hidden dialog it names the first, and `audit([:hidden])` reports the second as unnamed.
- **Is it all right that repeated ids can be slow?** Each list item holds label #l for "q", and button #q, which is labelled by "l" and "q". Making the screen takes 8 s for 4,000 items and 38 s for 10,000. An audit is what would report those ids.
