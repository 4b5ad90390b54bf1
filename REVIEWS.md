# Reviews

Each review describes the commit that it names. Of their bugs, only the flags of England and Scotland and the Greek semicolon are still there. README.md now answers the questions on a dialog whose menu has closed, a hidden popup's text, a control that lists itself and a node around it, and the button in the right row.

## 2027-01-07, at 83e9390

I read the code and its claims, and tried the package through a caller. That covered popups with dialogs, hidden openers, shared ids and cells; labels that wrap, repeat or list their own control; hidden headers; and case, accents, emoji and invisible characters in several scripts. I also timed screens of 50,000 rows, columns, menus, links or shared ids, and made one that's a million levels deep. Nothing panicked, and nothing was slow beyond what README.md says.

### Bugs, worst first

**1. `by_text` doesn't reach a dialog's popup if that's mounted in a cell.**
- Input: a table's only cell, #cell, holds an open modal dialog "Edit" with button "Help" #help. After the dialog, the cell holds paragraph #tip, which shows "Use 8 characters" and is opened by #help. Ask for `by_text("Use 8 characters")`.
- Right answer: #tip. The ticket says that queries reach a popup of any role that was opened from the front dialog, and that no near miss says it's behind it. `by_id("tip")` does find it. So does `by_text`, if there's no table or if #tip is mounted in the dialog.
- What it did: `find_all` is empty, so a check that the message is absent passes while it's on screen. `find` fails with the near miss `cell "Use 8 characters" #cell: it's behind the modal dialog "Edit"`.
- With #help and #tip in the cell and no dialog, `by_text("Use 8 characters").inside(by_id("help"))` is empty too, though it finds the paragraph if there's no table.
- The ticket does say that visible text goes by mounting, and README.md that text inside a cell finds the cell. But here the text of a popup that's within reach finds nothing at all.

**2. A name says linked text twice.**
- Input: a row has two cells. The first holds a checkbox that's labelled by "title". The second holds a link that's labelled by "body". The link holds plain node #body, which holds plain node #title with the text "Report". Ask for `by_role(:row).named("Report")`.
- Right answer: the row. NOTES.md says that a `labelled_by` inside a node's contents isn't followed to text that's said elsewhere in those contents. The row is found if the link is labelled by "title".
- What it did: nothing matches, since the row's name is "Report Report".

**3. The flags of England and Scotland count as the same text.**
- Input: button #sco shows Scotland's flag, `"\u{1f3f4}\u{e0067}\u{e0062}\u{e0073}\u{e0063}\u{e0074}\u{e007f}"`. Ask `by_text` for England's, `"\u{1f3f4}\u{e0067}\u{e0062}\u{e0065}\u{e006e}\u{e0067}\u{e007f}"`. Then audit two sibling buttons with one flag each, as in an emoji picker.
- Right answer: nothing matches, and the audit finds nothing. README.md says that invisible characters make no difference, but these are two emoji that look and sound different.
- What it did: `find` returns #sco, and the audit reports that the two sound alike.

### For the owner to decide

Each of these follows README.md or NOTES.md, but could give a test a wrong answer with no warning.

- **Should a dialog vanish when the menu that opened it closes?** This is NOTES.md's open question. Dialog "Edit" is opened by an item of a menu that's now hidden. If it isn't modal, `by_role(:dialog)` is empty and the audit skips its unnamed button. If it's modal, it's found until it opens a modal "Confirm". Then `including(:behind_modal)` misses its buttons, and "Confirm" isn't `inside` the button that opened it.
- **Should a hidden popup's text be found?** A cell holds a hidden button, and a paragraph that the button opened. The paragraph counts as hidden, but `by_text` of its text returns the cell, though the query didn't ask for anything hidden.
- **Should a modal dialog be in front of the one that opened it?** If "Confirm" is mounted before "Edit", and is opened by Edit's Save button, both are within reach. So a test can find Save, which a person can't press.
- **Should a hidden header shift the others?** The headers are a hidden "Pick", "Name" and "Owner", over an empty cell, "Report" and "Ann". `by_role(:cell).in_column("Owner")` returns "Report". A converter would cause this by marking a header as hidden when it's only out of sight.
- **Should `in_row_with` see a field's value?** If the Owner cell holds a combo box with the value "Ann", `in_row_with("Owner", "Ann")` is empty, though the row's name has "Ann" in it.
- **Should a control that lists itself and a node around it say its words twice?** Label #l shows "Sort" and holds button #c, which shows "Newest" and is labelled by "l" and "c". Its name is "Sort Newest Newest".
- **Which field does a label name in a closed dialog?** Label "Email" holds a text box that's marked hidden, and then one that isn't. On screen it names the second. In a hidden dialog it names the first, and `audit([:hidden])` reports the second as unnamed.
- **Is it all right that repeated ids can be slow?** Each list item holds label #l for "q", and button #q, which is labelled by "l" and "q". Making the screen takes 8 s for 4,000 items and 38 s for 10,000. An audit is what would report those ids.

## 2027-01-07, second review, at e22d4c1

The code hasn't changed since the review above, so its bugs and questions still stand. I looked where it didn't, from a new project that got the package by `stet add`:
- The order of near misses on long lists, links inside a node's contents, pages that are laid out in a cell, and ids that a closed dialog shares with the page.
- Every code point up to U+32000 in a name and a text, in upper and lower case, and every closing mark that Unicode lists.
- 150,000 random screens with odd text, links and openers, each with and without wrappers. Nothing panicked, and no answer, message or audit differed.
- Sixteen large shapes, such as a ring of 100,000 labels, a text of 5 MB, 50,000 modal dialogs and a query that's 500 containers deep. Each took about half a second or less.

### Bugs, worst first

**1. A name loses linked words that are said nowhere else in it.**
- Input: label "Report" is for checkbox #c, and comes before a row. The row's first cell holds #c. Its second holds button #del, which shows "Delete" and is labelled by "del" and "c". Ask for the row's name.
- Right answer: "Delete Report", which is the button's name. NOTES.md says that a link inside a node's contents is passed over only for text that's said elsewhere in them, and that #c doesn't say its label there.
- What it did: the row's name is "Delete", so `named("Report", :part)` can't find it.
- It can make an audit wrong too. Option #o holds a picture that's labelled by "c", and checkbox #c, whose label "Wi-Fi" is outside the option. The audit reports `no name: option #o`. With #c beside the option, its name is "Wi-Fi".
- The same happens if the target has a `labelled_by` of its own. A row holds a checkbox that's labelled by link #title, which shows "Report" and is labelled by an "Open" outside the row. The checkbox is "Report" and the link is "Open", but the row is just "Open".

**2. With `showing`, a failed query leaves out the node that it was after.**
- Input: a table has 20 rows, each with one cell, from "Customer 1" to "Customer 20". Row 17 is hidden. Ask `find(by_role(:row).showing("Customer 17"))`.
- Right answer: the first near miss is `row "Customer 17" #r17: it's hidden`, as it is with `named`. NOTES.md says that those that are only in the wrong state or place come first.
- What it did: it lists rows 1 to 5, each with `it doesn't show text "Customer 17"`, and then "and 15 more". Row 17 is the seventeenth miss, so the message reads as if there were no such row.
- The same happens if row 17 is disabled and the query has `.enabled()`.

**3. A link that leads out of a node's contents, and back into them, says them twice.** This is like bug 2 above, but the link's target is outside the contents.
- Input: row #row has two cells. The first holds a checkbox that's labelled by "row", and then the text "Report". The second shows "Ann". Ask for the first cell's name.
- Right answer: a name that has "Report" once, by the same rule of NOTES.md.
- What it did: the name is "Report Ann Report".
- It reaches controls too. Label "Sound" is for checkbox #c beside it, and holds button #h, which shows "Help" and is labelled by "h" and "c". The checkbox should be "Sound Help", and is "Sound Help Sound".

**4. An audit doesn't ignore the Greek semicolon.** This one is small.
- Input: audit the sibling buttons `"Αποθήκευση"` and `"Αποθήκευση\u{387}"`.
- Right answer: they sound alike. README.md says that closing punctuation in any script makes no difference, and U+0387 is in Unicode's list of it. Every other mark in that list is ignored.
- What it did: the audit finds nothing.

### For the owner to decide

- **Should `by_text` credit a whole page to the cell that it's laid out in?** A cell holds heading "Billing", a group "Card" with the paragraph "Required", heading "Shipping", another "Required", and a disabled text "Next". `by_text("Required").under("Billing")` and `.inside(by_label("Card"))` are empty, so a check that the error is absent passes. `find(by_text("Required"))` succeeds though there are two, and so does `by_text("Next").enabled()`. Each answer is the other way round with no table. This follows README.md.
- **Should the button in the right row be the nearest miss?** Each of 20 rows has a "Delete", and that of "Customer 17" is disabled. `by_role(:button).named("Delete").enabled().in_row_with("Name", "Customer 17")` lists those of rows 1 to 5, and never says that the one that's meant is disabled. So does `inside`. NOTES.md ranks a wrong state and a wrong place the same.
- **Should a closed dialog's label rename a field on screen, with a clean audit?** Label "Email" holds text box #email. A hidden dialog after it has its own #email, and label "Friend" for "email". The field on screen is "Email Friend", `by_label("Email")` is empty, and `audit()` finds nothing, since the broken link's holder is hidden.
- **Should `by_label` leave out a picture that's a control's label?** A label holds a radio and a picture labelled "Visa". `find(by_label("Visa"))` is ambiguous between the two, as an icon button once was.
- **Is U+FFFC a name?** Some toolkits put it in a text where an icon is. A button that shows only that, or the blank U+2800, passes the audit.
- **May tooltips sound the same?** Two sibling tooltips "Copy" aren't reported, but NOTES.md excuses only cells, rows and headings.
