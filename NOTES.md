# Notes

## Open questions
- **Which of several open modal dialogs is in front?** The spec doesn't say. The last one in reading order is, so one that's nested in another wins. A toolkit that stacks them in another order has to mark only its front one as modal.
- **Must "a given dialog" be unique?** It needn't be. Only the control that's looked for must be, so two dialogs with one name are a problem only if both have such a control.
- **Does an audit cover what's hidden, or behind a modal dialog?** Like a query, it doesn't unless it's asked to.

## Rules that must always hold
1. When I ask for one control, I get it only if exactly one fits. None is a failure, and so are several.
2. I never get anything that's inside a hidden node, or behind an open modal dialog, unless I asked for it.
3. Everything that I get fits all of my query, and nothing within reach that fits is left out.
4. Working out names always ends, even when labels refer to each other.
5. Wrapping widgets in containers that mean nothing changes no name, no answer and no audit.
6. A failed query tells me what nearly fitted, and each reason that it gives is true.
7. An audit reports every unnamed control, broken label link and set of siblings that sound the same, and nothing else.
