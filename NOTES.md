# Notes

## Open questions
None yet.

## Rules that must always hold
1. No line is lost or read twice. Each one belongs to exactly one entry or comes back as unmatched, in order and with its own line number.
2. A line starts a new entry only if all its leading fields parse, and a line whose leading fields parse is never buried in another entry.
3. A line that doesn't begin an entry joins the previous message, if there is one.
4. A layout in which two free-text fields can have nothing between them is refused when it's compiled.
5. What the logger wrote is what is read back, without the padding, wherever the line can be read in only one way.
6. A log gives the same entries however it's cut into chunks.
7. No line of a log can crash the reader or stall it.
