# Notes

## Open questions
None.

## Rules that must always hold
1. No line is lost or read twice. Each one belongs to exactly one entry or comes back as unmatched, in order and with its own line number.
2. A line starts a new entry only if all its leading fields parse, and a line whose leading fields parse is never buried in another entry.
3. A line that doesn't begin an entry joins the previous message, if there is one.
4. A layout in which two free-text fields can have nothing between them is refused when it's compiled. That includes `%t%X{n}%m`, unless the key has a default or padding.
5. What the logger wrote is what is read back, without the padding, wherever the line can be read in only one way. Numbers that touch are an exception.
6. A log gives the same entries whether it's read whole or a line at a time.
7. No line of a log can crash the reader or stall it, whatever color codes it has, whole or broken, except in the caller's own `:custom` function.
8. No field or pair comes from a stack trace, unless the entry otherwise lacks fields that its layout requires.
9. Under a layout with a color group, a colored log gives the same entries as the same lines without their codes, apart from the lines as written and README.md's limits on color.
10. A time keeps its own date and padding wherever the line can be read that way.
11. No entry is buried because one of its keys was unset, except where that leaves numbers touching, which aren't split.
12. A key's type never changes what `%n`, `%m`, a standard name or a color means.

## Other rules
These are the ones that neither SPEC.md nor README.md gives.

### Lines and entries
- Byte order marks at the start of a log's first line are dropped by `read`, `push` and `parse_line` alike, and on a later line they're text. If ignored color codes come before them, they stay in the line as written, but aren't read. A log that's nothing but one mark has no lines.
- Color codes are found once, in the line as written, so what comes together when one is left out is text.
- A field's name or a pair's key may appear twice. Both are listed, and a lookup finds the first.

### Refused layouts
- A layout is refused if it has two messages, or cuts two of a field's choices to the same text.
- A fixed width doesn't keep free text apart, so `%-9.9name%message` is refused, and so is `%msg%ex%n`. Nor does a choice of `""`, unless its field is padded.
- Inside `%red(…)`, a `)` ends the group even if it's in an optional part or a `%blue{…}`, which then overlaps it. Braces that are fixed text may cross a group's ends.
- A refusal of a color group gives the offset of its `%`. If two overlap, that's the one in parentheses. What's never closed is refused as that, and not as an overlap.

### Values
- Spaces at the start of a field that's padded on the left are padding, unless the line only parses with them as part of the value.
- A number or a time never leaves a digit that it could have taken, except at its maximum width, where it has padding before it, or where it's a key's default. So `%X{n:-0}%pid` reads `012` as 0 and 12.
- A number that doesn't fit an Int or an F64, or is over 1,077 bytes long, doesn't parse, and nor does any shorter part of it.
- A `line` may be `?` only if it was given no type, not even `:int`.
- A choice that's cut in the middle of a character above U+FFFF is looked for with a `?` for the half that's left, as Java writes it.
- A `:custom` field doesn't parse where its function returns a size that's past the end of the line, or inside a character.
- A `:custom` value can't be empty if its field is unpadded and that could let two free-text fields touch. The layout alone decides this, so it can't be empty in `%user%id%?{ - }%msg`, even on a line that has the dash, and neither can be in `%user%id%id%msg`.

### Keys
- A key's default is all that follows the first `:-`, exactly as it's written. A `:custom` key's default is a value only where its function takes just that text.
- A key's type doesn't count for a level with an option, so `%p{length=1} %X{level}` needs a type for `p`. A type for `X`, `mdc` or `MDC` makes that word a plain field, even if a key has that name.
- Whether a key is the only field of a `%notEmpty` part counts the fields in any parts inside it. Such a key may still be a choice of `""` or an empty `:custom` value, and if the part has no fixed text, it reads as its key alone would.

### The end of a message
- A message ends at a place only if it then fits its width. If no place works, the width is ignored.
- Leading fields give up their usual reading if it leaves a message that doesn't fit its width or lacks its trailing fields, and another reading of the entry's first line doesn't. So `%?{%pid }%msg %took{}ms` reads `404 12ms` with no pid.
- Trailing fields that together take no text are absent. A trace isn't searched for those, for fixed text alone, or for an unset key or a `?` that was found before it.
- The rule for a key that touches the message has no say in which line has the trailing fields.
- A pair's key is ASCII letters, digits, `_`, `.` and `-`, and begins with a letter or `_`. Its value is text, and may be empty. It's either a run with no blanks or double quotes that doesn't begin with `=`, or in double quotes with `\"`, `\\`, `\n`, `\r` and `\t`.

### Times
- A format is refused if it has no part of a time. It may be in double quotes, or in single quotes if it has none inside.
- In a format, `S` and `n` are a fraction with that many digits, as in Log4j, a single `X` or `x` has no colon, and square brackets are fixed text.
- A named format reads only what Log4j writes for it. `ISO8601` may also have a space for its T, as in Logback.
- A time has to be on the calendar, and may have a leap second. A weekday isn't checked against its date, and names are English (with `Sep` or `Sept`). A two-digit year is from 2000 to 2099, and an hour from 1 to 12 with no AM or PM is left unknown.
- A number of one or two digits leaves enough for the numbers that touch it, so `Hmm` reads `130` as 1:30. Otherwise it takes two, so `Md` doesn't match `131`.
- A space is a time's own padding only before a `pp` part of one character, so it isn't before `18` or `08`.
- Of the readings in which a time has its date or padding, the usual rules choose one, and any of the layout's times may be the one that reads it. It has to fit the message's width and have the trailing fields, if the reading without it does. If two times can't both have theirs, one that has it already may lose it to the other, and the later in the line goes first.

### Zones
- A zone, whether it's in the layout or is read by `z`, gives an offset only if it's UTC, GMT, UT or Z, or is written like `GMT+04:00` or `+04:00`.
- A region is one of the zone database's areas, such as `Europe`, `US` or `Etc`, then a slash and a place, which isn't looked up. So `Etc/UTC` gives no offset.
- `GMT+8`, `+0400`, `CET` and `Japan` aren't zones, though Java takes them. They're ignored as a second option or after a named format, and aren't split from a pattern.
- What follows a comma stays in the format if it can be read as part of it. So `%d{HH:mm, -04:00}` matches only a line that has `, -04:00` in it, and `%d{"HH:mm", Z}` keeps its quotes as fixed text.
- A zone after a comma comes before a second option, and a Unix time's offset is always 0.
