# Notes

## Open questions
None.

## Rules that must always hold
1. No line is lost or read twice. Each one belongs to exactly one entry or comes back as unmatched, in order and with its own line number.
2. A line starts a new entry only if all its leading fields parse, and a line whose leading fields parse is never buried in another entry.
3. A line that doesn't begin an entry joins the previous message, if there is one.
4. A layout in which two free-text fields can have nothing between them is refused when it's compiled. That includes `%t%X{n}%m`, unless the key has a default or padding.
5. What the logger wrote is what is read back, without the padding, wherever the line can be read in only one way.
6. A log gives the same entries whether it's read whole or a line at a time.
7. No line of a log can crash the reader or stall it, whatever color codes it has, whole or broken, except in the caller's own `:custom` function.
8. No field or pair comes from a stack trace, unless the entry otherwise lacks fields that its layout requires.
9. Under a layout with a color group, a colored log gives the same entries as the same lines without their codes, apart from the lines as written.
10. A time keeps its own date and padding wherever the line can be read that way.
11. No entry is buried because one of its keys was unset, except where that leaves numbers touching, which aren't split. So with a choice for `tier`, `%pid%X{tier}%L` doesn't match `1234`.
12. A key's type never changes what `%n`, `%m`, a standard name or a color means.

## Other rules
- If a layout has no message, its fields have to take the whole line, and any other line is unmatched.
- Byte order marks at the start of a log's first line are dropped, by `read`, `push` and `parse_line` alike. If ignored color codes come before them, they stay in the line as written, but aren't read. On a later line they're text. A log that's nothing but one mark has no lines.
- A blank line joins the previous message like any other, including the one that `%msg%n%n` writes.
- A line that only just fails, as with a pid of `?` or a float of `NaN`, begins no entry, and nothing tells the caller.
- After `flush`, lines are unmatched until the next entry begins.
- Fixed text has to match exactly, including its spaces.
- Padding is exact, so `%-5level %message` doesn't match `INFO up` with one space.
- Spaces at the start of a field that's padded on the left are padding, unless the line only parses with them as part of the value.
- Trailing fields come from the last line before any trace that ends with them. Pairs come from the last line up to there that isn't blank, and failing that from the first line.
- A trailing field is required unless it's in an optional part that begins after the message. A trace isn't searched for fixed text alone, or for fields that together can take no text.
- Fixed text after the message ends it at the last place that works. A field that touches the message begins as early as it can.
- If the fields that touch the message are typed keys that are written as nothing when they're unset, and fixed text follows them, that text is at the last place that works. The keys take the longest values that end there, and else are unset. This has no say in which line has the trailing fields.
- Anywhere else, a key's value is only tried first at each place, and doesn't move the end of the free text before it. So `%t%X{n} %m` reads `pool 5 up` with no `n`.
- A place works only if the message then fits its width. If no place does, the width is ignored.
- Leading fields give up their usual reading if it leaves a message that doesn't fit its width or lacks its trailing fields, and another reading of the entry's first line doesn't. So `%?{%pid }%msg %took{}ms` reads `404 12ms` with no pid.
- Of the readings in which a time has its date or padding, the usual rules choose one, and any of the layout's times may be the one that reads it. It has to fit the message's width and have the trailing fields, if the reading without it does. If two times can't both have theirs, one that has it already may lose it to the other, and the later in the line goes first.
- An entry whose trailing fields never come is still an entry. Those fields are absent, and their text stays in the message.
- Trailing fields that together take no text are absent.
- A number or a time never leaves a digit that it could have taken, except at its maximum width or where it has padding before it. So numbers that touch aren't split in every way, which is an exception to rule 5, and `%3pid%line` doesn't match `1234`.
- A number that doesn't fit an Int or an F64, or is over 1,077 bytes long, doesn't parse, and nor does any shorter part of it.
- A `:custom` field doesn't parse where its function returns a size that's past the end of the line, or inside a character.
- A `:custom` function's speed is the caller's concern. It's called at each place where its value could start, which includes each space of any padding before it.
- A space is a time's own padding only before a `pp` part of one character, so it isn't before `18` or `08`.
- A time format that has no part of a time is refused. One may be in double quotes, or in single quotes if it has none inside.
- A named time format reads only what Log4j writes for it. `ISO8601` may also have a space for its T, as in Logback.
- A time has to be on the calendar, and may have a leap second. A weekday isn't checked against its date, names are English (with `Sep` or `Sept`), and a two-digit year is from 2000 to 2099.
- In a time, a number of one or two digits leaves enough for the numbers that touch it, so `Hmm` reads `130` as 1:30. Otherwise it takes two, so `Md` doesn't match `131`.
- A format that reads as letters and fixed text to its end names no zone. So `%d{HH:mm, -04:00}` matches only a line that has `, -04:00` in it, and `%d{"HH:mm", Z}` keeps its quotes as fixed text.
- `GMT+8`, `+0400`, `CET` and `Japan` aren't zones, though Java takes them. They're ignored as a second option or after a named format, and aren't split from a pattern.
- A zone gives an offset only if it's UTC, GMT, UT or Z, or is written like `GMT+04:00` or `+04:00`. A single `X` or `x` has no colon. An hour from 1 to 12 with no AM or PM is left unknown.
- A region is one of the zone database's areas, such as `Europe`, `US` or `Etc`, then a slash and a place, which isn't looked up. So `Etc/UTC` gives no offset. A zone after a comma comes before a second option, and a Unix time's offset is always 0.
- In a time format, `S` and `n` are a fraction with that many digits, as in Log4j, and square brackets are fixed text.
- A choice that's cut in the middle of a character above U+FFFF is looked for with a `?` for the half that's left, as Java writes it.
- A layout is refused if it cuts two of a field's choices to the same text, or has two messages.
- A standard name takes the type given for it as written, and then keeps that name. Otherwise it has its full name, and the type given for that or else the standard one. A key, as in `%X{pid}`, is never a standard name.
- A key's type doesn't count for a level with an option either, so `%p{length=1} %X{level}` needs a type for `p`. A type for `X`, `mdc` or `MDC` makes that word a plain field, even if a key has that name.
- `%X{msg}`, `%X{m}` and `%X{message}` with no type are always text, and never the message.
- A key's default is all that follows the first `:-`, exactly as it's written.
- A typed key that's the only field in a `%notEmpty` part, counting those in any parts inside it, is never read there as unset and written as nothing. A choice of `""` or an empty `:custom` value is still read. A part with no fixed text reads as its key alone would.
- An unset key is absent, but counts as found, so a trace isn't searched for it.
- A default that's a number or a time is that value even if a digit touches it, so `%X{n:-0}%pid` reads `012` as 0 and 12. A `:custom` key's default is a value only where its function takes just that text.
- A `line` may be `?` only if it was given no type, not even `:int`. It's then absent, but counts as found, so a trace isn't searched for it.
- A color group reads as its contents would. Inside `%red(…)`, a `)` ends the group even if it's in an optional part or a `%blue{…}`, which then overlaps it. Braces that are fixed text may cross its ends.
- A refusal of a color group gives the offset of its `%`. If two overlap, that's the one in parentheses. What's never closed is refused as that, and not as an overlap.
- Color codes are found once, in the line as written, so what comes together when one is left out is text.
- A last line of nothing but color codes, as `%highlight{%m%n}` leaves, is a blank line and joins the message. A CR that a code parts from its LF is text. Both are exceptions to rule 9.
- A color code in a colored layout's own fixed text is kept, so it doesn't match a line that has lost its codes.
- A field's name or a pair's key may appear twice. Both are listed, and a lookup finds the first.
- Free text may not touch even if its width is fixed, so `%-9.9name%message` is refused. So is `%msg%ex%n`.
- A choice of `""` doesn't separate free text unless its field is padded, and nor does a key that's written as nothing when it's unset.
- The layout alone decides whether a custom value may be empty. So it can't be in `%user%id%?{ - }%msg`, even on a line that has the dash, and neither can be in `%user%id%id%msg`.
- A pair's key is ASCII letters, digits, `_`, `.` and `-`, and begins with a letter or `_`. Its value is text: either a run with no blanks or double quotes that doesn't begin with `=`, or in double quotes with `\"`, `\\`, `\n`, `\r` and `\t`. It may be empty, so base64 that ends a message with one `=` can be taken for a pair.
