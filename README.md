# loglayout
This Stet package reads log files. You give it the layout that configured the logger, such as `%d [%t] %-5p %c - %m%n` from Logback or Log4j, and it turns the log into entries with typed fields. It copes with padded fields, optional parts, color codes and messages that span several lines. No line is lost, since each one either belongs to an entry or comes back as unmatched.

This page shows [how to read a log](#reading-a-log), and then gives the [rules](#rules), the [limits](#limits), some [rare ties](#rare-ties) and [what's proved](#whats-proved-and-whats-only-tested).

## Reading a log
Add the package to your program with `stet add PATH/TO/THIS/FOLDER logs/loglayout`. Then compile the layout, with a type for each field, and read the log with it.

```stet
import logs/loglayout

fn main() {
  layout = loglayout.compile(
    "%time [%thread] %-5level %name - %message",
    [("time", :time), ("thread", :text), ("level", :one_of(["INFO", "ERROR"])), ("name", :word)],
    split_pairs: true,
  )

  log = """
    starting up
    2027-01-08 09:30:00,250 [main] INFO  shop.Server - listening port=8080
    2027-01-08 09:30:02,940 [pool 2] ERROR shop.Checkout - payment failed order=1093
      at shop.Checkout.pay
    """

  for item in layout.read(log) {
    match item {
      :unmatched(line) => Console.print("line {line.number} is unmatched")
      :entry(entry) => {
        time = entry.time("time") else panic("this layout always has a time")
        Console.print("{time} (order {entry.pair("order") else "none"}) {entry.message}")
      }
    }
  }
}
```
```text
line 1 is unmatched
2027-01-08T09:30:00.25 (order none) listening
2027-01-08T09:30:02.94 (order 1093) payment failed
  at shop.Checkout.pay
```

`split_pairs: true` moves the `key=value` pairs that end a message to `entry.pairs`. That's why the message above is `listening`, and why `entry.pair("order")` finds `1093`. If you leave the option out, the message stays `listening port=8080` and an entry has no pairs.

A layout that uses the [standard names](#standard-names) needs no types, so you can paste it from the logger's configuration, color and all. Fill in any `${…}` first, with the value that your logger gave it. In Stet, a layout that has braces goes in backticks.

```stet
import logs/loglayout

fn main() {
  layout = loglayout.compile(`%d{HH:mm:ss.SSS} [%t] %highlight(%-5p) %cyan(%c{36}) - %m%n`, [])
  line = "09:30:00.250 [main] \u{1b}[31mERROR\u{1b}[0m shop.Checkout - down"
  entry = layout.parse_line(line) else panic("this line fits the layout")
  for field in entry.fields { Console.print("{field.name}: {field.value}") }
}
```
```text
time: 09:30:00.25
thread: main
level: ERROR
logger: shop.Checkout
```

For a log that's large or still being written, give a `Reader` one line at a time, as [demo/main.stet](demo/main.stet) does:

    stet build demo/main.stet -o tmp/demo && tmp/demo < demo/shop.log

The demo holds one entry at a time, and reads about 600,000 entries (65 MB) a second on one core.

### Calls
| Call | What it does |
|-|-|
| `compile(layout, types, split_pairs: false)` | Returns a `Layout`, or fails with a `LayoutError` that says what's wrong. |
| `layout.read(log)` | Returns the log's items, each an `:entry` or an `:unmatched` line. |
| `layout.parse_line(line)` | Returns one line as an entry, or none. |
| `Reader(layout)`, `push(line)`, `flush()` | Read a line at a time. `push` and `flush` return the item that they complete. Call `flush` after the last line. If more lines do come, they're unmatched until the next entry begins. |
| `entry.text(name)`, `int`, `float`, `time`, `get` | Return a field, or none if it's absent or has another type. `entry.fields` lists them all. |
| `entry.message`, `entry.pair(key)`, `entry.pairs` | Give the message, and the key=value pairs that were split from it. |
| `entry.line_number`, `entry.lines` | Say where the entry was, and give its lines as they were written. |
| `time.date()`, `time.moment(assumed_offset)` | Convert a `Time`, or return none if it lacks a part. Supply a missing year with `Time { ..time, year: 2027 }`. |

## Rules
[NOTES.md](NOTES.md) has the finer points that this page leaves out.

### Lines and entries
The fields before the message are the *leading fields*, and those after it are the *trailing fields*.

- A line begins an entry if all of its leading fields parse. Fixed text and padding have to match exactly, so `%-5level %message` doesn't match `INFO up` with one space.
- Any other line joins the previous entry's message, even if it's blank, as with the one that `%msg%n%n` writes. If there's no entry to join, the line is unmatched.
- If a layout has no message, its fields have to take the whole line, and any other line is unmatched.
- Trailing fields come from the last line that ends with them. If they never come, the entry is kept without them, and their text stays in the message.
- Pairs come from the last line of the message that isn't blank, up to any trailing fields. If that line has none, they come from the first.

### Layouts
A layout has the syntax of Logback and Log4j.

| Write | For |
|-|-|
| `%name` | A field, which needs a type unless it has a standard name. `%message`, `%msg` and `%m` are the message unless you give them another type. |
| `%-5level`, `%5pid` | A field that's padded with spaces to 5 characters, on the right or on the left. |
| `%.30name`, `%.-1level` | A field that's cut to its last 30 characters, or to its first. |
| `%?{[%user] }`, `%notEmpty{…}` | A part that may be left out. These can nest. |
| `%time{dd MMM yyyy HH:mm:ss}` | A time in Java's letters (`y u M d E H h a m s S n X x Z z pp`), or a named format such as `ISO8601`, `DATE` or `UNIX_MILLIS`. |
| `%time{HH:mm}{UTC}`, `%time{HH:mm, UTC}` | A time in a zone. `UTC`, `GMT`, `UT`, `Z` and forms like `GMT+04:00` or `-04:00` give it that offset, unless it has its own. A region such as `Europe/Paris` gives none. A format that reads as letters and fixed text to its end, such as `HH:mm, Z`, has no zone in it. |
| `%highlight(…)`, `%red{…}` | A [color group](#color), which reads as its contents would. |
| `%X{user}`, `%X{user:-nobody}` | The field `user`, which is text unless you give it a type. With a type it [may be unset](#unset-keys). Other options, as in `%logger{36}`, are ignored, so `%took{}ms` puts letters straight after a field. |
| `%%`, `\}`, `\)`, `\t`, `\\` | Those characters. |
| `%n`, `%n%ex` | The end of the layout. |

Every width, the message's too, is counted as Java does. A character above U+FFFF, such as most emoji, counts as two, and any other as one.

### Types
| Type | Reads |
|-|-|
| `:text` | Anything, even nothing. |
| `:word` | Text that isn't empty and has no spaces or tabs. |
| `:message` | The rest of the line and the lines that join it, up to any fields that follow. |
| `:int`, `:float` | A decimal number. |
| `:one_of(["INFO", …])` | One of your texts, spelled exactly. If the layout cuts it, it comes back whole. |
| `:time` | A time in the layout's format. With no format, ISO 8601, whose date, fraction and offset may be left out. |
| `:custom(size_of)` | The bytes that your `fn(Str) -> Size?` counts at the start of the rest of the line, as text. |

The first three types are *free text*, which doesn't show where it ends. So a layout in which two free-text fields could touch, such as `%name%?{ - }%message`, is refused.

Text and words end at the first place from which the rest of the line parses, so `[%thread] %level` can read a thread named `a[1] b`. Other fields take the longest value that works, and an optional part is taken if it can be. Fixed text after the message ends it at the last place that works, and a field that touches the message begins as early as it can.

### Standard names
These names need no type.

| Field | Also written | Type |
|-|-|-|
| `time` | `d`, `date` | time |
| `level` | `p`, `le` | one of `TRACE`, `DEBUG`, `INFO`, `WARN`, `ERROR`, `FATAL` |
| `thread` | `t`, `tn`, `threadName` | text |
| `logger` | `c`, `lo` | text |
| `class` | `C` | text |
| `method` | `M` | text |
| `file` | `F` | text |
| `ndc` | `x`, `NDC` | text |
| `marker` | | text |
| `kvp` | | text |
| `line` | `L` | int, or `?`, which leaves the field absent |
| `relative` | `r` | int |
| `pid` | `processId` | int |
| `tid` | `T`, `threadId` | int |

A type that you give for the name as written comes first, and the field keeps that name. Otherwise the field is named by the first column, and has the type that you give for that name, or else the table's. A level with an option that isn't empty, as in `%level{length=1}`, needs a type. The table doesn't apply to a key, as in `%X{pid}`.

### Unset keys
A key under `%X`, `%mdc` or `%MDC` may be unset if you give it any type but `:text` or `:message`. The logger then writes its default, or nothing if it has none, padded and cut like any value. The field is absent from the entry but counts as found, before or after the message. A value of the key's type is tried first, and anything else in its place doesn't parse.

| If `n` is an int | Has no `n` | Has `n` | Doesn't parse |
|-|-|-|-|
| `[%X{n}]` | `[]` | `[7]` | `[x]` |
| `[%X{n:-none}]` | `[none]` | `[7]` | `[]` |
| `[%X{n:-0}]` | | `[0]` | `[]` |
| `[%-6X{n:-none}]` | `[none  ]` | `[7     ]` | `[none]` |

A text key is whatever was written, even if that's nothing or its default. A key with no type is always text, even `%X{msg}`. A key that's written as nothing when it's unset doesn't keep free text apart, so `%t%X{n}%m` is refused.

The logger leaves out a `%notEmpty` part whose only field is such a key, so `%m%notEmpty{ [%X{n}]}` reads `found []` as just a message.

### Color
A color group is `%name(…)` or `%name{…}`, and options in braces after it are ignored. The names are `highlight`, `clr`, `style`, `black`, `red`, `green`, `yellow`, `blue`, `magenta`, `cyan`, `white` and `gray`, and each of those colors after `bold`, as in `boldRed`. A name that you give a type is a field instead, unless the layout has a key of that name. A group may hold anything that a layout may. It's refused if it's never closed, partly overlaps another group or an optional part, or has a width.

If a layout has a color group, every line is read as if its color codes weren't there, so the same layout reads the console's log and the file's. A code is the escape character, `[`, any digits and semicolons, and `m`. Any other escape is text, and so are codes under any other layout. `entry.lines` and unmatched lines keep their codes.

### Stack traces
A frame is a line that begins with spaces or tabs and then `at `. An entry's trace begins on the line before its first frame, or on a line that's exactly `Traceback (most recent call last):`, whichever is earlier, and runs to the entry's end. The entry's first line is never a frame or part of a trace.

Trailing fields and pairs are found as if the entry ended before its trace, which then follows in the message, unchanged. The trace is searched only if the entry would otherwise lack a trailing field that's required. A trailing field is required unless it's in an optional part that begins after the message, even if it's a key that may be unset.

## Limits
Whatever is misread, `entry.lines` has the original. These are the limits that you're most likely to meet.

- **A value that only just fails buries its entry, with no warning.** An int of `null` or `18446744073709551615`, a float of `NaN` or a pid of `?` makes its line join the message before it. If a field's values vary, make it `:text` and convert it yourself.
- **Pairs can be cut from an object's text or from SQL.** `saved Order{id=7, state=NEW}` gives the message `saved Order{id=7,` and a `state` of `NEW}`. A line such as `UPDATE t SET paid=1` loses its end, and so does base64 that ends with one `=`. A quoted Windows path is unescaped, so `path="C:\temp\new.txt"` gains a tab and a line break. For such a log, leave `split_pairs` off.
- **An exception with no frames can give the fields and pairs.** After `ERROR failed order=7`, a line of `java.lang.Error: bad id=5` makes `id=5` the only pair. Any other kind of trace, or the earlier lines of an exception's own text, can be taken for the message's end too. If your messages have one line, give `entry.lines[0]` to `parse_line` to get the right ones.
- **An unset word key can take the next field's text.** If `user` is a word, `%p|%X{user}|%c|%m` reads `INFO||shop.Api|GET /a|200` with the user `|shop.Api`. Give the key no type, and it's read as empty text.
- **So can an optional text field.** `%p %notEmpty{%marker }%c - %m` reads `INFO a.B - paid - order 7` with the marker `a.B`. Give the field a narrower type, such as a `:one_of` of your markers.
- **`June` for `MMM`, `Jun.` and `a.m.` don't parse,** though Java writes them in Australia, Canada or Ireland. Set the logger's locale to US English. For a log that's already written, make the time `:text` or `:custom`, and convert it yourself.
- **Under `%d %m`, a line that begins with a clock time begins an entry,** even if it's `10:00:00 backup` in the middle of a message. That's because a time with no format may lack its date. Give it its format, as in `%d{DEFAULT} %m`.

Some layouts aren't supported, or don't read their own logs.

- You can't use fields on several lines, padding groups such as `%-30(…)`, or Python's `%(name)s`.
- A logger that doesn't count widths as Java does may be misread.
- Numbers that touch aren't split in every way, even if it's an unset key that leaves them touching. So `1234` begins no entry under `%3pid%line`, or under `%pid%X{tier}%L` if `tier` is a choice. Put fixed text between them, or give them exact widths.
- A log is split into lines before its color codes are left out. So a last line of nothing but codes, as `%highlight{%m%n}` leaves, adds a blank line to the last message, and a CR that a code parts from its LF is text.
- A color code in the layout's own fixed text is kept, so it doesn't match a line that has lost its codes. Take it out of a layout that has a color group.

The rest are about speed and proofs.

- An entry is read again if a time in it might have lost its date or padding, so `%m %d` takes about twice as long as `%m %d{DEFAULT}`. If the time can't have it back, as under `%m %d{yyyy-MM-dd} %d`, the search can make that four or five times.
- A `:custom` function is called at each place where its value could start, including each space of any padding before it. One that scans far can make a long line slow, so have it stop at your longest value.
- `stet add` lists four loops that may not end, since it doesn't use the claims that prove that they do. A program that says `must terminate` can't yet prove two of them for itself.

## Rare ties
These rules only matter if a line or a name could be read in more than one way.

**A date before a time** belongs to that time wherever the line can be read that way, and this comes before the usual rules on where fields end. So `%m %d` reads `due 2027-01-09 09:30:00` as the message `due`, even if the logger wrote a time with no date. Give such a time its format. A date that isn't on the calendar stays in the text, and so does one that a field can't do without, as under `%day %d`. Likewise, a space that can be a time's `pp` padding belongs to the time, even if the logger didn't pad it, and otherwise the padding may be missing.

**A key that touches the message** doesn't move the fixed text after it, if the key is written as nothing when it's unset. So `%m%X{n} [%t]` reads `got [1, 2] items [main]` with the thread `main`.
- The key, or each of several in a row, takes the longest value that ends at that text, even if it was the end of the message. So `row 5 [main]` has an `n` of 5.
- An optional part is still taken if it can be, so `%m%notEmpty{%X{n} }[%t]` reads `a 1 [b] c [main]` with an `n` of 1.
- Other free text still ends at the first place that works, so `%t%X{n} %m` reads `pool 5 up` with no `n`.

**An optional part with an unset key** takes what's written for that key, even if it was the message's. That happens if the key is text, is padded or has a default that isn't empty, or if the part has several fields or is a `%?{…}`.

**A key that's named like something else** keeps its type to itself. The type doesn't apply to the layout's end, the message, a standard name or a color group, which read as if you hadn't given it. So with a type for `method`, `%M [%X{method}]` has two fields of that name, and only the second has your type. Any other field of the key's name does take the type, as in `%id [%X{id}]`.

## What's proved, and what's only tested
In short, it's proved that no line is lost, that an entry begins just where its leading fields parse, and that an entry accounts for all of its text. It's only tested that a layout string is compiled rightly, that numbers and times are found, and that the right reading wins if there are several.

### Proved
The proofs cover every log, under any layout once it's compiled. They suppose that a `:custom` function of yours returns. Under a layout with a color group, what they say of reading a line is about that line without its codes.

- **No line is lost.** `read` puts each line in exactly one entry or returns it as unmatched, in order and under its own number. So do a `Reader`'s `push` and `flush`, whose numbers go on after a flush. Only byte order marks at the start of the first line are dropped.
- **A line begins an entry only if its leading fields parse.** It starts with the layout's fixed text and those fields, with no gap. Each field fits its width, has only spaces for padding, and is a value of its type, which is the value that you get. A leading field is absent only if its optional part is left out, it's a line number of `?`, or it's a key that's written as unset.
- **A line begins an entry if there's any way to read its leading fields,** with any keys unset that may be, provided that its numbers, times and `:custom` values are found. Any other line joins the entry that's waiting for more lines, or is unmatched if there's none.
- **An entry's fields, message and pairs account for all of its text.** Only fixed text, padding, a line number's `?`, the defaults of unset keys, and the blanks, equals signs and quoting of pairs are left out.
- **A stack trace is left alone if the layout requires no trailing field.** It ends the message unchanged, and no field or pair comes from it.
- **Just the color codes are left out** of what's read under a layout with a color group, and the lines that you get keep them. Under any other layout, no code is left out.
- **A layout is refused for adjacent free text exactly when two free-text fields can touch,** because all that's between them may be left out or empty.
- **No layout or log causes a bad index, an overflow or any other failed guard** in this package's own code, and every loop ends. One `panic` is left, for 2^63 lines, or a line whose bytes times the layout's parts come to 2^56. Running out of memory isn't covered.

### Only tested
The proofs rely on the first two of these.

- Compiling the layout string is only tested. That decides its fields and their types, what a key's type applies to, its optional parts and color groups, where it ends, what a cut choice or default looks like, which fields may be unset, empty or `?`, and the other refusals.
- So is finding a number, a time or a `:custom` value in a line. That decides where one may end, and what a time means.
- So is which reading wins, if a line has several. That includes trying a key's value before its being unset, and a time's keeping its date and padding.
- So is finding trailing fields and pairs. That includes which line they come from, what counts as a pair, that an unset key counts as found, and how a key or the message's width decides its end.
- If a layout requires a trailing field, only tests show that a trace is left alone when the fields come before it.
- Only tests show that `read` and a `Reader` give equal entries, and that a colored log gives the same entries as the log without color, within the [limits](#limits).
- Only tests show that the time grows in proportion to a log's length, and not with a field's width.
- An `Entry`'s lookups and a `Time`'s conversions are only tested.

Besides examples, the tests compare the package with two plain models, on generated layouts that have every type, padding, keys and nested optional parts. They also write logs as a logger would, with color and with times in generated formats, and read them back. The programs in [hostile_logs/](hostile_logs) read logs of up to 2 MB that are made to be slow. No test runs Logback or Log4j.
