# loglayout
A Stet package that turns the layout string that configured a logger into a parser for its output. It copes with padded fields, optional parts and messages that span several lines.

Add it to a program with `stet add PATH/TO/THIS/FOLDER logs/loglayout`, and then:

```stet
import logs/loglayout

fn main() {
  layout = loglayout.compile(
    "%time [%thread] %-5level %name - %message",
    [("time", :time), ("thread", :text), ("level", :one_of(["INFO", "ERROR"])), ("name", :word)],
    split_pairs: true,
  )

  log = """
    starting up
    2027-01-08 09:30:00,250 [main] INFO  shop.Server - listening port=8080
    2027-01-08 09:30:02,940 [pool 2] ERROR shop.Checkout - payment failed order=1093
      at shop.Checkout.pay
    """

  for item in layout.read(log) {
    match item {
      :unmatched(line) => Console.print("line {line.number} is unmatched")
      :entry(entry) => {
        time = entry.time("time") else panic("this layout always has a time")
        Console.print("{time} (order {entry.pair("order") else "none"}) {entry.message}")
      }
    }
  }
}
```
```text
line 1 is unmatched
2027-01-08T09:30:00.25 (order none) listening
2027-01-08T09:30:02.94 (order 1093) payment failed
  at shop.Checkout.pay
```

A layout that uses the [standard names](#standard-names) needs no types, so you can paste it from the logger's configuration, color and all. Fill in any `${…}` first, with the value that your logger gave it.

```stet
layout = loglayout.compile(`%d{HH:mm:ss.SSS} [%t] %highlight(%-5p) %cyan(%c{36}) - %m%n`, [])
entry = layout.parse_line("09:30:00.250 [main] \u{1b}[31mERROR\u{1b}[0m shop.Checkout - down")
// entry?.text("level") is "ERROR", and entry?.text("logger") is "shop.Checkout".
```

For a log that's large or still being written, give a `Reader` one line at a time, as [demo/main.stet](demo/main.stet) does:

    stet build demo/main.stet -o tmp/demo && tmp/demo < demo/shop.log

## Calls
| Call | What it does |
|-|-|
| `compile(layout, types, split_pairs: false)` | Returns a `Layout`, or fails with a `LayoutError` that says what's wrong. |
| `layout.read(log)` | Returns the log's items, each an `:entry` or an `:unmatched` line. |
| `layout.parse_line(line)` | Returns one line as an entry, or none. |
| `Reader(layout)`, `push(line)`, `flush()` | Read a line at a time. `push` and `flush` return the item that they complete. Call `flush` after the last line. |
| `entry.text(name)`, `int`, `float`, `time`, `get` | Return a field, or none if it's absent or has another type. `entry.fields` lists them all. |
| `entry.message`, `entry.pair(key)`, `entry.pairs` | Give the message, and the key=value pairs that were split from it. |
| `entry.line_number`, `entry.lines` | Say where the entry was, and give its lines as they were written. |
| `time.date()`, `time.moment(assumed_offset)` | Convert a `Time`, or return none if it lacks a part. Supply a missing year with `Time { ..time, year: 2027 }`. |

## Layouts
The syntax is that of Logback and Log4j. In Stet, put a layout that has braces in backticks.

| Write | For |
|-|-|
| `%name` | A field, which needs a type unless it has a standard name. `%message`, `%msg` and `%m` are the message unless you give them another type. |
| `%-5level`, `%5pid` | A field that's padded with spaces to 5 characters, on the right or on the left. |
| `%.30name`, `%.-1level` | A field that's cut to its last 30 characters, or to its first. |
| `%?{[%user] }`, `%notEmpty{…}` | A part that may be left out. These can nest. |
| `%time{dd MMM yyyy HH:mm:ss}` | A time in Java's letters (`y u M d E H h a m s S n X x Z z pp`), or a named format such as `ISO8601`, `DATE` or `UNIX_MILLIS`. |
| `%time{HH:mm}{UTC}`, `%time{HH:mm, UTC}` | A time in a zone. `UTC`, `GMT`, `UT`, `Z` and forms like `GMT+04:00` or `-04:00` give it that offset, unless it has its own. A region such as `Europe/Paris` gives none. A format that reads as letters and fixed text to its end, such as `HH:mm, Z`, has no zone in it. |
| `%highlight(…)`, `%red{…}` | A [color group](#color), which reads as its contents would. |
| `%X{user}`, `%X{user:-nobody}` | The field `user`, which is text unless you give it a type. With a type it [may be unset](#unset-keys). Other options, as in `%logger{36}`, are ignored, so `%took{}ms` puts letters straight after a field. |
| `%%`, `\}`, `\)`, `\t`, `\\` | Those characters. |
| `%n`, `%n%ex` | The end of the layout. |

Every width, the message's too, is counted as Java does: a character above U+FFFF, such as most emoji, counts as two, and any other as one. A logger that counts another way may be misread.

| Type | Reads |
|-|-|
| `:text` | Anything, even nothing. |
| `:word` | Text that isn't empty and has no spaces or tabs. |
| `:message` | The rest of the line and the lines that join it, up to any fields that follow. |
| `:int`, `:float` | A decimal number. |
| `:one_of(["INFO", …])` | One of your texts, spelled exactly. If the layout cuts it, it comes back whole. |
| `:time` | A time in the layout's format. With no format, ISO 8601, whose date, fraction and offset may be left out. |
| `:custom(size_of)` | The bytes that your `fn(Str) -> Size?` counts at the start of the rest of the line, as text. A size of 0 doesn't parse if the field is unpadded and, by being empty, could let two free-text fields touch. |

The first three are free text. Text and words end at the first place from which the rest of the line parses, so `[%thread] %level` can read a thread named `a[1] b`. Other fields take the longest value that works, and an optional part is taken if it can be. A layout in which two free-text fields could touch, such as `%name%?{ - }%message`, is refused.

Before all of that, a date belongs to the time straight after it wherever the line can be read that way. So `%m %d` reads `due 2027-01-09 09:30:00` as the message `due`, even if the logger wrote a time with no date. Give such a time its format. A date that isn't on the calendar stays in the text, and so does one that a field can't do without, as under `%day %d`. Likewise, a space that can be a time's `pp` padding belongs to the time, even if the logger didn't pad it, and otherwise the padding may be missing.

Layouts with fields on several lines, padding groups such as `%-30(…)`, and Python's `%(name)s` aren't supported. [NOTES.md](NOTES.md) says how ambiguous lines are read.

## Standard names
| Field | Also written | Type |
|-|-|-|
| `time` | `d`, `date` | time |
| `level` | `p`, `le` | one of `TRACE`, `DEBUG`, `INFO`, `WARN`, `ERROR`, `FATAL` |
| `thread` | `t`, `tn`, `threadName` | text |
| `logger` | `c`, `lo` | text |
| `class` | `C` | text |
| `method` | `M` | text |
| `file` | `F` | text |
| `ndc` | `x`, `NDC` | text |
| `marker` | | text |
| `kvp` | | text |
| `line` | `L` | int, or `?`, which leaves the field absent |
| `relative` | `r` | int |
| `pid` | `processId` | int |
| `tid` | `T`, `threadId` | int |

A type that you give for the name as written comes first, and the field keeps that name. Otherwise the field is named by the first column, and has the type that you give for that name, or else the table's. A level with an option that isn't empty, as in `%level{length=1}`, needs a type. The table doesn't apply to a key, as in `%X{pid}`.

If a layout has a key, the type that you give for its name doesn't apply to the layout's end, the message, a standard name or a color group, which read as if you hadn't given it. So with a type for `method`, `%M [%X{method}]` has two fields of that name, and only the second has your type. Any other field of the key's name takes the type, as in `%id [%X{id}]`.

## Unset keys
A key under `%X`, `%mdc` or `%MDC` may be unset if you give it any type but `:text` or `:message`. The logger then writes its default, or nothing if it has none, padded and cut like any value. The field is absent from the entry but counts as found, before or after the message. A value of the key's type is tried first, and anything else in its place doesn't parse.

| If `n` is an int | Has no `n` | Has `n` | Doesn't parse |
|-|-|-|-|
| `[%X{n}]` | `[]` | `[7]` | `[x]` |
| `[%X{n:-none}]` | `[none]` | `[7]` | `[]` |
| `[%X{n:-0}]` | | `[0]` | `[]` |
| `[%-6X{n:-none}]` | `[none  ]` | `[7     ]` | `[none]` |

A text key is whatever was written, even if that's nothing or its default. A key with no type is always text, even `%X{msg}`. A key that's written as nothing when it's unset doesn't keep free text apart, so `%t%X{n}%m` is refused.

The logger leaves out a `%notEmpty` part whose only field is such a key, so `%m%notEmpty{ [%X{n}]}` reads `found []` as just a message. But a part still takes what's written for an unset key, even if that was the message's, if the key is text, is padded or has a default that isn't empty, or if the part has several fields or is a `%?{…}`.

Fixed text after the message is found at the last place that works, even if a key that's written as nothing comes between them. So `%m%X{n} [%t]` reads `got [1, 2] items [main]` with the thread `main`. Such keys have these limits:
- The key takes the longest value that ends at that place, even if it was the end of the message, so `row 5 [main]` has an `n` of 5.
- An optional part is still taken if it can be, so `%m%notEmpty{%X{n} }[%t]` reads `a 1 [b] c [main]` with an `n` of 1.
- Other free text still ends at the first place that works, so `%t%X{n} %m` reads `pool 5 up` with no `n`.

## Color
A color group is `%name(…)` or `%name{…}`, and options in braces after it are ignored. The names are `highlight`, `clr`, `style`, `black`, `red`, `green`, `yellow`, `blue`, `magenta`, `cyan`, `white` and `gray`, and each of those colors after `bold`, as in `boldRed`. A name that you give a type is a field instead, unless the layout has a key of that name. A group may hold anything that a layout may. It's refused if it's never closed, partly overlaps another group or an optional part, or has a width.

If a layout has a color group, every line is read as if its color codes weren't there, so the same layout reads the console's log and the file's. A code is the escape character, `[`, any digits and semicolons, and `m`. Any other escape is text, and so are codes under any other layout. `entry.lines` and unmatched lines keep their codes.

There are two limits:
- A log is split into lines before its codes are left out. So a last line of nothing but codes, as `%highlight{%m%n}` leaves, adds a blank line to the last message, and a CR that a code parts from its LF is text.
- A code in the layout's own fixed text is kept, so it doesn't match a line that has lost its codes. Take it out of a layout that has a color group.

## Stack traces
A frame is a line that begins with spaces or tabs and then `at `. An entry's trace begins on the line before its first frame, or on a line that's exactly `Traceback (most recent call last):`, whichever is earlier, and runs to the entry's end. The entry's first line is never a frame or part of a trace.

Trailing fields and pairs are found as if the entry ended before its trace, which then follows in the message, unchanged. Only if that leaves the entry without trailing fields that its layout requires is it read whole. Any other kind of trace, or the earlier lines of an exception's own text, can still be taken for the message's end. `entry.lines` always has the original.

## What's proved, and what's tested
The proofs cover every log, under any layout once it's compiled. They suppose that a `:custom` function of yours returns. Under a layout with a color group, what they say of reading a line is about that line without its codes.

Two jobs that the proofs rely on are only tested:
- **Compiling the layout string.** That decides its fields and their types, what a key's type applies to, its optional parts and color groups, where it ends, what a cut choice or default looks like, and which fields may be unset, empty or `?`.
- **Finding a number, a time or a `:custom` value in a line.** That decides where one may end, and what a time means.

| Proved | Where the proof stops |
|-|-|
| `read` puts each line in exactly one entry or returns it as unmatched, in order and under its own number. So do a `Reader`'s `push` and `flush`, whose numbers go on after a flush. | Byte order marks at the start of the first line are dropped. That the two ways give equal entries is only tested. |
| A line begins an entry only if it starts with the layout's fixed text and leading fields, with no gap. Each field fits its width, has only spaces for padding, and is a value of its type, which is the value that you get. A leading field is absent only if its optional part is left out, it's a line number of `?`, or it's a key that's written as unset. | Which reading wins, if a line has several, is only tested. That includes trying a key's value before its being unset, and a time's keeping its date and padding. |
| A line begins an entry if there's any way to read its leading fields, with any keys unset that may be, provided that its numbers, times and `:custom` values are found. Any other line joins the entry that's waiting for more lines, or is unmatched if there's none. | Numbers that touch aren't always found, even if it's an unset key that leaves them touching. So `1234` begins no entry under `%3pid%line`, or under `%pid%X{tier}%L` if `tier` is a choice. |
| An entry's fields, message and pairs account for all of its text. Only fixed text, padding, a line number's `?`, the defaults of unset keys, and the blanks, equals signs and quoting of pairs are left out. | Finding trailing fields and pairs is only tested. That includes which line they come from, what counts as a pair, that an unset key counts as found, that a time keeps its date and padding, and how a key or the message's width decides its end. |
| If a layout requires no field after its message, a [stack trace](#stack-traces) ends the message unchanged, and no field or pair comes from it. | A field after the message is required unless it's in an optional part, even if it's a key that may be unset. Under such a layout, it's only tested that a trace is left alone when the fields come before it. |
| Under a layout with a color group, just the color codes are left out of what's read, and the lines that you get keep them. Under any other, no code is left out. | That a colored log gives the same entries as the log without color is only tested, and has [two limits](#color). |
| A layout is refused for adjacent free text exactly when two free-text fields can touch, because all that's between them may be left out or empty. | The other refusals are only tested. |
| No layout or log causes a bad index, an overflow or any other failed guard in this package's own code, and every loop ends. | One `panic` is left, for 2^63 lines, or a line whose bytes times the layout's parts come to 2^56. Running out of memory isn't covered. That the time grows in proportion to a log's length, and not with a field's width, is only tested. A `:custom` function can still make a long line slow, if it scans far or has wide padding before it. |

The tests compare leading fields, and messages with their trailing fields and pairs, against two plain models, on generated layouts that have every type, padding, keys and nested optional parts. One test checks that a whole line is read as something that its logger could have logged, and another colors those layouts and their logs. Others check that a time that was logged whole is read whole, that renaming a key changes nothing else, and that a key that touches the message takes nothing from the fields after it. The tests also write logs, and times in generated formats, as a logger would and read them back, and the programs in [hostile_logs/](hostile_logs) read logs of up to 2 MB that are made to be slow. An `Entry`'s lookups and a `Time`'s conversions are only tested.

`stet add` still lists four loops, since it doesn't use the claims that prove that they end. A program that says `must terminate` can't yet prove two of them for itself.

The demo reads about 600,000 entries (65 MB) a second on one core, and holds one entry at a time. An entry is read again if a time in it might have lost its date or padding, so `%m %d` takes about twice as long as `%m %d{DEFAULT}`. If the time can't have it back, as under `%m %d{yyyy-MM-dd} %d`, the search can make that four or five times.
