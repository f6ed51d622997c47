# loglayout
A Stet package that turns the layout string that configured a logger into a parser for its output. It copes with padded fields, optional parts and messages that span several lines.

Add it to a program with `stet add PATH/TO/THIS/FOLDER logs/loglayout`, and then:

```stet
import logs/loglayout

fn main() {
  layout = loglayout.compile(
    "%time [%thread] %-5level %name - %message",
    [("time", :time), ("thread", :text), ("level", :one_of(["INFO", "ERROR"])), ("name", :word)],
    split_pairs: true,
  )

  log = """
    starting up
    2027-01-08 09:30:00,250 [main] INFO  shop.Server - listening port=8080
    2027-01-08 09:30:02,940 [pool 2] ERROR shop.Checkout - payment failed order=1093
      at shop.Checkout.pay
    """

  for item in layout.read(log) {
    match item {
      :unmatched(line) => Console.print("line {line.number} is unmatched")
      :entry(entry) => {
        time = entry.time("time") else panic("this layout always has a time")
        Console.print("{time} (order {entry.pair("order") else "none"}) {entry.message}")
      }
    }
  }
}
```
```text
line 1 is unmatched
2027-01-08T09:30:00.25 (order none) listening
2027-01-08T09:30:02.94 (order 1093) payment failed
  at shop.Checkout.pay
```

For a log that's large or still being written, give a `Reader` one line at a time, as [demo/main.stet](demo/main.stet) does:

    stet build demo/main.stet -o tmp/demo && tmp/demo < demo/shop.log

## Calls
| Call | What it does |
|-|-|
| `compile(layout, types, split_pairs: false)` | Returns a `Layout`, or fails with a `LayoutError` that says what's wrong. |
| `layout.read(log)` | Returns the log's items, each an `:entry` or an `:unmatched` line. |
| `layout.parse_line(line)` | Returns one line as an entry, or none. |
| `Reader(layout)`, `push(line)`, `flush()` | Read a line at a time. `push` and `flush` return the item that they complete. Call `flush` after the last line. |
| `entry.text(name)`, `int`, `float`, `time`, `get` | Return a field, or none if it's absent or has another type. `entry.fields` lists them all. |
| `entry.message`, `entry.pair(key)`, `entry.pairs` | Give the message, and the key=value pairs that were split from it. |
| `entry.line_number`, `entry.lines` | Say where the entry was, and give its lines as they were written. |
| `time.date()`, `time.moment(assumed_offset)` | Convert a `Time`, or return none if it lacks a part. Supply a missing year with `Time { ..time, year: 2027 }`. |

## Layouts
The syntax is that of Logback and Log4j. In Stet, put a layout that has braces in backticks.

| Write | For |
|-|-|
| `%name` | A field, which needs a type. `%message`, `%msg` and `%m` are the message unless you give them another type. |
| `%-5level`, `%5pid` | A field that's padded with spaces to 5 characters, on the right or on the left. |
| `%.30name`, `%.-1level` | A field that's cut to its last 30 characters, or to its first. |
| `%?{[%user] }`, `%notEmpty{…}` | A part that may be left out. These can nest. |
| `%time{dd MMM yyyy HH:mm:ss}` | A time in Java's letters (`y u M d E H h a m s S n X x Z z pp`), or a named format such as `ISO8601`, `DATE` or `UNIX_MILLIS`. |
| `%X{user}` | The field `user`. Other options, as in `%logger{36}`, are ignored, so `%took{}ms` puts letters straight after a field. |
| `%%`, `\}`, `\t`, `\\` | Those characters. |
| `%n`, `%n%ex` | The end of the layout. |

| Type | Reads |
|-|-|
| `:text` | Anything, even nothing. |
| `:word` | Text that isn't empty and has no spaces or tabs. |
| `:message` | The rest of the line and the lines that join it, up to any fields that follow. |
| `:int`, `:float` | A decimal number. |
| `:one_of(["INFO", …])` | One of your texts, spelled exactly. If the layout cuts it, it comes back whole. |
| `:time` | A time in the layout's format. With no format, ISO 8601, whose date, fraction and offset may be left out. |
| `:custom(size_of)` | The bytes that your `fn(Str) -> Size?` counts at the start of the rest of the line, as text. |

The first three are free text. Text and words end at the first place from which the rest of the line parses, so `[%thread] %level` can read a thread named `a[1] b`. Other fields take the longest value that works, and an optional part is taken if it can be. A layout in which two free-text fields could touch, such as `%name%?{ - }%message`, is refused.

Layouts with fields on several lines, color and padding groups such as `%highlight(…)`, and Python's `%(name)s` aren't supported. [NOTES.md](NOTES.md) says how ambiguous lines are read.

## What's proved, and what's tested
These are proved for every layout and log, of calls that return:
- `read` puts each line in exactly one entry or returns it as unmatched, in order and under its own number. A `Reader`'s `push` and `flush` lose and repeat no line either.
- `read` begins an entry at each line that the line matcher accepts, and at no other. If the layout has a message, only lines before the first entry are unmatched.
- Once a layout is parsed, it's refused for adjacent free text exactly when some choice of its optional parts lets two free-text fields touch.

The rest is only tested:
- Which lines the matcher accepts, and where it ends each field. Text, words, choices, padding and optional parts are compared with a plain model, on generated layouts and lines.
- Parsing the layout string, numbers, times, the message's text, trailing fields and pairs, by examples and by writing generated logs and reading them back.
- That no log causes a panic, and that the time for a line grows in proportion to its length. Indexes that aren't proved are checked at run time.

The demo reads about 600,000 entries (65 MB) a second on one core, and holds one entry at a time.
