// For a key that isn't set, a logger writes its default, or nothing if it has none.
import loglayout { FieldType, Layout, Pair }
import random
import ./helpers { only_entry, parsed, pasted, pushed, read_log, summaries, summary }
import ./model { has_adjacent_free_text }
import ./pieces { Piece, Width, noise, pick, some_key, some_pieces, syntax, types, written }

fn keyed(text: Str, type: FieldType = :int) -> Layout { pasted(text, [("n", type)]) }

fn hashes(text: Str) -> Size? {
  size = text.bytes.skip(0, "#")
  if size > 0 { size } else { none }
}

fn unsettable_types() -> List<FieldType> {
  [:word, :int, :float, :one_of(["gold"]), :time, :custom(hashes)]
}

test "an unset key is absent, and its line begins an entry" {
  layout = keyed("%p [id:%{each("X", "mdc", "MDC")}\{n}] %m")
  lines: List<Str> = ["INFO [id:] a", "INFO [id:1] b", "WARN [id:] c", "INFO [id:x] d"]
  items = layout.read(lines.join("\n"))
  expect summaries(items)
    == ["1 level=INFO|a", "2 level=INFO|n=1|b", "3 level=WARN|c\nINFO [id:x] d"]
  expect items[1] is :entry(entry) and entry.int("n") == 1
  expect pushed(layout, lines) == items
}

test "a key with a default is unset only where that's written" {
  expect parsed(keyed(`%p [%mdc{n:-none}] %m`), "INFO [none] a") == "level=INFO|a"
  expect parsed(keyed(`%p [%mdc{n:-none}] %m`), "INFO [{each("", "non", "nonee", "None")}] a")
    is none
  expect parsed(keyed(`[%X{n:-a:-b}] %m`), "[a:-b] a") == "a"
  expect parsed(keyed(`[%X{n:-}] %m`), "[] a") == "a"
}

test "a value is tried first" {
  expect keyed(`%p [%X{n:-0}] %m`).parse_line("INFO [0] a")?.int("n") == 0
  expect parsed(keyed(`%p [%X{n:--}] %m`), "INFO [-] a") == "level=INFO|a"
  expect keyed(`%p [%X{n:--}] %m`).parse_line("INFO [-5] a")?.int("n") == -5
  expect parsed(keyed(`%X{n}%m`), "12a") == "n=12|a"
  expect parsed(keyed(`[%X{n:-none}] %m`, :word), "[none] a") == "n=none|a"
  expect parsed(keyed(`[%X{n}] %m`, :one_of(["", "*"])), "[] a") == "n=|a"
  expect parsed(keyed(`[%.2X{n:-none}] %m`, :one_of(["none"])), "[ne] a") == "n=none|a"
}

test "a default that's a value is that value, even if a digit touches it" {
  expect parsed(keyed(`%X{n:-0}%pid %m`), "012 a") == "n=0|pid=12|a"
  expect parsed(keyed(`%X{n:-0.5}%pid %m`, :float), "0.512 a") == "n=0.5|pid=12|a"
  expect parsed(keyed(`%X{n:-09:30:00.1}%pid %m`, :time), "09:30:00.12 a") == "n=09:30:00.1|pid=2|a"
  expect parsed(keyed(`%X{n:-1}%pid %m`), "11111111111111111111 a")
    == "n=1|pid=1111111111111111111|a"
  expect parsed(keyed(`%X{n:-0}%m`), "012 a") == "n=12| a"
  expect parsed(keyed(`%X{n:-0}%pid %m`), "112 a") is none
}

test "a custom key's default is a value only where its function takes just that" {
  expect parsed(keyed(`%X{n:-#} %m`, :custom(hashes)), "# a") == "n=#|a"
  expect parsed(keyed(`%X{n:-#}# %m`, :custom(hashes)), "## a") == "a"
}

test "a key is unset if the line doesn't parse with a value" {
  expect parsed(keyed(`%X{n}%pid %m`), "12 a") == "pid=12|a"
  expect parsed(keyed(`%X{n:-not set}: %m`, :word), "not set: a") == "a"
}

test "an unset key is padded and cut like any value" {
  expect parsed(keyed(`%p [%3X{n}] %m`), "INFO [   ] a") == "level=INFO|a"
  expect parsed(keyed(`%p [%3X{n}] %m`), "INFO [  7] a") == "level=INFO|n=7|a"
  expect parsed(keyed(`%p [%3X{n}] %m`), "INFO [{each("", "  ", "    ")}] a") is none
  expect parsed(keyed(`%p [%-6X{n:-none}] %m`), "INFO [none  ] a") == "level=INFO|a"
  expect parsed(keyed(`%p [%-6X{n:-none}] %m`), "INFO [{each("none", "  none", "      ")}] a")
    is none
  expect parsed(keyed(`%p [%.2X{n:-none}] %m`), "INFO [ne] a") == "level=INFO|a"
  expect parsed(keyed(`%p [%.2X{n:-none}] %m`), "INFO [{each("none", "no")}] a") is none
  expect parsed(keyed(`[%.-2X{n:-none}] %m`), "[no] a") == "a"
  expect parsed(keyed(`[%4X{n:-é😀}] %m`), "[ é😀] a") == "a"
  expect parsed(keyed(`[%.-2X{n:-é😀}] %m`), "[é?] a") == "a"
}

test "wide padding is exact too" {
  (text, start, end) = each((`[%200X{n:--}] %m`, "[", "-] a"), (`[%-200X{n:--}] %m`, "[-", "] a"))
  expect parsed(keyed(text), start + " ".repeat(199) + end) == "a"
  expect parsed(keyed(text), start + " ".repeat(each(198, 200)) + end) is none
  at = each(0..199)
  expect parsed(keyed(text), start + " ".repeat(at) + "x" + " ".repeat(198 - at) + end) is none
}

test "a key of any type but text or message may be unset, before or after the message" {
  (text, line) = each((`[%X{n}] %m`, "[] a"), (`%m [%X{n}]`, "a []"), (`%m %-2X{n}`, "a   "))
  expect parsed(keyed(text, each(unsettable_types())), line) == "a"
}

test "several keys may be unset at once" {
  text = `%p [%X{user}|%X{took}|%X{at}|%X{tier}] %m`
  typed =
    pasted(text, [("user", :word), ("took", :float), ("at", :time), ("tier", :one_of(["gold"]))])
  expect parsed(typed, "INFO [|||] a") == "level=INFO|a"
  expect parsed(typed, "INFO [ann||09:30:00|] a") == "level=INFO|user=ann|at=09:30:00|a"
  expect parsed(pasted(text), "INFO [|||] a") == "level=INFO|user=|took=|at=|tier=|a"
}

test "text keys, and fields that aren't keys, are never unset" {
  expect parsed(keyed(`[%X{n:-none}] %m`, :text), "[none] a") == "n=none|a"
  expect parsed(keyed(`[%X{n}] %m`, :text), "[] a") == "n=|a"
  expect parsed(keyed("%p [%pid] %m"), "INFO [] a") is none
  expect parsed(keyed(each("[%n] %m", `[%n{n:-}] %m`), each(unsettable_types())), "[] a") is none
  expect pasted(`[%X{n}] %m`, [("X", :int), ("n", :int)]).parse_line("[] a") is none
}

test "an unset key after the message counts as found" {
  trace = "java.io.IOException: row [5]\n\tat a.B.c(B.java:1)"
  entry = only_entry(keyed(`%p %m [%X{n}]`), "ERROR failed order=7 []\n{trace}")
  expect summary(entry) == "level=ERROR|failed\n{trace}"
  expect entry.pairs == [Pair { key: "order", value: "7" }]

  expect read_log(keyed(`%p %m%X{n}`), "ERROR failed\nError 5\n\tat row 6")
    == ["1 level=ERROR|failed\nError 5\n\tat row 6"]
}

test "a key that's written as nothing doesn't separate free text" {
  expect keyed(
    each(`%t%X{n}%m`, `%t%X{n:-}%m`, `%t%.0X{n:-none}%m`, `%t%X{n}%X{n}%m`),
    each(unsettable_types().filter(type => type is not :word)),
  ) fails :adjacent_free_text("thread", "m")
  expect parsed(keyed(`%t%X{n:-none}%m`), "mainnoneup") == "thread=main|up"
  expect parsed(keyed(`%t%2X{n}%m`), "main  up") == "thread=main|up"
}

test "a custom value can't be empty if only an unset key would then part free text" {
  layout = pasted(`%t%X{n}%id%m`, [("n", :int), ("id", :custom(hashes_or_nothing))])
  expect parsed(layout, "main#up") == "thread=main|id=#|up"
  expect layout.parse_line("mainup") is none
}

fn hashes_or_nothing(text: Str) -> Size? { text.bytes.skip(0, "#") }

test "a %notEmpty part is left out if its only field is a key that's unset" {
  expect parsed(keyed(`%p %m%notEmpty{ [%X{n}]}`), "INFO found []") == "level=INFO|found []"
  expect parsed(keyed(`%p %m%notEmpty{ [%X{n}]}`), "INFO found [7]") == "level=INFO|n=7|found"
  expect parsed(keyed(`%p %notEmpty{[%X{n}] }%m`), "INFO [] is empty") == "level=INFO|[] is empty"

  text = each(
    `%notEmpty{[%X{n:-}] }%m`,
    `%notEmpty{[%red(%.3X{n})] }%m`,
    `%notEmpty{%?{[%X{n}] }}%m`,
    `%?{%notEmpty{[%X{n}] }%?{%pid }}%m`,
  )

  expect parsed(keyed(text, each(unsettable_types())), "[] a") == "[] a"
}

test "a key may be unset in any other optional part" {
  expect parsed(keyed(`%p %?{[%X{n}] }%m`), "INFO [] a") == "level=INFO|a"
  expect parsed(keyed(`%p %notEmpty{[%X{n:-none}] }%m`), "INFO [none] a") == "level=INFO|a"
  expect parsed(keyed(`%p %notEmpty{[%3X{n}] }%m`), "INFO [   ] a") == "level=INFO|a"
  expect parsed(keyed(`%p %notEmpty{[%X{n}|%X{user}] }%m`), "INFO [|ann] a")
    == "level=INFO|user=ann|a"
  expect parsed(keyed(`%p %notEmpty{[%X{n}%?{|%pid}] }%m`), "INFO [] a") == "level=INFO|a"
  expect parsed(keyed(`%p %notEmpty{[%X{n}] }%m`, :text), "INFO [] a") == "level=INFO|n=|a"
}

test "a key that touches the message doesn't move the fixed text after it" {
  key = each(`%X{n}`, `%?{%X{n}}`, `%notEmpty{%X{n}}`, `%X{n:-}%?{ <%pid>}`)
  text = "%p %m{key} [%t]"
  expect parsed(keyed(text), "INFO got [1, 2] items [main]")
    == "level=INFO|thread=main|got [1, 2] items"
  expect parsed(keyed(text), "INFO a [b] c17 [main]") == "level=INFO|n=17|thread=main|a [b] c"
  expect parsed(keyed(text), "INFO got 3 [a] items [main]")
    == "level=INFO|thread=main|got 3 [a] items"
}

test "such a key takes the longest value that leaves a message of the right width" {
  expect parsed(keyed(`%m%X{n} [%t]`, :float), "a [b] c-1.5 [main]") == "n=-1.5|thread=main|a [b] c"
  expect parsed(keyed(`%m%X{n}%X{n} [%t]`), "a [b] c1-2 [main]") == "n=1|n=-2|thread=main|a [b] c"
  expect parsed(keyed(`%-7.7m%X{n} [%t]`), "a [b] 123 [main]") == "n=23|thread=main|a [b] 1"
  expect parsed(keyed(`%.-3m%X{n}.%t`, :float), "1.1.2.main") == "n=1.2|thread=main|1."
}

test "such a key's own %notEmpty part is taken at the last place that has a value" {
  text = `%m%notEmpty{%X{n} }[%t]`
  expect parsed(keyed(text), "a 1 [b] c 22 [main]") == "n=22|thread=main|a 1 [b] c "
  expect parsed(keyed(text), "a 1 [b] c [main]") == "n=1|thread=b] c [main|a "
}

test "any other field that touches the message begins as early as it can" {
  expect parsed(keyed(each(`%m%n [%t]`, `%m%X{n:--} [%t]`, `%m%1X{n} [%t]`)), "a1 [b] c2 [main]")
    == "n=1|thread=b] c2 [main|a"
  expect parsed(keyed(`%m%X{n}%pid [%t]`), "a1 [b] c2 [main]") == "pid=1|thread=b] c2 [main|a"
}

test "such a key's fields come from the last line that ends with them" {
  expect read_log(keyed(`%p %m%X{n} [%t]`), "INFO a5 [x]\nb [y] c [main]\nd")
    == ["1 level=INFO|thread=main|a5 [x]\nb [y] c\nd"]
}

// This only writes lines as a logger would, and knows nothing of how they're read.
test "no entry is buried because its keys were unset" (seed: u64) {
  var rng = random.new(seed)
  for _ in 0..20 {
    var pieces = List<Piece>(), line = ""
    for _ in 0..6 {
      piece: Piece = match rng.below(4) {
        0 => :literal(noise(edit rng))
        1 => :field(pick(edit rng, [:text, :word, :choice]), pick(edit rng, Width.all))
        else => some_key(edit rng)
      }

      line.add(
        if piece is :key(_, width, text) { width.unset(text) } else { written(edit rng, [piece]) }
      )
      if piece != :literal("") { pieces.push(piece) }
    }

    pieces.push(:field(:message, :unpadded))
    if has_adjacent_free_text(pieces) { continue }
    text = syntax(pieces)
    items = pasted(text, types()).read("{line}a\n{line}b")
    expect (text, line, items.count(item => item is :entry(_))) == (text, line, 2)
  }
}

// This knows nothing of where a message ends, only that the key has no say in it.
test "a key that touches the message takes text from nothing but the message" (seed: u64) {
  var rng = random.new(seed)
  for _ in 0..50 {
    after = [Piece.literal(pick(edit rng, [" ", ":", "e", "1", "."]))] + some_pieces(edit rng, 3)
    if has_adjacent_free_text(after) { continue }
    type = pick(edit rng, [FieldType.int, :float, :time, :one_of(["a", "a e", "e:"])])
    key = pick(edit rng, [`%X{n}`, `%.3X{n:-}`, `%?{%X{n}}`, `%notEmpty{%X{n}}`, `%X{n}%X{n}`])
    var log = ">"
    for _ in 0..1 + rng.below(3) {
      log.add(noise(edit rng) + written(edit rng, after) + pick(edit rng, ["", "", "\n"]))
    }

    expected = only_entry(pasted(">%m\{}{syntax(after)}", types()), log)
    found = only_entry(pasted(">%m{key}{syntax(after)}", types() + [("n", type)]), log)
    expect (key, after, log, found.fields.filter(field => field.name != "n"))
      == (key, after, log, expected.fields)
  }
}

test "a value is only tried first at each place, and numbers that touch aren't split" {
  expect parsed(keyed(`%t%X{n} %m`), "pool 5 up") == "thread=pool|5 up"
  expect parsed(keyed(`%pid%X{n}%L`, :one_of(["gold"])), "1234") is none
}
