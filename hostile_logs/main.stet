// Reads logs that are made to be slow. Each takes a second or so if the time grows in proportion to
// its length, and many minutes if it grows with the square.
import loglayout { FieldType }
import tasks

const size = 2_000_000

const types: List<(Str, FieldType)> = [
  ("level", :one_of(["INFO", "WARN", "WARNING"])),
  ("time", :time),
  ("user", :text),
  ("thread", :text),
  ("name", :word),
  ("pid", :int),
  ("took", :float),
]

// A layout, the start of a log, and what's repeated after that. Each log is a single item.
const cases = [
  ("%user%pid! %msg", "", "0"),
  ("%user%took! %msg", "", "1.1e1"),
  ("%user%time! %msg", "", "09:30:00.123+01:00"),
  ("%user%5level! %msg", "", " WARNING"),
  ("%user:%name:%user:%name! %msg", "", ":"),
  ("%-3user:%3name:%.9user! %msg", "", "é:"),
  (`%user %?{%pid }%?{%?{%pid }%name }! %msg`, "", "1 "),
  (`>%msg %user%?{ %user}!`, ">", " "),
  (">%msg%pid!", ">", "0"),
  (`>%msg [%user]%?{ <%pid>}`, ">", " [a\n"),
  (">%msg", ">", "\n"),
  (">%msg [%user]", ">", "\n\tat [a"),
  (">%msg [%user]", "> [a]", "\n\tat [a]"),
  (">%msg", ">", `k="a `),
  (">%msg", `> k="`, `\" k=\"`),
  (">%msg", ">", "k=1 "),
  (">%msg", "", "\u{feff}"),
  (`%user:%?{%20000.20000user;}%.10000user!`, "", ":;"),
  ("%user %-20000.20000thread!", "", " "),
]

// Each kind of field is tried at each place where it can have many starts, with these widths and on
// characters of each size.
const width_cases = [
  ("%user:%WIDTHuser! %msg", ""),
  ("%user:%WIDTHname! %msg", ""),
  ("%user:%WIDTHpid! %msg", ""),
  ("%user:%WIDTHid! %msg", ""),
  (">%user:%WIDTHmsg!", ">"),
  (">%msg:%WIDTHuser!", ">"),
  (">%msg:%WIDTHname!", ">"),
]

const widths = ["", "-9", ".20000", "9.200000"]
const characters = ["a:", "é:日:😀:"]

// Each choice of optional parts starts the last field in another stretch of the line.
const scattering_parts = [
  `%?{%.50000user;}%name!`,
  `%?{%.50000user;}%?{%.20000user,}%name!`,
  `%?{%50000.50004user;}%?{%20000.20004user,}%.10000user!`,
]

fn main() {
  read_as_one_item("%user:%.10000thread!", "", "é:", limit: 5s)
  read_as_one_item("%user:%.10000thread!", "", "😀:", limit: 5s)
  for (layout, start, piece) in cases { read_as_one_item(layout, start, piece) }
  for (layout, start) in width_cases {
    for width in widths {
      for piece in characters {
        read_as_one_item(layout.replace("WIDTH", width), start, piece)
      }
    }
  }

  // These lines are all padding, or all one word.
  for (name, _) in types {
    for width in ["500000", "-500000"] {
      read_as_one_item("%user %{width}{name}!", "", " ")
      read_as_one_item("%user:%{width}{name}!", "", "é:")
    }
  }

  for (layout, start) in [("%user:PARTS", ""), (">%msg:PARTS", ">")] {
    for parts in scattering_parts {
      read_as_one_item(layout.replace("PARTS", parts), start, ":;,é".repeat(2000) + " ")
    }
  }
}

fn read_as_one_item(layout: Str, start: Str, piece: Str, limit: Duration = 15s) {
  Console.print("{layout} on {piece.first_chars(20).replace("\n", `\n`)}")
  log = start + piece.repeat(size / piece.size)
  count = tasks.isolated(limits: tasks.Limits { cpu: :total(limit) }, () => {
    loglayout.compile(layout, types + [("id", :custom(one_byte))], split_pairs: true).read(log).size
  })

  if count != 1 { panic("the log was read as {count} items") }
}

fn one_byte(_text: Str) -> Size? { 1 }
