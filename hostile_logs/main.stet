// Reads logs that are made to be slow. Each takes a second or so if the time grows in proportion to
// its length, and many minutes if it grows with the square.
import loglayout { Item }
import tasks
import ./limits { read_as_one_item, shown, size, types }

// A layout, the start of a log, and what's repeated after that. Each log is a single item.
const cases = [
  ("%user%pid! %msg", "", "0"),
  ("%user%took! %msg", "", "1.1e1"),
  ("%user%time! %msg", "", "09:30:00.123+01:00"),
  ("%user%5level! %msg", "", " WARNING"),
  ("%user:%name:%user:%name! %msg", "", ":"),
  ("%-3user:%3name:%.9user! %msg", "", "é:"),
  (`%user %?{%pid }%?{%?{%pid }%name }! %msg`, "", "1 "),
  (`>%msg %user%?{ %user}!`, ">", " "),
  (">%msg%pid!", ">", "0"),
  (`>%msg [%user]%?{ <%pid>}`, ">", " [a\n"),
  (">%msg", ">", "\n"),
  (">%msg [%user]", ">", "\n\tat [a"),
  (">%msg [%user]", "> [a]", "\n\tat [a]"),
  (">%msg", ">", `k="a `),
  (">%msg", `> k="`, `\" k=\"`),
  (">%msg", ">", "k=1 "),
  (">%msg", "", "\u{feff}"),
  (`%user:%?{%20000.20000user;}%.10000user!`, "", ":;"),
  ("%user %-20000.20000thread!", "", " "),
  ("%user%L! %msg", "", "?"),
  ("%user %500000L!", "", " "),
  (">%msg %user %time", ">", " 2027-01-08 09:30:00"),
  (">%msg %time", ">", " 2027-01-08 09:30:00\n"),
  (`>%user %?{%time }%user %10.10name %time %msg`, ">", " 2027-01-08 09:30:00"),
  (`>%user:%msg %time{yyyy-MM-dd} %time`, ">", " 2027-01-08 09:30:00"),
  (`>%user %msg %time{ppH} %user`, ">", " 1"),
  (">%red(%msg)", ">", "\u{1b}"),
  (">%red(%msg)", ">", "\u{1b}[m"),
  (">%red(%msg)", ">", "\u{1b}[" + "1;".repeat(50_000)),
  (">%red(%msg) [%user]", ">", "\n\u{1b}[m\tat [a"),
  (">%red(%msg)", "", "\u{1b}[m\u{feff}"),
]

// Each kind of field is tried at each place where it can have many starts, with these widths and on
// characters of each size.
const width_cases = [
  ("%user:%WIDTHuser! %msg", ""),
  ("%user:%WIDTHname! %msg", ""),
  ("%user:%WIDTHpid! %msg", ""),
  ("%user:%WIDTHid! %msg", ""),
  (">%user:%WIDTHmsg!", ">"),
  (">%msg:%WIDTHuser!", ">"),
  (">%msg:%WIDTHname!", ">"),
]

const widths = ["", "-9", ".20000", "9.200000"]
const characters = ["a:", "é:日:😀:"]

// Each choice of optional parts starts the last field in another stretch of the line.
const scattering_parts = [
  `%?{%.50000user;}%name!`,
  `%?{%.50000user;}%?{%.20000user,}%name!`,
  `%?{%50000.50004user;}%?{%20000.20004user,}%.10000user!`,
]

fn main() {
  read_color_codes()
  read_as_one_item("%user:%.10000thread!", "", "é:", limit: 5s)
  read_as_one_item("%user:%.10000thread!", "", "😀:", limit: 5s)
  for (layout, start, piece) in cases { read_as_one_item(layout, start, piece) }
  for (layout, start) in width_cases {
    for width in widths {
      for piece in characters {
        read_as_one_item(layout.replace("WIDTH", width), start, piece)
      }
    }
  }

  // These lines are all padding, or all one word.
  for (name, _) in types {
    for width in ["500000", "-500000"] {
      read_as_one_item("%user %{width}{name}!", "", " ")
      read_as_one_item("%user:%{width}{name}!", "", "é:")
    }
  }

  for (layout, start) in [("%user:PARTS", ""), (">%msg:PARTS", ">")] {
    for parts in scattering_parts {
      read_as_one_item(layout.replace("PARTS", parts), start, ":;,é".repeat(2000) + " ")
    }
  }
}

fn read_color_codes() {
  if not (read_colored("INFO " + "\u{1b}[0ma".repeat(400_000)) is [:entry(entry)]
      and entry.message == "a".repeat(400_000)) {
    panic("the codes weren't left out of the message")
  }

  broken = ["\u{1b}[" + ";".repeat(size), "\u{1b}[".repeat(size / 2)]
  for log in broken {
    if not (read_colored(log) is [:unmatched(line)] and line.text == log) {
      panic("a line of broken codes wasn't returned as it was")
    }
  }

  // Leaving out each code makes another, which has to stay.
  nested = "INFO " + "\u{1b}[".repeat(size / 3) + "m".repeat(size / 3)
  if not (read_colored(nested) is [:entry(kept)] and kept.message.size == nested.size - 8) {
    panic("more than the innermost code was left out")
  }
}

fn read_colored(log: Str) -> List<Item> {
  Console.print("%red(%p) %m on {shown(log)}")
  tasks.isolated(limits: tasks.Limits { cpu: :total(5s) }, () => {
    loglayout.compile("%red(%p) %m", [], split_pairs: true).read(log)
  })
}
