// Reads a log from standard input, a line at a time. It prints the errors and any unmatched lines,
// and then how many entries each level had.
import io
import loglayout { FieldType, Item, Reader }

const layout = `%time [%thread] %-5level %name%?{:%line} - %message`

const types: List<(Str, FieldType)> = [
  ("time", :time),
  ("thread", :text),
  ("level", :one_of(["TRACE", "DEBUG", "INFO", "WARN", "ERROR"])),
  ("name", :word),
  ("line", :int),
]

fn report(item: Item, edit counts: Map<Text, Int>) {
  match item {
    :unmatched(line) => Console.print("line {line.number} is unmatched: {line.text}")
    :entry(entry) => {
      level = entry.text("level") else panic("every entry has a level")
      counts.increment(level)
      if level == "ERROR" {
        Console.print(
          "line {entry.line_number}, order {entry.pair("order") else "unknown"}: {entry.message}"
        )
      }
    }
  }
}

fn main() {
  var reader = Reader(loglayout.compile(layout, types, split_pairs: true))
  var counts = Map<Text, Int>()
  io.stdin().each_line(line => {
    if reader.push(line.utf8_lossy()) is some(item) { report(item, edit counts) }
  })

  if reader.flush() is some(item) { report(item, edit counts) }
  for level, count in counts { Console.print("{level}: {count}") }
}
