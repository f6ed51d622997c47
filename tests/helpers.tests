// What the tests share. Each test makes its layout by `layout`, `pasted` or `loglayout.compile`,
// and gives it to the helpers that read.
import loglayout { Entry, FieldType, Item, Layout, Reader }

pub const types: List<(Str, FieldType)> = [
  ("level", :one_of(["DEBUG", "INFO", "WARN", "WARNING", "ERROR"])),
  ("time", :time),
  ("thread", :text),
  ("user", :text),
  ("name", :word),
  ("file", :word),
  ("pid", :int),
  ("line", :int),
  ("took", :float),
]

// Compiles a layout with the types above, and by default leaves pairs in the message.
pub fn layout(text: Str, split_pairs: Bool = false) -> Layout {
  loglayout.compile(text, types, split_pairs)
}

// Compiles a layout as it stands in a logger's configuration, with only the given types, and splits
// pairs.
pub fn pasted(text: Str, given: [(Str, FieldType)] = []) -> Layout {
  loglayout.compile(text, given, split_pairs: true)
}

// Writes an entry as in "level=INFO|pid=7|the message".
pub fn summary(entry: Entry) -> Text {
  entry.fields.map(field => "{field.name}={field.value}|").join("") + entry.message
}

// Writes an entry's pairs as in "|id:7|user:ann".
pub fn pairs_of(entry: Entry) -> Text {
  entry.pairs.map(pair => "|{pair.key}:{pair.value}").join("")
}

// Returns the summary of the line's entry, or none if it doesn't begin one.
pub fn parsed(compiled: Layout, line: Str) -> Text? {
  compiled.parse_line(line).map(entry => summary(entry))
}

// Writes each item after its line number, with a ? before a line that's unmatched.
pub fn summaries(items: [Item]) -> List<Text> {
  items.map(item => match item {
    :entry(entry) => "{entry.line_number} {summary(entry)}"
    :unmatched(line) => "{line.number} ? {line.text}"
  })
}

pub fn read_log(compiled: Layout, log: Str) -> List<Text> { summaries(compiled.read(log)) }

// Reads a log whose lines all have to be in one entry.
pub fn only_entry(compiled: Layout, log: Str) -> Entry {
  [:entry(entry)] = compiled.read(log) else panic("not one entry")
  expect entry.lines.join("\n") == log.trim_suffix("\n")
  entry
}

// Gives a new reader these lines, and then flushes it.
pub fn pushed(compiled: Layout, lines: [Str]) -> List<Item> {
  var reader = Reader(compiled), items = List<Item>()
  for line in lines {
    if reader.push(line) is some(item) { items.push(item) }
  }

  if reader.flush() is some(item) { items.push(item) }
  items
}

pub fn one_line(text: Str) -> Text { text.replace("\n", "").replace("\r", "") }

// Turns a test's generated bytes into text, with one of the fragments for each.
pub fn strung_together(fragments: [Str], picks: [u8]) -> Text {
  picks.map(byte => fragments[Int(byte) % fragments.size]).join("")
}
