// Reads a large log under a limit on its time.
import loglayout { FieldType }
import tasks

internal const size = 2_000_000

internal const types: List<(Str, FieldType)> = [
  ("level", :one_of(["INFO", "WARN", "WARNING"])),
  ("time", :time),
  ("user", :text),
  ("thread", :text),
  ("name", :word),
  ("pid", :int),
  ("took", :float),
]

internal fn shown(text: Str) -> Text {
  text.first_chars(20).replace("\n", `\n`).replace("\u{1b}", "␛")
}

internal fn read_as_one_item(layout: Str, start: Str, piece: Str, limit: Duration = 15s) {
  Console.print("{layout} on {shown(piece)}")
  log = start + piece.repeat(size / piece.size)
  count = tasks.isolated(limits: tasks.Limits { cpu: :total(limit) }, () => {
    loglayout.compile(layout, types + [("id", :custom(one_byte))], split_pairs: true).read(log).size
  })

  if count != 1 { panic("the log was read as {count} items") }
}

fn one_byte(_text: Str) -> Size? { 1 }
