import loglayout { Entry, FieldType, Layout }

pub const types: List<(Str, FieldType)> = [
  ("level", :one_of(["DEBUG", "INFO", "WARN", "WARNING", "ERROR"])),
  ("thread", :text),
  ("user", :text),
  ("name", :word),
  ("file", :word),
  ("pid", :int),
  ("line", :int),
  ("took", :float),
]

pub fn layout(text: Str) -> Layout { loglayout.compile(text, types) }

// Writes an entry as in "level=INFO|pid=7|the message".
pub fn summary(entry: Entry) -> Text {
  fields = entry.fields.map(field => match field.value {
    :text(text) => "{field.name}={text}|"
    :int(number) => "{field.name}={number}|"
    :float(number) => "{field.name}={number}|"
  })

  fields.join("") + entry.message
}

pub fn parsed(layout_text: Str, line: Str) -> Text? {
  layout(layout_text).parse_line(line).map(entry => summary(entry))
}
