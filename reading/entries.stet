// What a log is read into.
import ../layout/values { Value }
import ../times/times { Time }
import ./matching { Beginning, NamedValue }
import ./pairs { Pair }

pub type Item = entry(Entry) | unmatched(Line)

// Lines are numbered from 1, and don't include their line endings.
pub data Line { number: Int, text: Text }

pub data Entry {
  // The number of the entry's first line.
  line_number: Int,
  // The entry's lines, as they were written.
  lines: List<Text>,
  // The fields other than the message, in the layout's order.
  fields: List<NamedValue>,
  // The message, with "\n" between its lines. It's empty if the layout has none.
  message: Text,
  // The key=value pairs that were split from the message, in order and with any repeats.
  pairs: List<Pair>,
}

// An entry whose message may still grow. Its beginning is in the first line as that's read, which
// is without its codes if the layout has color.
pub data OpenEntry { line_number: Int, lines: List<Text>, beginning: Beginning }

// Returns the value of the first field that has this name.
pub fn Entry.get(self, name: Str) -> read Value? {
  from self

  (try @fields.first_where(field => field.name == name)).value
}

// Like the methods below, this returns none if the field is absent or has another type.
pub fn Entry.text(self, name: Str) -> Str? {
  from self

  if @get(name) is some(:text(text)) { text } else { none }
}

pub fn Entry.int(self, name: Str) -> Int? {
  if @get(name) is some(:int(number)) { number } else { none }
}

pub fn Entry.float(self, name: Str) -> F64? {
  if @get(name) is some(:float(number)) { number } else { none }
}

pub fn Entry.time(self, name: Str) -> Time? {
  if @get(name) is some(:time(time)) { time } else { none }
}

// Returns the value of the first pair that has this key.
pub fn Entry.pair(self, key: Str) -> Str? {
  from self

  (try @pairs.first_where(pair => pair.key == key)).value
}
