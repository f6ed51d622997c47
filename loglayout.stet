// Turns the layout string that configured a logger into a parser for its output.

pub module

import ./layout/errors
import ./layout/field_types
import ./layout/steps { Step, check_separated }
import ./layout/syntax
import ./layout/values
import ./reading/entries
import ./reading/matching
import ./reading/messages
import ./reading/pairs
import ./times/times

pub type FieldType = field_types.FieldType
pub type LayoutError = errors.LayoutError
pub type Item = entries.Item
pub type Line = entries.Line
pub type Entry = entries.Entry
pub type NamedValue = matching.NamedValue
pub type Pair = pairs.Pair
pub type Value = values.Value
pub type Time = times.Time
pub type Second = times.Second
pub type Nanosecond = times.Nanosecond

pub type Layout { steps: List<Step>, has_message: Bool, split_pairs: Bool }

// Compiles a layout such as "%time [%thread] %-5level %name - %message". Each field but the message
// needs a type, and `types` may also name fields that this layout doesn't have. With
// `split_pairs`, the key=value pairs that end a message are moved to the entry's `pairs`.
pub fn compile(layout: Str, types: [(Str, FieldType)], split_pairs: Bool = false) -> Layout
    fails LayoutError {
  parsed = syntax.parse(layout, types)
  check_separated(parsed)
  Layout { has_message: parsed.any(step => step.is_message()), steps: parsed, split_pairs }
}

// Reads a whole log, whose lines end with LF or CR LF.
pub fn Layout.read(self, log: Str) -> List<Item> {
  var reader = Reader(self), items = List<Item>()
  for line in log.lines() {
    if reader.push(line) is some(item) { items.push(item) }
  }

  if reader.flush() is some(item) { items.push(item) }
  items
}

// Reads one line, without its line ending, as a whole entry.
pub fn Layout.parse_line(self, line: Str) -> Entry? { @finish_entry(try @begin_entry(line, 1)) }

// An entry whose message may still grow.
type OpenEntry {
  line_number: Int,
  lines: List<Text>,
  leading_fields: List<NamedValue>,
  message_place: matching.Place,
}

fn Layout.begin_entry(self, line: Str, line_number: Int) -> OpenEntry? {
  (leading_fields, message_place) = try matching.match_start(@steps, line)
  OpenEntry { line_number, lines: [line], leading_fields, message_place }
}

fn Layout.finish_entry(self, take open: OpenEntry) -> Entry {
  OpenEntry { line_number, lines, leading_fields, message_place } = take open
  text = lines.join("\n")
  message = messages.parse(@steps[message_place.step..], text[message_place.at..], @split_pairs)
  Entry {
    line_number,
    lines,
    fields: leading_fields + message.trailing_fields,
    message: message.text,
    pairs: message.pairs,
  }
}

// Reads a log a line at a time, and holds only the entry that may still grow.
pub type Reader { layout: Layout, lines_read: Int = 0, open_entry: OpenEntry? = none }

pub fn Reader.new(take layout: Layout) -> Reader { Reader { layout } }

// Takes the next line, without its line ending, and returns the item that this completes. An entry
// with a message is complete only once the next one begins, so call `flush` after the last line.
pub fn Reader.push(edit self, line: Str) -> Item? {
  @lines_read += 1
  if @layout.begin_entry(line, @lines_read) is some(entry) {
    if not @layout.has_message { return :entry(@layout.finish_entry(entry)) }
    previous = @flush()
    @open_entry = entry
    return previous
  }

  edit entry = @open_entry else return :unmatched(Line { number: @lines_read, text: line })
  entry.lines.push(line)
  none
}

// Returns the entry that was waiting for more lines. If more of its lines do come, they're
// unmatched.
pub fn Reader.flush(edit self) -> Item? { :entry(@layout.finish_entry(try @open_entry.take())) }
