// Turns the layout string that configured a logger into a parser for its output.

pub module

must only panic explicitly
must terminate

import ./layout/errors
import ./layout/field_types
import ./layout/steps { check_separated, is_separated, reads_message }
import ./layout/syntax
import ./layout/values
import ./reading/byte_order_marks { unmarked, without_marks }
import ./reading/divisions { Rules }
import ./reading/entries { OpenEntry }
import ./reading/matching { Beginning, out_of_room }
import ./reading/open_entries { accounts_for, as_read, has_begun_as_written }
import ./reading/pairs
import ./reading/readings { can_be_read, is_reading, is_stop }
import ./times/times

pub type FieldType = field_types.FieldType
pub type LayoutError = errors.LayoutError
pub type Item = entries.Item
pub type Line = entries.Line
pub type Entry = entries.Entry
pub type NamedValue = matching.NamedValue
pub type Pair = pairs.Pair
pub type Value = values.Value
pub type Time = times.Time
pub type Second = times.Second
pub type Nanosecond = times.Nanosecond

pub type Layout { rules: Rules, has_message: Bool }
  claim is_separated(@rules.steps.list)
  claim @has_message == any step in @rules.steps.list { reads_message(step) }

// Compiles a layout such as "%time [%thread] %-5level %name - %message". A field needs a type
// unless it has a standard name, and `types` may also name fields that this layout doesn't have.
// With `split_pairs`, the key=value pairs that end a message are moved to the entry's `pairs`.
pub fn compile(layout: Str, types: [(Str, FieldType)], split_pairs: Bool = false) -> Layout
    fails LayoutError {
  parsed = syntax.parse(layout, types)
  check_separated(parsed.list)
  Layout {
    has_message: parsed.list.any(step => step.is_message()),
    rules: Rules { steps: parsed, split_pairs },
  }
}

// Reads a whole log, whose lines end with LF or CR LF.
pub fn Layout.read(self, log: Str) -> List<Item> {
  // Each line is in exactly one item, in order and under its own number.
  claim all_lines(result) == with_first_unmarked(log.lines())
  claim is_numbered(result)

  // An entry begins at each line whose leading fields parse, and at no other, and accounts for all
  // of its text.
  claim every item in result { @is_grouped(item) }

  // Once there's a message to join, no line is unmatched.
  claim if @has_message {
    every at in 1..result.size { result[at] is :entry(_) or result[at - 1] is :unmatched(_) }
  }

  lines = log.lines()
  var reader = Reader(self), items = List<Item>()
  for at, line in lines {
    invariant identical(reader.layout, self) and reader.lines_read == at
    invariant all_lines(items) + reader.held_lines() == with_first_unmarked(lines)[..at]
    invariant if @has_message and reader.open_entry is none { items.last() is not some(:entry(_)) }

    if reader.push(line) is some(item) { items.push(item) }
  }

  if reader.flush() is some(item) { items.push(item) }
  items
}

// Reads one line, without its line ending, as a whole entry.
pub fn Layout.parse_line(self, line: Str) -> Entry? {
  claim (result is not none) == @leading_fields_parse(unmarked(line), true)
  claim if result is some(entry) {
    entry.line_number == 1 and entry.lines == [unmarked(line)] and accounts_for(@rules, entry)
  }

  open_entries.finish(@rules, try open_entries.begin(@rules.steps, without_marks(line), 1))
}

// Reads a log a line at a time, and holds only the entry that may still grow.
pub type Reader { layout: Layout, lines_read: Int = 0, open_entry: OpenEntry? = none }
  claim @lines_read >= 0
  claim if @open_entry is some(entry) {
    @layout.has_message
      and @layout.is_one_entry(entry.lines, entry.line_number)
      and entry.line_number >= 1
      and entry.line_number + entry.lines.size == @lines_read + 1
  }
  claim if @open_entry is some(entry) { has_begun_as_written(@layout.rules, entry) }

pub fn Reader.new(take layout: Layout) -> Reader {
  claim identical(result.layout, old layout) and result.lines_read == 0
  claim result.held_lines().size == 0

  Reader { layout }
}

// Takes the next line, without its line ending, and returns the item that this completes. An entry
// with a message is complete only once the next one begins, so call `flush` after the last line.
pub fn Reader.push(edit self, line: Str) -> Item? {
  spec held = (old self).held_lines()
  spec taken = if old @lines_read == 0 { unmarked(line) } else { line }

  claim identical(@layout, old @layout) and @lines_read == old @lines_read + 1
  claim if result is some(item) {
    lines_of(item) + @held_lines() == held + [taken]
      and number_of(item) == @lines_read - held.size
      and @layout.is_grouped(item)
  } else {
    @held_lines() == held + [taken]
  }

  // An entry isn't returned while a line could still join it, or held back if none could.
  claim (result is none)
    == if @layout.leading_fields_parse(taken, @lines_read == 1) {
      @layout.has_message and held.size == 0
    } else {
      held.size > 0
    }

  text = if @lines_read == 0 { without_marks(line) } else { line }
  @lines_read = @lines_read.checked_add(1) else out_of_room()
  if open_entries.begin(@layout.rules.steps, text, @lines_read) is some(entry) {
    complete = if @layout.has_message { try replace(edit @open_entry, entry) } else { entry }
    return :entry(open_entries.finish(@layout.rules, complete))
  }

  edit entry = @open_entry else return :unmatched(Line { number: @lines_read, text })
  entry.lines.push(text)
  none
}

// Returns the entry that was waiting for more lines. If more of its lines do come, they're
// unmatched.
pub fn Reader.flush(edit self) -> Item? {
  spec held = (old self).held_lines()

  // Later lines are read with the same layout, and their numbers go on from the same count.
  claim identical(@layout, old @layout) and @lines_read == old @lines_read
  claim @held_lines().size == 0
  claim if result is some(item) {
    item is :entry(_)
      and lines_of(item) == held
      and number_of(item) == @lines_read - held.size + 1
      and @layout.is_grouped(item)
  } else {
    held.size == 0
  }

  :entry(open_entries.finish(@layout.rules, try @open_entry.take()))
}

// The claims above are written in terms of these definitions.

spec fn with_first_unmarked(lines: [[u8]]) -> [[u8]] {
  if lines.size == 0 { [] } else { [unmarked(lines[0])] + lines[1..] }
}

spec fn lines_of(item: Item) -> [Text] {
  match item {
    :entry(entry) => entry.lines
    :unmatched(line) => [line.text]
  }
}

spec fn number_of(item: Item) -> Int {
  match item {
    :entry(entry) => entry.line_number
    :unmatched(line) => line.number
  }
}

spec fn all_lines(items: [Item]) -> [Text] {
  last = items.last() else return []
  all_lines(items[..items.size - 1]) + lines_of(last)
}

spec fn is_numbered(items: [Item]) -> Bool {
  last = items.last() else return true
  earlier = items[..items.size - 1]
  is_numbered(earlier) and number_of(last) == all_lines(earlier).size + 1
}

spec fn Layout.is_grouped(self, item: Item) -> Bool {
  match item {
    :entry(entry) => @is_one_entry(entry.lines, entry.line_number)
      and (@has_message or entry.lines.size == 1)
      and accounts_for(@rules, entry)
    :unmatched(line) => not @leading_fields_parse(line.text, line.number == 1)
  }
}

spec fn Layout.is_one_entry(self, lines: [Text], first_number: Int) -> Bool {
  lines.size > 0 and every at, line in lines {
    @leading_fields_parse(line, first_number == 1 and at == 0) == (at == 0)
  }
}

// This is whatever the matcher accepts, so `accepts_just_readings` says what that is.
spec fn Layout.leading_fields_parse(self, line: Str, is_first: Bool) -> Bool {
  open_entries.match_start(@rules.steps, line, is_first) is not none
}

// A line begins an entry if there's any way to read it by the layout, and only if there is.
pub proof fn accepts_just_readings(layout: Layout, written: Str, is_first: Bool, line: Str) {
  claim if line == as_read(layout.rules.steps, written, is_first)
      and open_entries.match_start(layout.rules.steps, written, is_first) returns found {
    if found is some(Beginning { fields, end: place, .. }) {
      is_stop(layout.rules.steps.list, line, place)
        and is_reading(layout.rules.steps.list, line, 0, fields, place)
    } else {
      not can_be_read(layout.rules.steps.list, line, 0, 0)
    }
  }
}

spec fn Reader.held_lines(self) -> [Text] {
  if @open_entry is some(entry) { entry.lines } else { [] }
}
