// A time's date or padding may be left out, so the usual reading of a line can give it to the text
// before the time. This finds such a loss, and holds another search to the bytes that go together.

must not panic

import ../layout/steps { Field }
import ./cells { Cell }

// The bytes of an entry from the start of what a time lost, up to and with the first that it kept.
pub data Span {
  start: Size,
  end: Size,
  // Whether the time came before the message.
  is_leading: Bool,
}

// Where a line that's being searched lies in its entry.
pub data Window {
  // The entry, at least as far as the line's end.
  text: Str,
  line_start: Size = 0,
  // Each of these has to be in one time.
  held: [Span] = [],
}

// Returns what the cell lost, if it's a time and its own start comes straight before it.
internal fn Window.lost_by(self, field: Field, cell: Cell, is_leading: Bool) -> Span? {
  if cell.content is not :time(_) { return none }
  before = try @text.slice(0, @line_start + cell.value_start)
  written = try @text.slice(before.size, @line_start + cell.value_end)
  start = try field.time_format.whole_start(before, written)
  if start >= @line_start + cell.start or written.is_empty() { return none }
  Span { start, end: before.size + 1, is_leading }
}

// Whether the cell has any of the span's bytes.
internal fn Window.overlaps(self, cell: Cell, span: Span) -> Bool {
  @line_start + cell.start < span.end and span.start < @line_start + cell.end
}

// Whether the cell is a time that begins with the span.
internal fn Window.takes(self, cell: Cell, span: Span) -> Bool {
  cell.content is :time(_)
    and @line_start + cell.start <= span.start <= @line_start + cell.value_start < span.end
    and span.end <= @line_start + cell.value_end
}
