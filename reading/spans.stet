// A time's date or padding may be left out, so the usual reading of a line can give it to the text
// before the time. This finds such a loss, and holds another search to the bytes that go together.

must not panic

import ../layout/steps { Field }
import ./cells { Cell }

// The bytes of an entry from the start of what a time lost, up to and with the first that it kept.
pub data Span {
  start: Size,
  end: Size,
  // Whether the time came before the message.
  is_leading: Bool,
}

// A stretch of an entry, such as a line that's being searched. A span counts its bytes from the
// start of the entry, and a cell counts them from the start of the window.
pub type Window { pub readonly text: Str, entry: Str, start: Size }
  claim @start + @text.size <= @entry.size

// `entry` may be just the entry's first line.
internal fn Window.new(entry: Str) -> Window {
  claim result.text == entry

  Window { text: entry, entry, start: 0 }
}

// Returns the window on these bytes of the text.
internal fn Window.part(self, start: Size, end: Size) -> Window {
  require start <= end and @text.is_boundary(start) and @text.is_boundary(end)
  claim result.text == @text[start..end]

  Window { text: @text[start..end], entry: @entry, start: @start + start }
}

// Returns what the cell lost, if it's a time and its own start comes straight before it.
internal fn Window.lost_by(self, field: Field, cell: Cell, is_leading: Bool) -> Span? {
  if cell.content is not :time(_) { return none }
  before = try @entry.slice(0, @start + cell.value_start)
  written = try @entry.slice(before.size, @start + cell.value_end)
  start = try field.time_format.whole_start(before, written)
  if start >= @start + cell.start or written.is_empty() { return none }
  Span { start, end: before.size + 1, is_leading }
}

// Whether the span begins before this byte of the window.
internal fn Window.has_passed(self, at: Size, span: Span) -> Bool { span.start < @start + at }

// Whether the cell has any of the span's bytes.
internal fn Window.overlaps(self, cell: Cell, span: Span) -> Bool {
  @start + cell.start < span.end and span.start < @start + cell.end
}

// Whether the cell is a time that begins with the span.
internal fn Window.takes(self, cell: Cell, span: Span) -> Bool {
  cell.content is :time(_)
    and @start + cell.start <= span.start <= @start + cell.value_start < span.end
    and span.end <= @start + cell.value_end
}
