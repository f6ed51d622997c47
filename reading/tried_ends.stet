// Remembers where one free-text field has been made to end. What follows a field doesn't depend on
// where it began, so once it's tried from another start, it can pass over those ends at once.
import ../layout/steps { Field }
import ./cells { can_stretch }

// The ends after the byte `from`, up to `to`.
data Span { from: Size = 0, to: Size = 0 }

// A field's starts move steadily left or right, so its last two spans are enough to keep.
pub type TriedEnds { latest: Span = Span {}, earlier: Span = Span {} }

pub fn TriedEnds.new() -> TriedEnds { TriedEnds {} }

// Records that the field has grown from one end to another.
pub fn TriedEnds.add(edit self, from: Size, to: Size) {
  if not @latest.touches(from) { (@earlier, @latest) = (@latest, Span { from, to }) }
  @latest.to = max(@latest.to, to)
  if @earlier.touches(@latest.to) { @latest.to = @earlier.to }
}

// Returns how far the ends after this one are known to have been tried.
pub fn TriedEnds.reach(self, end: Size) -> Size {
  if @latest.touches(end) { @latest.to } else { end }
}

fn Span.touches(self, at: Size) -> Bool { @from <= at <= @to }

pub spec fn TriedEnds.has(self, end: Int) -> Bool {
  @latest.from < end <= @latest.to or @earlier.from < end <= @earlier.to
}

// Whether the field could grow through each span.
pub spec fn TriedEnds.is_in(self, field: Field, line: [u8]) -> Bool {
  @latest.is_in(field, line) and @earlier.is_in(field, line)
}

spec fn Span.is_in(self, field: Field, line: [u8]) -> Bool {
  @from == @to or (field.type is :text | :word and can_stretch(field, line, @from, @to))
}
