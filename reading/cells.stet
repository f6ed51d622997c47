// Finds the places where one field could end, in the order in which they should be tried.
import ../layout/steps { Field }
import ../layout/values { Value }

const blanks = ascii_set(" \t")

// The bytes of a line that a field takes up.
pub data Cell { start: Size, end: Size }

// Free text starts as short as it can be, and any other value as long as it can be.
pub fn first(field: Field, line: Str, start: Size) -> Cell? {
  empty = Cell { start, end: start }
  match field.type {
    :text => empty
    :word => next(field, line, empty)
    else => Cell { start, end: start + try values.measure(field.type, line[start..]) }
  }
}

// Returns the cell to try if the rest of the line didn't parse after this one.
pub fn next(field: Field, line: Str, cell: Cell) -> Cell? {
  if not field.type.is_free_text() {
    size = try values.measure_shorter(field.type, line[cell.start..cell.end])
    return Cell { ..cell, end: cell.start + size }
  }

  (_, size) = try line.decode_char(cell.end)
  if field.type is :word and blanks.has(line[cell.end]) { return none }
  Cell { ..cell, end: cell.end + size }
}

pub fn value(field: Field, line: Str, cell: Cell) -> Value {
  values.convert(field.type, line[cell.start..cell.end])
}
