// Finds the places where one field could end, in the order in which they should be tried.

must not panic

import ../layout/columns { character_ends, column }
import ../layout/steps { Field }
import ../layout/values { Content, Value, is_value }
import ../layout/widths { Width, is_spaces }
import ./marks { Mark, after_spaces, are_marks, before_spaces, has_blank, reach }

const blanks = ascii_set(" \t")

// The bytes of a line that a field takes up, with its padding.
pub data Cell {
  start: Size,
  end: Size,
  value_start: Size,
  value_end: Size,
  // Free text can grow as far as this, and any other value was read from the text before it.
  limit: Size,
  content: Content = :text,
}

// Free text starts as short as it can be, and any other value as long as it can be.
internal fn first(field: Field, line: Str, marks: [Mark], start: Size) -> Cell? {
  proved require are_marks(marks, line) and line.is_boundary(start)
  claim if result is some(cell) { cell.is_offered(field, line) and cell.start == start }
  claim every other: Cell {
    if field.type is :text | :word and other.start == start and other.is_written(field, line) {
      result is some(cell) and (cell.end == other.end or cell.can_grow_to(field, line, other.end))
    }
  }

  claim every other: Cell {
    if other.is_choice(field, line, start) {
      result is some(cell) and other.is_at_or_after(field, line, cell)
    }
  }

  cell = try narrowest(field, line, marks, start)
  match field.type {
    :text => cell
    :word => first_word(field, line, marks, cell)
    else => longest(field, line, cell, cell.value_start) else default_value(field, line, cell)
  }
}

// Returns the cell to try if the rest of the line didn't parse after this one.
internal fn next(field: Field, line: Str, marks: [Mark], cell: Cell) -> Cell? {
  proved require are_marks(marks, line) and cell.is_offered(field, line)
  claim if result is some(other) { other.is_offered(field, line) and other.start == cell.start }
  claim if result is some(other) { other.tries_left(field, line) < cell.tries_left(field, line) }
  claim if field.type is :text | :word { is_next_wider(field, line, cell, result) }
  claim if field.type is :text | :word and result is some(other) {
    cell.can_grow_to(field, line, other.end)
  }

  claim every other: Cell {
    if other.is_choice(field, line, cell.start)
        and other.tries_left(field, line) < cell.tries_left(field, line) {
      result is some(found) and other.is_at_or_after(field, line, found)
    }
  }

  if field.type.is_free_text() { return grow(field, line, cell) }
  narrow = try narrowest(field, line, marks, cell.start)

  // A value that has padding before it can't be any shorter.
  if cell.value_start > cell.start { return longest(field, line, narrow, cell.value_start - 1) }
  shorter = try values.shortened(field, line[cell.start..cell.value_end])
  fit(field, line, narrow, cell.start, cell.start + shorter.size)
}

// Returns where the field ends, if it's a key and is written at `start` as it is when it's unset.
internal fn unset_end(field: Field, line: Str, marks: [Mark], start: Size) -> Size? {
  proved require are_marks(marks, line) and line.is_boundary(start)
  claim (result is not none) == is_unset(field, line, start)
  claim if result is some(end) { end == start + unset_size(field) and line.is_boundary(end) }

  :unset_text(text) = field.absence else return none
  padding = max(field.width.min - columns.between(text, 0, text.size), 0)
  if padding + text.size > line.size - start { return none }
  (text_start, padding_start) = match field.width.padded_side {
    :left => (start + padding, start)
    :right => (start, start + text.size)
  }

  padding_end = padding_start + padding
  if not line.bytes[text_start..].starts_with(text) { return none }
  if after_spaces(marks, line, padding_start, padding_end) < padding_end { return none }
  start + padding + text.size
}

// Returns the cell that free text has once it has grown to this end.
internal fn Cell.grown_to(self, end: Size) -> Cell {
  Cell { ..self, end, value_start: @start, value_end: end }
}

internal fn value(field: Field, line: Str, cell: Cell) -> Value? {
  proved require cell.is_in(line)
  claim if result is some(found) {
    cell.holds(field, line, found)
  } else {
    cell.content is :unknown
  }

  cell.content.value(field, line[cell.value_start..cell.value_end])
}

// Returns the narrowest cell that fits the field's width, if the line has one.
fn narrowest(field: Field, line: Str, marks: [Mark], start: Size) -> Cell? {
  proved require are_marks(marks, line) and line.is_boundary(start)
  claim if result is some(cell) { cell.is_narrowest(field.width, line) and cell.start == start }
  claim every other: Cell {
    if other.start == start and other.is_padded(field.width, line) { result is not none }
  }

  least = reach(marks, line, start, field.width.min)
  end = try least.rounded_up(line)
  limit = if field.width.max is some(max) { reach(marks, line, start, max).end } else { line.size }
  if end > limit { return none }

  // A value has no padding if there's no minimum, or if it goes past that.
  cell = Cell { start, end, value_start: start, value_end: end, limit }
  if end == start or least.short_by > 0 { return cell }
  match field.width.padded_side {
    :left => Cell { ..cell, value_start: after_spaces(marks, line, start, end) }
    :right => Cell { ..cell, value_end: before_spaces(marks, line, start, end) }
  }
}

fn first_word(field: Field, line: Str, marks: [Mark], cell: Cell) -> Cell? {
  proved require are_marks(marks, line)
  proved require field.type is :word and cell.is_narrowest(field.width, line)
  claim if result is some(word) { word.is_offered(field, line) and word.start == cell.start }

  if cell.end == cell.start { return grow(field, line, cell) }
  size = cell.value_end - cell.value_start
  if size == 0 or has_blank(marks, line, cell.value_start, cell.value_end) { return none }

  // If a padded word grew, its padding would become part of it.
  if size < cell.end - cell.start { Cell { ..cell, limit: cell.end } } else { cell }
}

// Adds one character to free text.
fn grow(field: Field, line: Str, cell: Cell) -> Cell? {
  proved require field.type is :text | :word
  proved require cell.is_offered(field, line)
    or (cell.is_narrowest(field.width, line) and cell.end == cell.start)
  claim if result is some(wider) {
    wider.is_offered(field, line)
      and wider.start == cell.start
      and wider.end > cell.end
      and wider.limit == cell.limit
      and cell.can_grow_to(field, line, wider.end)
  }

  claim is_next_wider(field, line, cell, result)

  proof character_ends(line, cell.end, cell.limit)
  (_, size) = try line.bytes[..cell.limit].decode_char(cell.end)
  if field.type is :word and blanks.has(line[cell.end]) { return none }
  cell.grown_to(cell.end + size)
}

// Finds the longest value that begins at `latest_start`. Failing that it looks further back, since
// what looks like padding may be part of a value, as in the day " 8".
fn longest(field: Field, line: Str, narrow: Cell, latest_start: Size) -> Cell? {
  proved require narrow.is_narrowest(field.width, line) and latest_start <= narrow.value_start
  claim if result is some(cell) {
    cell.is_offered(field, line) and cell.start == narrow.start and cell.value_start <= latest_start
  }

  claim every other: Cell {
    if other.is_choice(field, line, narrow.start) and other.value_start <= latest_start {
      result is some(cell) and other.is_at_or_after(field, line, cell)
    }
  }

  for value_start in reverse narrow.start..latest_start + 1 {
    // No choice begins at any of the later starts. An importer's proofs need to be told this.
    invariant every other: Cell {
      not (other.is_choice(field, line, narrow.start)
        and value_start <= other.value_start <= latest_start)
    }

    if not values.may_begin_with_spaces(field, narrow.value_start - value_start) { break }
    limit = if value_start > narrow.start { narrow.end } else { narrow.limit }
    if fit(field, line, narrow, value_start, limit) is some(cell) { return cell }
  }

  none
}

// Reads a key's default by itself, since with the digits that touch it, it may be too large to
// parse.
fn default_value(field: Field, line: Str, narrow: Cell) -> Cell? {
  proved require narrow.is_narrowest(field.width, line)
  claim if result is some(cell) { cell.is_offered(field, line) and cell.start == narrow.start }

  text = try values.default_in(field, line[narrow.start..narrow.limit])
  fit(field, line, narrow, narrow.start, narrow.start + text.size)
}

// Reads a value from between `value_start` and `limit`. It has to fill the narrowest cell, apart
// from the padding.
fn fit(field: Field, line: Str, narrow: Cell, value_start: Size, limit: Size) -> Cell? {
  proved require narrow.is_narrowest(field.width, line)
  proved require narrow.start <= value_start <= min(narrow.value_start, limit)
  proved require line.is_boundary(limit)
    and limit <= if value_start > narrow.start { narrow.end } else { narrow.limit }
  claim if result is some(cell) {
    cell.is_offered(field, line)
      and cell.start == narrow.start
      and cell.value_start == value_start
      and cell.value_end <= limit
  }

  claim every other: Cell {
    if other.is_choice(field, line, narrow.start)
        and other.value_start == value_start
        and other.value_end <= limit {
      result is some(cell) and other.is_at_or_after(field, line, cell)
    }
  }

  (content, size) = try values.read(field, line[value_start..limit])
  value_end = value_start + size
  if value_end < narrow.value_end { return none }
  Cell { ..narrow, end: max(narrow.end, value_end), value_start, value_end, limit, content }
}

// The claims above are written in terms of these definitions.

// Whether the cell holds a value of the field's type, padded as a logger would pad it.
pub spec fn Cell.is_written(self, field: Field, line: Str) -> Bool {
  @is_padded(field.width, line)
    and (field.type is not :text | :word or @is_trimmed(field.width, line))
    and line.slice(@value_start, @value_end) is some(written)
    and line.slice(@value_start, @limit) is some(room)
    and is_value(field, written, room, @content)
}

// Whether the field is a key, and the line has at `start` what a logger writes if it isn't set.
pub spec fn is_unset(field: Field, line: [u8], start: Int) -> Bool {
  end = start + unset_size(field)
  field.absence is :unset_text(text) and match field.width.padded_side {
    :left => is_spaces(line, start, end - text.size) and appears_at(line, text, end - text.size)
    :right => appears_at(line, text, start) and is_spaces(line, start + text.size, end)
  }
}

// The bytes that an unset key takes up, with its padding.
pub spec fn unset_size(field: Field) -> Int {
  :unset_text(text) = field.absence else return 0
  text.size + max(field.width.min - column(text, text.size), 0)
}

// Whether this is the cell's value. A choice that the layout cut stands for the whole one.
pub spec fn Cell.holds(self, field: Field, line: [u8], value: Value) -> Bool {
  match @content {
    :text => value is :text(text)
      and @is_in(line)
      and if field.whole_choices.get(line[@value_start..@value_end]) is some(whole) {
        text == whole
      } else {
        text == line[@value_start..@value_end]
      }
    :int(number) => value == :int(number)
    :float(number) => identical(value, :float(number))
    :time(time) => value == :time(time)
    :unknown => false
  }
}

// Whether the cell's offsets are in order, and between the line's characters.
pub spec fn Cell.is_in(self, line: [u8]) -> Bool {
  @start <= @value_start <= @value_end <= @end
    and @value_end <= @limit
    and line.is_boundary(@start)
    and line.is_boundary(@value_start)
    and line.is_boundary(@value_end)
    and line.is_boundary(@end)
    and line.is_boundary(@limit)
}

// Whether the cell fits the width, and has only spaces beside its value, which are on the padded
// side and bring it up to just the minimum.
spec fn Cell.is_padded(self, width: Width, line: [u8]) -> Bool {
  count = @columns_to(@end, line)
  @is_in(line)
    and width.min <= count <= (width.max else count)
    and (count == width.min or (@value_start == @start and @value_end == @end))
    and match width.padded_side {
      :left => is_spaces(line, @start, @value_start) and @value_end == @end
      :right => is_spaces(line, @value_end, @end) and @value_start == @start
    }
}

// Whether none of what could be padding is left in the value.
spec fn Cell.is_trimmed(self, width: Width, line: [u8]) -> Bool {
  @columns_to(@end, line) > width.min or @value_start == @value_end or match width.padded_side {
    :left => line.get(@value_start) != ' '
    :right => line.get(@value_end - 1) != ' '
  }
}

spec fn Cell.columns_to(self, end: Int, line: [u8]) -> Int {
  column(line, end) - column(line, @start)
}

// What `next` needs to know of a cell.
pub spec fn Cell.is_offered(self, field: Field, line: Str) -> Bool {
  is_padded_word = field.type is :word and @value_end - @value_start < @end - @start
  @is_written(field, line)
    and if is_padded_word {
      @limit == @end
    } else if field.type.is_free_text() {
      @has_all_room(field.width, line)
    } else {
      true
    }
}

spec fn Cell.is_narrowest(self, width: Width, line: [u8]) -> Bool {
  @is_padded(width, line)
    and @is_trimmed(width, line)
    and @has_all_room(width, line)
    and @content is :text
    and every at in @start..@end {
      if line.is_boundary(at) { @columns_to(at, line) < width.min }
    }
}

spec fn Cell.has_all_room(self, width: Width, line: [u8]) -> Bool {
  room = @columns_to(@limit, line)
  @end <= @limit
    and room <= (width.max else room)
    and (@limit == line.size or (width.max is some(max) and @columns_to(@limit + 1, line) > max))
}

// Whether a field that begins at `start` can end at `end`. Text, words and choices can end wherever
// they could have been written. For other types, it's wherever `first` and `next` say.
pub spec fn can_end(field: Field, line: Str, start: Size, end: Size) -> Bool {
  if field.type is :text | :word | :one_of(_) {
    return any cell: Cell {
      cell.start == start and cell.end == end and cell.is_written(field, line)
    }
  }

  line.is_boundary(start)
    and first(field, line, [], start) is some(cell)
    and (cell.end == end or cell.can_end_next(field, line, end))
}

// Whether a cell that comes after this one ends at `end`.
pub spec fn Cell.can_end_next(self, field: Field, line: Str, end: Size) -> Bool {
  decreases @tries_left(field, line)

  if field.type is :text | :word { return @can_grow_to(field, line, end) }
  if field.type is :one_of(_) {
    return any other: Cell {
      other.is_choice(field, line, @start)
        and other.end == end
        and other.tries_left(field, line) < @tries_left(field, line)
    }
  }

  @is_offered(field, line)
    and next(field, line, [], self) is some(other)
    and (other.end == end or other.can_end_next(field, line, end))
}

pub spec fn Cell.can_grow_to(self, field: Field, line: [u8], end: Int) -> Bool {
  end <= @limit and can_stretch(field, line, @end, end)
}

// Whether free text that ends at `from` can take in what's up to `to`, if its width allows.
pub spec fn can_stretch(field: Field, line: [u8], from: Size, to: Int) -> Bool {
  from < to
    and line.is_boundary(to)
    and (field.type is :text or every at in from..to { line[at] is not ' ' | '\t' })
}

// Whether `wider` is the cell after this one, with no end passed over.
pub spec fn is_next_wider(field: Field, line: [u8], cell: Cell, wider: Cell?) -> Bool {
  every end: Size {
    if cell.can_grow_to(field, line, end) {
      wider is some(other) and (other.end == end or other.can_grow_to(field, line, end))
    }
  }
}

// Whether this is one of the field's choices, as a logger would write it at `start`.
pub spec fn Cell.is_choice(self, field: Field, line: Str, start: Size) -> Bool {
  field.type is :one_of(_) and @start == start and @is_written(field, line)
}

// Whether this ends where `cell` does, or else is tried after it.
pub spec fn Cell.is_at_or_after(self, field: Field, line: [u8], cell: Cell) -> Bool {
  @end == cell.end or @tries_left(field, line) < cell.tries_left(field, line)
}

// The most cells that can come after this one.
pub spec fn Cell.tries_left(self, field: Field, line: [u8]) -> Int {
  claim result >= 0

  if field.type.is_free_text() { return max(line.size - @end, 0) }
  if @value_start > @start { line.size + @value_start } else { @value_end }
}

// Marks only save time.
pub proof fn first_needs_no_marks(field: Field, line: Str, marks: [Mark], start: Size) {
  require are_marks(marks, line), line.is_boundary(start)
  claim identical(first(field, line, marks, start), first(field, line, [], start))
}

pub proof fn next_needs_no_marks(field: Field, line: Str, marks: [Mark], cell: Cell) {
  require are_marks(marks, line), cell.is_offered(field, line)
  claim identical(next(field, line, marks, cell), next(field, line, [], cell))
}
