// Measures text in columns, which are what Java counts for a width. A character above U+FFFF takes
// two, and any other takes one.

must not panic

// How far whole characters get toward a column. They fall short of it if the text ends first, or if
// it's in the middle of a character.
pub data Reach { end: Size, short_by: Size }

// Goes `count` columns on from the byte `start`.
pub fn reach(text: [u8], start: Size, count: Size) -> Reach {
  require start <= text.size
  claim start <= result.end and result.is_toward(text, column(text, start) + count)

  var left = count
  for at in start..text.size {
    left = Size.of(left - columns_begun(text[at])) else return Reach { end: at, short_by: left }
  }

  Reach { end: text.size, short_by: left }
}

// Counts the columns from one byte to another.
pub fn between(text: [u8], start: Size, end: Size) -> Size {
  require start <= end <= text.size
  claim result == column(text, end) - column(text, start)

  var count = 0
  for at in start..end { count += columns_begun(text[at]) }

  count
}

// Returns the first end that isn't short of the column, if the text has one.
pub fn Reach.rounded_up(self, text: Str) -> Size? {
  spec goal = column(text, @end) + @short_by

  claim if @is_toward(text, goal) {
    if result is some(end) {
      @end <= end
        and text.is_boundary(end)
        and goal <= column(text, end)
        and (goal == column(text, end)) == (@short_by == 0)
        and every at in 0..end {
          if text.is_boundary(at) { column(text, at) < goal }
        }
    } else {
      column(text, text.size) < goal
    }
  }

  if @short_by == 0 { return @end }
  proof if text.is_boundary(@end) { character_ends(text, @end, text.size) }
  @end + (try text.bytes.decode_char(@end)).1
}

// A character's columns are counted at its first byte.
table columns_begun(byte: u8) -> Size {
  0x80..=0xbf => 0
  0xf0..=0xff => 2
  else        => 1
}

// The columns of the characters that begin before a byte.
pub spec fn column(text: [u8], at: Int) -> Int {
  opaque

  claim 0 <= result <= 2 * max(at, 0)

  if at <= 0 { 0 } else { column(text, at - 1) + columns_at(text, at - 1) }
}

// UTF-8 takes four bytes for just the characters above U+FFFF.
spec fn columns_at(text: [u8], at: Int) -> Int {
  if at >= text.size or not text.is_boundary(at) { return 0 }
  if utf8_width(text[at]) == 4 { 2 } else { 1 }
}

pub spec fn Reach.is_toward(self, text: [u8], goal: Int) -> Bool {
  text.is_boundary(@end)
    and column(text, @end) + @short_by == goal
    and (@end == text.size or @short_by < columns_at(text, @end))
}

pub proof fn columns_rise(text: [u8], start: Int, end: Int) {
  about column(text, start), column(text, end)
  claim if 0 <= start < end {
    column(text, start) + columns_at(text, start) <= column(text, end)
  }

  if 0 <= start < end { columns_rise(text, start, end - 1) }
}

pub proof fn character_ends(line: [u8], at: Int, limit: Int) {
  require is_utf8(line), line.is_boundary(at), line.is_boundary(limit)
  claim if at < limit {
    end = at + utf8_width(line[at])
    utf8_whole(line[..limit], at)
      and line.is_boundary(end)
      and every inside in at + 1..end { line[inside] >= 128 and not line.is_boundary(inside) }
  }

  if at >= limit { return }
}
