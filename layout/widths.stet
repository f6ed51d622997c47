// How a logger pads and cuts a field, as in %-15.15thread. Widths count characters, and not bytes.

pub type Side = left | right

pub data Width {
  min: Size = 0,
  max: Size? = none,
  padded_side: Side = :left,
  cut_side: Side = :left,
} where (max else min) >= min

// Returns what the logger writes of a value, before it's padded.
pub fn Width.cut(self, value: Str) -> Str {
  from value

  max = @max else return value
  match @cut_side {
    :left => value[value.first_chars(value.char_count() - max).size..]
    :right => value.first_chars(max)
  }
}

// Returns where the value starts and ends in what the logger wrote. A value that's wider than the
// minimum wasn't padded, so its spaces are its own.
pub fn Width.value_range(self, written: Str) -> (Size, Size) {
  claim if written.char_count() <= @min {
    match @padded_side {
      :left => result.1 == written.size
        and is_spaces(written, 0, result.0)
        and written.get(result.0) != ' '
      :right => result.0 == 0
        and is_spaces(written, result.1, written.size)
        and written.get(result.1 - 1) != ' '
    }
  }

  claim result.0 <= result.1 and written.is_boundary(result.0) and written.is_boundary(result.1)

  proof count_between(written, 0, written.first_chars(@min).size)
  if written.first_chars(@min).size < written.size { return (0, written.size) }
  match @padded_side {
    :left => (written.skip(0, " "), written.size)
    :right => (0, written.trim_end_chars(" ").size)
  }
}

// The sizes that the start of some text may have, in bytes.
pub data Sizes { least: Size, most: Size }

// Returns the sizes that are left once `count` bytes are taken off the start.
pub fn Sizes.after(self, count: Size) -> Sizes? {
  Sizes { least: max(@least - count, 0), most: try Size.of(@most - count) }
}

// Returns how much of the start of `text` could be one value with its padding, or none if it's too
// short. Java counts a character such as an emoji as two, and so pads it less.
pub fn Width.sizes_in(self, text: Str) -> Sizes? {
  var rest = text, count = 0
  while count < @min {
    count += if (try rest.next_char()).utf8_size() == 4 { 2 } else { 1 }
  }

  widest = if @max is some(max) { text.first_chars(max) } else { text }
  Sizes { least: text.size - rest.size, most: widest.size }
}

pub fn Width.unpadded(self, written: Str) -> Str {
  from written

  (start, end) = @value_range(written)
  written[start..end]
}

pub spec fn is_spaces(text: [u8], start: Int, end: Int) -> Bool {
  0 <= start and end <= text.size and every at in start..end { text[at] == ' ' }
}

// The number of characters that begin before a byte.
pub spec fn column(line: [u8], at: Int) -> Int {
  opaque

  line[..at.clamp(0, line.size)].char_count()
}

pub proof fn count_between(line: [u8], start: Int, end: Int) {
  require 0 <= start <= end <= line.size
  claim line[start..end].char_count() == column(line, end) - column(line, start)

  if start < end { count_between(line, start, end - 1) }
}

pub proof fn columns_rise(line: [u8], start: Int, end: Int) {
  about column(line, start), column(line, end)
  claim if 0 <= start <= end <= line.size {
    0 <= column(line, end) - column(line, start) <= end - start
  }

  claim if start < end <= line.size and line.is_boundary(start) {
    column(line, start) < column(line, end)
  }

  if 0 <= start < end <= line.size { columns_rise(line, start, end - 1) }
}
