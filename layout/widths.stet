// How a logger pads and cuts a field, as in %-15.15thread. Widths count characters, and not bytes.

pub type Side = left | right

pub data Width {
  min: Size = 0,
  max: Size? = none,
  padded_side: Side = :left,
  cut_side: Side = :left,
}

// Returns what the logger writes of a value, before it's padded.
pub fn Width.cut(self, value: Str) -> Str {
  from value

  max = @max else return value
  match @cut_side {
    :left => value[value.first_chars(value.char_count() - max).size..]
    :right => value.first_chars(max)
  }
}

// Returns where the value starts and ends in what the logger wrote. A value that's wider than the
// minimum wasn't padded, so its spaces are its own.
pub fn Width.value_range(self, written: Str) -> (Size, Size) {
  claim result.0 <= result.1 and written.is_boundary(result.0) and written.is_boundary(result.1)

  if written.first_chars(@min).size < written.size { return (0, written.size) }
  match @padded_side {
    :left => (written.skip(0, " "), written.size)
    :right => (0, written.trim_end_chars(" ").size)
  }
}

pub fn Width.unpadded(self, written: Str) -> Str {
  from written

  (start, end) = @value_range(written)
  written[start..end]
}
