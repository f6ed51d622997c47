// How a logger pads and cuts a field, as in %-15.15thread. Widths count columns, and not bytes.
import ./columns { reach }

pub type Side = left | right

pub data Width {
  min: Size = 0,
  max: Size? = none,
  padded_side: Side = :left,
  cut_side: Side = :left,
} where (max else min) >= min

// Returns what the logger writes of a value, before it's padded. Java writes a ? for half of a
// character.
pub fn Width.cut(self, value: Str) -> Text {
  max = @max else return value
  excess = Size.of(value.utf16_size() - max) else return value
  match @cut_side {
    :left => {
      dropped = reach(value, 0, excess)
      rest = value[dropped.end..]
      if dropped.short_by == 0 { rest } else { "?" + rest[rest.first_chars(1).size..] }
    }
    :right => {
      kept = reach(value, 0, max)
      value[..kept.end] + if kept.short_by == 0 { "" } else { "?" }
    }
  }
}

// Returns where the value starts and ends in text that's no wider than the minimum. Any that's
// wider wasn't padded, so its spaces are its own.
pub fn Width.value_range(self, written: Str) -> (Size, Size) {
  claim match @padded_side {
    :left =>
      result.1 == written.size and is_spaces(written, 0, result.0) and written.get(result.0) != ' '
    :right => result.0 == 0
      and is_spaces(written, result.1, written.size)
      and written.get(result.1 - 1) != ' '
  }

  claim result.0 <= result.1 and written.is_boundary(result.0) and written.is_boundary(result.1)

  match @padded_side {
    :left => (written.skip(0, " "), written.size)
    :right => (0, written.trim_end_chars(" ").size)
  }
}

// The sizes that the start of some text may have, in bytes.
pub data Sizes { least: Size, most: Size }

// Returns the sizes that are left once `count` bytes are taken off the start.
pub fn Sizes.after(self, count: Size) -> Sizes? {
  Sizes { least: max(@least - count, 0), most: try Size.of(@most - count) }
}

// Returns how much of the start of `text` could be one value with its padding, or none if it's too
// short.
pub fn Width.sizes_in(self, text: Str) -> Sizes? {
  most = if @max is some(max) { reach(text, 0, max).end } else { text.size }
  Sizes { least: try reach(text, 0, @min).rounded_up(text), most }
}

pub fn Width.unpadded(self, written: Str) -> Str {
  from written

  (start, end) = @value_range(written)
  written[start..end]
}

pub spec fn is_spaces(text: [u8], start: Int, end: Int) -> Bool {
  0 <= start and end <= text.size and every at in start..end { text[at] == ' ' }
}
