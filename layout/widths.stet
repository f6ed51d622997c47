// How a logger pads and cuts a field, as in %-15.15thread. Widths count columns, and not bytes.
import ./columns { reach }

pub type Side = left | right

pub data Width {
  min: Size = 0,
  max: Size? = none,
  padded_side: Side = :left,
  cut_side: Side = :left,
} where (max else min) >= min

// Returns what the logger writes of a value, before it's padded. Java writes a ? for half of a
// character.
pub fn Width.cut(self, value: Str) -> Text {
  max = @max else return value
  excess = Size.of(value.utf16_size() - max) else return value
  match @cut_side {
    :left => {
      dropped = reach(value, 0, excess)
      rest = value[dropped.end..]
      if dropped.short_by == 0 { rest } else { "?" + rest[rest.first_chars(1).size..] }
    }
    :right => {
      kept = reach(value, 0, max)
      value[..kept.end] + if kept.short_by == 0 { "" } else { "?" }
    }
  }
}

// The sizes that the start of some text may have, in bytes.
pub data Sizes { least: Size, most: Size }

// Returns the sizes that are left once `count` bytes are taken off the start.
pub fn Sizes.after(self, count: Size) -> Sizes? {
  Sizes { least: max(@least - count, 0), most: try Size.of(@most - count) }
}

// Returns how much of the start of `text` could be one value with its padding, or none if it's too
// short.
pub fn Width.sizes_in(self, text: Str) -> Sizes? {
  most = if @max is some(max) { reach(text, 0, max).end } else { text.size }
  Sizes { least: try reach(text, 0, @min).rounded_up(text), most }
}

// `written` is no wider than the minimum. Text that's wider wasn't padded, so its spaces are its
// own.
pub fn Width.unpadded(self, written: Str) -> Str {
  from written

  match @padded_side {
    :left => written[written.skip(0, " ")..]
    :right => written.trim_end_chars(" ")
  }
}

pub spec fn is_spaces(text: [u8], start: Int, end: Int) -> Bool {
  0 <= start and end <= text.size and every at in start..end { text[at] == ' ' }
}
