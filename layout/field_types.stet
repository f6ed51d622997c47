// The types that a caller can give a layout's fields.

pub type FieldType =
  // Any text, even none. It ends at the first place from which the rest of the line parses.
  | text
  // Like text, but it isn't empty and has no spaces or tabs.
  | word
  // The text that takes the rest of the line, and the lines after it. A layout has at most one.
  | message
  // A decimal integer that fits in an Int, with an optional sign.
  | int
  // A decimal number, such as 12, -0.5 or 1e-3.
  | float
  // One of these texts, spelled exactly.
  | one_of(List<Text>)
  // A time in the format that the layout gives, as in %time{HH:mm:ss}. With no format, it's an
  // ISO 8601 time, with or without its date, fraction and offset.
  | time
  // A type of the caller's own, whose value is its text. The function is given the rest of the
  // line, and returns how many bytes of it the value takes, or none if it doesn't begin with one. A
  // size that's past the end or inside a character counts as none, so no line can make it panic.
  // So does a size of 0, if the field isn't padded and free text could touch across it.
  | custom(fn(Str) -> Size?)

// Nothing in a free-text value says where it ends, so what follows it in the layout has to.
pub fn FieldType.is_free_text(self) -> Bool { self is :text | :word | :message }
