// Reads one value of a field's type.
import ../times/times { Time }
import ./steps { Field }

pub type Value = text(Text) | int(Int) | float(F64) | time(Time)

pub Value is Shown {
  fn text(self) -> Text {
    match self {
      :text(text) => text
      :int(number) => "{number}"
      :float(number) => "{number}"
      :time(time) => "{time}"
    }
  }
}

const digits = ascii_set("0123456789")

// An F64 that's written out exactly takes at most this many bytes. Looking no further keeps a line
// that is all digits from being scanned again from each of them.
const longest_number = 1077

// Returns the size of the longest value that `text` begins with.
pub fn measure(field: Field, text: Str) -> Size? {
  match field.type {
    :text | :word | :message => panic("free text has no size of its own")
    :int => measure_number(text, integer_size, number => number.to_int() is not none)
    :float => measure_number(text, float_size, number => number.to_float() is not none)
    :one_of(choices) => measure_choice(choices, text)
    :time => (try field.time_format.read(text)).1
    :custom(size_of) => {
      size = try size_of(text)
      if not text.is_boundary(size) { panic("a custom field type returned an impossible size") }
      size
    }
  }
}

// Returns the size of the next longest value that `value` begins with, such as WARN in WARNING.
// A number or a time gives up a run of digits whole, since cutting one would turn it into two
// others.
pub fn measure_shorter(field: Field, value: Str) -> Size? {
  if field.type is :custom(_) { return none }

  var shorter = value
  last = try shorter.next_back()
  is_in_number = last.is_digit() and field.type is not :one_of(_)
  measure(field, if is_in_number { shorter.trim_end_chars(digits) } else { shorter })
}

// Converts text that is known to be one whole value.
pub fn convert(field: Field, text: Str) -> Value {
  match field.type {
    :text | :word | :message | :custom(_) => :text(text)
    :one_of(_) => :text(field.whole_choices.get(text) else text)
    :int => :int(text.to_int() else panic("an integer that was measured parses"))
    :float => :float(text.to_float() else panic("a number that was measured parses"))
    :time => :time((field.time_format.read(text) else panic("a time that was measured parses")).0)
  }
}

fn measure_choice(choices: [Text], text: Str) -> Size? {
  var longest: Size? = none
  for choice in choices {
    if text.starts_with(choice) { longest = max(choice.size, longest else 0) }
  }

  longest
}

fn measure_number(text: [u8], size_of: fn([u8]) -> Size, is_valid: fn([u8]) -> Bool) -> Size? {
  size = size_of(text.first_items(longest_number + 1))
  if size <= longest_number and is_valid(text[..size]) { size } else { none }
}

fn integer_size(text: [u8]) -> Size {
  text.skip(if text.first() is some('+' | '-') { 1 } else { 0 }, digits)
}

// A dot or an e with no digits after it is left for whatever follows the number.
fn float_size(text: [u8]) -> Size {
  var size = integer_size(text)
  if text[size..] is ['.', '0'..='9', ..] { size = text.skip(size + 1, digits) }
  if text[size..] is ['e' | 'E', '0'..='9', ..] | ['e' | 'E', '+' | '-', '0'..='9', ..] {
    size = text.skip(size + 2, digits)
  }

  size
}
