// Reads one value of a field's type.

must not panic

import ../times/times { Time }
import ./steps { Field }

pub type Value = text(Text) | int(Int) | float(F64) | time(Time)

pub Value is Shown {
  fn text(self) -> Text {
    match self {
      :text(text) => text
      :int(number) => "{number}"
      :float(number) => "{number}"
      :time(time) => "{time}"
    }
  }
}

const digits = ascii_set("0123456789")

// An F64 that's written out exactly takes at most this many bytes. Looking no further keeps a line
// that is all digits from being scanned again from each of them.
const longest_number = 1077

// What a field holds. Text isn't copied out of a line until the whole line has matched.
pub type Content = text | int(Int) | float(F64) | time(Time) | unknown

// Returns the longest value that `text` begins with, and its size. Free text has no size of its
// own, so there's none for that.
pub fn read(field: Field, text: Str) -> (Content, Size)? {
  claim if result is some((content, size)) {
    text.slice(0, size) is some(written) and is_value(field, written, text, content)
  }

  claim if field.type is :one_of(choices) {
    every choice in choices {
      if text.starts_with(choice) { result is some((_, size)) and choice.size <= size }
    }
  }

  claim if result is some((_, size)) { text.is_boundary(size) }

  match field.type {
    :text | :word | :message => none
    :int if field.absence is :question_mark and text.starts_with("?") => (:unknown, 1)
    :int => {
      number = try number_in(text, integer_size)
      (:int(try number.to_int()), number.size)
    }
    :float => {
      number = try number_in(text, float_size)
      (:float(try number.to_float()), number.size)
    }
    :one_of(choices) => (:text, try measure_choice(choices, text))
    :time => {
      (time, size) = try field.time_format.read(text)
      (:time(time), size)
    }
    :custom(size_of) => {
      value = try text.slice(0, try size_of(text))
      if value.is_empty() and field.is_separator { none } else { (:text, value.size) }
    }
  }
}

// Returns the part of a value in which to look for a shorter one, such as WARN in WARNING. A number
// or a time gives up a run of digits whole, since cutting one would turn it into two others. Only
// a key's default may end inside the run.
pub fn shortened(field: Field, value: Str) -> Str? {
  from value
  claim if result is some(part) { part.size < value.size and value.is_boundary(part.size) }
  claim if field.type is :one_of(_) {
    every size in 0..value.size {
      if value.is_boundary(size) { result is some(part) and size <= part.size }
    }
  }

  if field.type is :custom(_) { return none }

  var shorter = value
  last = try shorter.next_back()
  is_in_number = last.is_digit() and field.type is not :one_of(_)
  if not is_in_number { return shorter }
  before_digits = shorter.trim_end_chars(digits)
  if default_in(field, shorter) is some(text) and text.size > before_digits.size { return text }
  before_digits
}

// Returns the default that `text` begins with, if the field is a key that's a number or a time.
pub fn default_in(field: Field, text: Str) -> Str? {
  from text

  :unset_text(unset) = field.absence else return none
  if field.type is :int | :float | :time and text.starts_with(unset) {
    text[..unset.size]
  } else {
    none
  }
}

// Returns false if no value of the field's type begins with this many spaces.
pub fn may_begin_with_spaces(field: Field, count: Size) -> Bool {
  count == 0 or match field.type {
    :word | :int | :float => false
    :one_of(choices) => choices.any(choice => count <= choice.size)
    // No part of a format takes more than one space.
    :time => field.time_format.shape is :pattern(parts) and count <= parts.size
    :text | :message | :custom(_) => true
  }
}

// `text` is the value as it was written. Returns none if the logger didn't know it.
pub fn Content.value(self, field: Field, text: Str) -> Value? {
  match self {
    :text => :text(field.whole_choices.get(text) else text)
    :int(number) => :int(number)
    :float(number) => :float(number)
    :time(time) => :time(time)
    :unknown => none
  }
}

fn measure_choice(choices: [Text], text: Str) -> Size? {
  claim if result is some(size) { text.is_boundary(size) and choices.has(text[..size]) }
  claim every choice in choices {
    if text.starts_with(choice) { result is some(size) and choice.size <= size }
  }

  var longest: Size? = none
  for choice in choices {
    if text.starts_with(choice) { longest = max(choice.size, longest else 0) }
  }

  longest
}

// Returns as much of the text as looks like a number.
inline fn number_in(text: Str, size_of: fn([u8]) -> Size) -> Str? {
  size = size_of(text.bytes.first_items(longest_number + 1))
  if size <= longest_number { text.slice(0, size) } else { none }
}

fn integer_size(text: [u8]) -> Size {
  text.skip(if text.first() is some('+' | '-') { 1 } else { 0 }, digits)
}

// A dot or an e with no digits after it is left for whatever follows the number.
fn float_size(text: [u8]) -> Size {
  var size = integer_size(text)
  if text[size..] is ['.', '0'..='9', ..] { size = text.skip(size + 1, digits) }
  if text[size..] is ['e' | 'E', '0'..='9', ..] | ['e' | 'E', '+' | '-', '0'..='9', ..] {
    size = text.skip(size + 2, digits)
  }

  size
}

// Whether `written` is a value of the field's type, and means `content`. A time's format and a
// caller's function say for themselves where a value ends, given the `room` that begins with it.
pub spec fn is_value(field: Field, written: Str, room: Str, content: Content) -> Bool {
  match field.type {
    :text => content is :text
    :word => content is :text
      and written.size > 0
      and every byte in written.bytes { byte is not ' ' | '\t' }
    :message => false
    :int => (content is :int(number) and parsed_int(written) == number)
      or (content is :unknown and field.absence is :question_mark and written == "?")
    :float =>
      content is :float(number) and written.to_float() is some(parsed) and identical(parsed, number)
    :one_of(choices) => content is :text and choices.has(written)
    :time => content is :time(time)
      and field.time_format.read(room) is some((found, size))
      and found == time
      and size == written.size
    :custom(size_of) => content is :text
      and size_of(room) == written.size
      and (written.size > 0 or not field.is_separator)
  }
}
