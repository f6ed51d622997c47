// Gives each name in a layout its meaning, and each field its type.

must not panic

import ./errors { LayoutError }
import ./field_types { FieldType }
import ./standard_names { Standard, standard_field }
import ./steps { Absence, Field }

const message_names = ["message", "msg", "m"]
const context_names = ["X", "mdc", "MDC"]
const stack_trace_names = ["ex", "exception", "throwable", "xEx", "xException", "xThrowable", "wEx"]

internal const color_names = [
  "highlight", "clr", "style",
  "black", "red", "green", "yellow", "blue", "magenta", "cyan", "white", "gray",
  "boldBlack", "boldRed", "boldGreen", "boldYellow", "boldBlue", "boldMagenta", "boldCyan",
  "boldWhite", "boldGray",
]

// The caller's types, and the names of all the layout's keys.
internal data Names { types: Map<Text, FieldType>, keys: Set<Text> }

internal type Meaning = line_break | stack_trace | key(Field) | field(Field)

// Whether a bracket after this word opens a color group. The parser asks this before `meaning`,
// since a group's braces aren't options.
internal fn Names.is_color(self, word: Str) -> Bool {
  color_names.has(word) and @overriding_type(word) is none
}

// Returns what the word after a % means. The first of these rules that applies decides.
internal fn Names.meaning(self, word: Str, options: [Str], has_line_ended: Bool) -> Meaning {
  if @overriding_type(word) is some(type) { return :field(Field { name: word, type }) }
  if word == "n" { return :line_break }
  if has_line_ended and stack_trace_names.has(word) { return :stack_trace }
  if message_names.has(word) { return :field(Field { name: word, type: :message }) }
  if standard_field(word) is some(standard) { return :field(@standard(standard, word, options)) }

  // Even a key's type counts from here on.
  if @types.get(word) is some(type) { return :field(Field { name: word, type }) }
  if context_names.has(word) and options.first() is some(option) and not option.is_empty() {
    return :key(@key(option))
  }

  fail LayoutError.missing_type(word)
}

// Returns the type that takes the place of a name's own meaning. A key's type never does.
fn Names.overriding_type(self, name: Str) -> read FieldType? {
  if @keys.has(name) { none } else { @types.get(name) }
}

// The field has its full name, however `word` spells it.
fn Names.standard(self, standard: Standard, word: Str, options: [Str]) -> Field {
  if @overriding_type(standard.name) is some(type) { return Field { name: standard.name, type } }

  // An option can respell the levels, and then every entry would be buried.
  if standard is :level and options.any(option => not option.is_empty()) {
    fail LayoutError.missing_type(word)
  }

  absence: Absence = if standard is :line { :question_mark } else { :impossible }
  Field { name: standard.name, type: standard.type(), absence }
}

// %X{user:-nobody} is the field "user", which is written as "nobody" if it isn't set.
fn Names.key(self, option: Str) -> Field {
  (name, default_text) = option.cut_text(":-")
  type = @types.get(name) else :text
  if type is :text | :message { return Field { name, type } }
  Field { name, type, absence: :unset_text(default_text else "") }
}
