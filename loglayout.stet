// Turns the layout string that configured a logger into a parser for its output.

pub module

import ./layout/errors
import ./layout/field_types
import ./layout/steps { Step, check_separated }
import ./layout/syntax
import ./layout/values
import ./reading/entries
import ./reading/matching

pub type FieldType = field_types.FieldType
pub type LayoutError = errors.LayoutError
pub type Entry = entries.Entry
pub type NamedValue = matching.NamedValue
pub type Value = values.Value

pub type Layout { steps: List<Step> }

// Compiles a layout such as "%time [%thread] %-5level %name - %message". Each field but the message
// needs a type, and `types` may also name fields that this layout doesn't have.
pub fn compile(layout: Str, types: [(Str, FieldType)]) -> Layout fails LayoutError {
  parsed = syntax.parse(layout, types)
  check_separated(parsed)
  Layout { steps: parsed }
}

// Reads one line, without its line ending, as a whole entry.
pub fn Layout.parse_line(self, line: Str) -> Entry? {
  found = try matching.match_start(@steps, line)
  Entry { fields: found.fields, message: found.message }
}
