// A compiled layout is a list of steps, which a line has to satisfy from left to right.
import ../times/formats { TimeFormat }
import ./errors { LayoutError }
import ./field_types { FieldType }
import ./widths { Width }

pub type Step =
  | literal(Text)
  | field(Field)
  // The next `size` steps may be left out together.
  | optional(size: Size)

pub data Field {
  name: Text,
  type: FieldType,
  width: Width = Width {},
  time_format: TimeFormat = :iso,
  // If the width cuts a `one_of`, its type lists what's written, and this maps each to its choice.
  whole_choices: Map<Text, Text> = Map(),
}

pub fn Step.is_message(self) -> Bool { self is :field(field) and field.type is :message }

// Fails if a free-text field can come straight after another, since no line could show where the
// first one ends.
pub fn check_separated(steps: [Step]) {
  for at, step in steps {
    :field(first) = step else continue
    if not first.type.is_free_text() { continue }
    if opening_fields(steps[at + 1..]).first_where(next => next.type.is_free_text())
        is some(second) {
      fail LayoutError.adjacent_free_text(first.name, second.name)
    }
  }
}

// Returns the fields that these steps can begin with, as their optional parts come and go.
pub fn opening_fields(steps: [Step]) -> List<Field> {
  var fields = List<Field>(), reached = Set.of([0])
  for at, step in steps {
    if not reached.has(at) { continue }
    match step {
      :literal(_) => {}
      :field(field) => fields.push(field)
      :optional(size) => reached.extend([at + 1, at + 1 + size])
    }
  }

  fields
}
