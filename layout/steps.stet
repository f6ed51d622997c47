// A compiled layout is a list of steps, which a line has to satisfy from left to right.
import ./errors { LayoutError }
import ./field_types { FieldType }
import ./widths { Width }

pub type Step = literal(Text) | field(Field)

pub data Field {
  name: Text,
  type: FieldType,
  width: Width = Width {},
  // If the width cuts a `one_of`, its type lists what's written, and this maps each to its choice.
  whole_choices: Map<Text, Text> = Map(),
}

pub fn Step.is_message(self) -> Bool { self is :field(field) and field.type is :message }

// Fails if a free-text field comes straight after another, since no line could show where the
// first one ends.
pub fn check_separated(steps: [Step]) {
  for at in 1..steps.size {
    :field(first) = steps[at - 1] else continue
    :field(second) = steps[at] else continue
    if first.type.is_free_text() and second.type.is_free_text() {
      fail LayoutError.adjacent_free_text(first.name, second.name)
    }
  }
}
