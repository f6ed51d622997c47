// A compiled layout is a list of steps, which a line has to satisfy from left to right.
import ../times/formats { TimeFormat }
import ./errors { LayoutError }
import ./field_types { FieldType }
import ./widths { Width }

pub type Step =
  | literal(Text)
  | field(Field)
  // The next `size` steps may be left out together.
  | optional(size: Size)

pub data Field {
  name: Text,
  type: FieldType,
  width: Width = Width {},
  absence: Absence = :impossible,
  // Each of the rest is for one type, and goes with any absence that the type can have.
  time_format: TimeFormat = TimeFormat {},
  // If the width cuts a `one_of`, its type lists what's written, and this maps each to its choice.
  whole_choices: Map<Text, Text> = Map(),
  // Whether this is a custom field whose value can't be empty, since free text could then touch.
  is_separator: Bool = false,
}

// What a logger writes for a field when it has no value for it.
pub type Absence =
  // Whatever is written is a value. This covers a key that's text or the message.
  | impossible
  // The field is a line number, and a ? stands where its digits would.
  | question_mark
  // The field is a key, and this is its default or else nothing, cut but not yet padded.
  | unset_text(Text)
  // The field is a key that would be written as nothing, so the logger leaves out the %notEmpty
  // part that it's alone in. Wherever that part is taken, the key has a value.
  | part_left_out

pub fn Step.is_message(self) -> Bool { self is :field(field) and field.type is :message }

pub fn Step.with_message_as_text(self) -> Step {
  if self is :field(field) and @is_message() {
    :field(Field { ..field, type: :text, absence: :impossible })
  } else {
    self
  }
}

// Whether there's a field from `start` on that isn't in an optional part.
pub fn requires_field(steps: [Step], start: Size) -> Bool {
  claim result == always_has_field(steps, start)

  var at: Int = start
  while steps.get(at) is some(step) {
    match step {
      :literal(_) => at += 1
      :field(_) => return true
      :optional(size) => at += 1 + size
    }
  }

  false
}

// Fails if a free-text field can come straight after another, since no line could show where the
// first one ends.
pub fn check_separated(steps: [Step]) {
  claim succeeds == is_separated(steps)

  for at, step in steps {
    invariant every earlier in 0..at { is_separated_at(steps, earlier) }

    :field(first) = step else continue
    if not first.type.is_free_text() { continue }
    followers = opening_fields(steps, at + 1)
    if followers.first_where(((_, next)) => next.type.is_free_text()) is some((_, second)) {
      fail LayoutError.adjacent_free_text(first.name, second.name)
    }
  }
}

// Returns the steps of the unpadded custom fields that, by being empty, could let two free-text
// fields touch.
pub fn separators(steps: [Step]) -> List<Size> {
  var after_free_text = Set<Size>()
  for at, step in steps {
    if not (step is :field(first) and first.type.is_free_text()) { continue }
    for (next, field) in opening_fields(steps, at + 1) {
      if field.type is :custom(_) and field.can_vanish() { after_free_text.add(next) }
    }
  }

  after_free_text.keys()
    .filter(at => opening_fields(steps, at).any(((_, field)) => field.type.is_free_text()))
}

// Whether this is a key that adds nothing to a line when it's unset, with or without its part.
pub fn Field.is_nothing_when_unset(self) -> Bool {
  @width.min == 0 and @absence is :unset_text("") | :part_left_out
}

// Whether the steps on either side of this field can touch, because it's unset or its value is
// empty. A key that's left out with its part doesn't count, since the part's other steps go too.
fn Field.can_vanish(self) -> Bool {
  if @width.min > 0 { return false }
  if @absence is :unset_text("") { return true }
  if @type is :one_of(choices) {
    choices.has("")
  } else {
    @type is :custom(_) and not @is_separator
  }
}

// Returns the fields that can come first from `start` on, each with its step, as optional parts
// come and go and values are empty.
fn opening_fields(steps: [Step], start: Size) -> List<(Size, Field)> {
  claim result.any(found => is_free(found.1)) == can_open_with_free_text(steps, start)

  var fields = List<(Size, Field)>(), reached = Set<Int>.of([start])
  for at in start..steps.size {
    invariant can_open_with_free_text(steps, start)
      == (fields.any(found => is_free(found.1))
        or any later in reached { later >= at and can_open_with_free_text(steps, later) })

    if not reached.has(at) { continue }
    match steps[at] {
      :literal(_) => {}
      :field(field) => {
        fields.push((at, field))
        if field.can_vanish() { reached.add(at + 1) }
      }
      :optional(size) => reached.extend([at + 1, at + 1 + size])
    }
  }

  fields
}

// Whether each optional part ends before the layout does, and there's at most one message.
pub spec fn is_well_formed(steps: [Step]) -> Bool {
  (every at, step in steps {
    if step is :optional(size) { at + size < steps.size }
  })
    and every at in 0..steps.size {
      every earlier in 0..at {
        not (reads_message(steps[earlier]) and reads_message(steps[at]))
      }
    }
}

// Claims use this in place of `Step.is_message`, so that they also check that.
pub spec fn reads_message(step: Step) -> Bool { step is :field(field) and field.type is :message }

// Whether `other` is the same steps, apart from a text field in the message's place.
pub spec fn has_text_for_message(steps: [Step], other: [Step]) -> Bool {
  other.size == steps.size and every at in 0..steps.size {
    if reads_message(steps[at]) {
      other[at] is :field(field) and field.type is :text and field.absence is :impossible
    } else {
      identical(other[at], steps[at])
    }
  }
}

pub spec fn always_has_field(steps: [Step], at: Int) -> Bool {
  if at < 0 or at >= steps.size { return false }
  match steps[at] {
    :literal(_) => always_has_field(steps, at + 1)
    :field(_) => true
    :optional(size) => always_has_field(steps, at + 1 + size)
  }
}

pub spec fn is_separated(steps: [Step]) -> Bool {
  every at in 0..steps.size { is_separated_at(steps, at) }
}

spec fn is_separated_at(steps: [Step], at: Int) -> Bool {
  not (steps.get(at) is some(:field(field))
    and is_free(field)
    and can_open_with_free_text(steps, at + 1))
}

spec fn can_open_with_free_text(steps: [Step], at: Int) -> Bool {
  if at < 0 or at >= steps.size { return false }
  match steps[at] {
    :literal(_) => false
    :field(field) =>
      is_free(field) or (can_be_empty(field) and can_open_with_free_text(steps, at + 1))
    :optional(size) =>
      can_open_with_free_text(steps, at + 1) or can_open_with_free_text(steps, at + 1 + size)
  }
}

spec fn is_free(field: Field) -> Bool { field.type is :text | :word | :message }

// Whether a field that isn't free text can take none of a line. A number has a digit, and a time
// has a part, unless it's a key that's unset.
spec fn can_be_empty(field: Field) -> Bool {
  field.width.min == 0
    and ((field.absence is :unset_text(text) and text.size == 0) or match field.type {
      :one_of(choices) => any choice in choices { choice.size == 0 }
      :custom(_) => not field.is_separator
      else => false
    })
}
