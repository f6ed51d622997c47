// Says what it means for a line to be read by a layout, for the claims on the matcher. None of
// this is built, and it knows nothing of how the matcher searches.
import ../layout/steps { Step, has_text_for_message, reads_message }
import ./cells { Cell, can_end, is_unset, unset_size }
import ./matching { NamedValue, Place }

// Whether the line, from the byte `start` up to `end`, is what a logger could write for these
// fields, in the steps before `end`.
pub spec fn is_reading(
  steps: [Step],
  line: Str,
  start: Size,
  fields: [NamedValue],
  end: Place,
) -> Bool {
  any taken: List<(Size, Cell)> {
    covers(steps, line, 0, start, taken, end) and are_values(steps, line, taken, fields)
  }
}

// The same for the steps that follow a message, which are read from `start` until they stop.
pub spec fn is_ending(steps: [Step], line: Str, start: Size, fields: [NamedValue]) -> Bool {
  line.is_boundary(start) and any end: Place {
    is_stop(steps, line, end) and is_reading(steps, line, start, fields, end)
  }
}

// Whether fixed text, unset keys and these cells, each at its step, take up the line from `at` to
// `end`.
pub spec fn covers(
  steps: [Step],
  line: Str,
  step: Int,
  at: Int,
  taken: [(Size, Cell)],
  end: Place,
) -> Bool {
  decreases max(end.step - step, 0)

  if step >= end.step { return step == end.step and at == end.at and taken.size == 0 }
  match steps.get(step) {
    none => false
    some(:literal(text)) =>
      appears_at(line, text, at) and covers(steps, line, step + 1, at + text.size, taken, end)
    some(:optional(size)) => covers(steps, line, step + 1, at, taken, end)
      or covers(steps, line, step + 1 + size, at, taken, end)
    some(:field(field)) => (taken.first() is some((cell_step, cell))
        and cell_step == step
        and cell.start == at
        and cell.is_written(field, line)
        and covers(steps, line, step + 1, cell.end, taken[1..], end))
      or (is_unset(field, line, at)
        and covers(steps, line, step + 1, at + unset_size(field), taken, end))
  }
}

// Whether there's a field for each cell, other than those whose value the logger didn't know.
pub spec fn are_values(
  steps: [Step],
  line: [u8],
  taken: [(Size, Cell)],
  fields: [NamedValue],
) -> Bool {
  known = taken.filter(((_, cell)) => cell.content is not :unknown)
  fields.size == known.size and every at in 0..known.size {
    steps.get(known[at].0) is some(:field(field))
      and fields[at].name == field.name
      and known[at].1.holds(field, line, fields[at].value)
  }
}

// Whether a match may stop here, which is at the message or else at the end of the line.
pub spec fn is_stop(steps: [Step], line: [u8], place: Place) -> Bool {
  if place.step == steps.size { return place.at == line.size }
  steps.get(place.step) is some(:field(field)) and field.type is :message
}

// Whether there's any way to read the line from this step and byte on, as far as the message.
pub spec fn can_be_read(steps: [Step], line: Str, step: Int, at: Size) -> Bool {
  decreases max(steps.size - step, 0)

  if step < 0 { return false }
  match steps.get(step) {
    none => at == line.size
    some(:literal(text)) =>
      appears_at(line, text, at) and can_be_read(steps, line, step + 1, at + text.size)
    some(:optional(size)) =>
      can_be_read(steps, line, step + 1, at) or can_be_read(steps, line, step + 1 + size, at)
    some(:field(field)) => field.type is :message
      or (is_unset(field, line, at) and can_be_read(steps, line, step + 1, at + unset_size(field)))
      or any end: Size {
        can_end(field, line, at, end) and can_be_read(steps, line, step + 1, end)
      }
  }
}

pub proof fn covers_both(
  steps: [Step],
  line: Str,
  step: Int,
  at: Int,
  first: [(Size, Cell)],
  middle: Place,
  second: [(Size, Cell)],
  end: Place,
) {
  require covers(steps, line, step, at, first, middle)
  require covers(steps, line, middle.step, middle.at, second, end)
  decreases max(middle.step - step, 0)
  claim covers(steps, line, step, at, first + second, end)

  if step >= middle.step { return }
  match steps[step] {
    :literal(text) => covers_both(steps, line, step + 1, at + text.size, first, middle, second, end)
    :optional(size) => {
      next = if covers(steps, line, step + 1, at, first, middle) {
        step + 1
      } else {
        step + 1 + size
      }

      covers_both(steps, line, next, at, first, middle, second, end)
    }
    :field(field) => {
      past = at + unset_size(field)
      if is_unset(field, line, at) and covers(steps, line, step + 1, past, first, middle) {
        covers_both(steps, line, step + 1, past, first, middle, second, end)
      } else {
        covers_both(steps, line, step + 1, first[0].1.end, first[1..], middle, second, end)
      }
    }
  }
}

pub spec fn has_no_message(steps: [Step], taken: [(Size, Cell)]) -> Bool {
  every at in 0..taken.size {
    steps.get(taken[at].0) is some(step) and not reads_message(step)
  }
}

// Until it comes to the message, a reading is the same with text in the message's place.
pub proof fn covers_with_message(
  steps: [Step],
  with_text: [Step],
  line: Str,
  step: Int,
  at: Int,
  taken: [(Size, Cell)],
  end: Place,
) {
  require has_text_for_message(steps, with_text), has_no_message(steps, taken)
  require covers(with_text, line, step, at, taken, end)
  decreases max(end.step - step, 0)
  claim covers(steps, line, step, at, taken, end)

  if step >= end.step { return }
  (next, next_at, rest) = match with_text[step] {
    :literal(text) => (step + 1, at + text.size, taken)
    :optional(size) => if covers(with_text, line, step + 1, at, taken, end) {
      (step + 1, at, taken)
    } else {
      (step + 1 + size, at, taken)
    }
    :field(field) => if is_unset(field, line, at)
        and covers(with_text, line, step + 1, at + unset_size(field), taken, end) {
      (step + 1, at + unset_size(field), taken)
    } else {
      (step + 1, taken[0].1.end, taken[1..])
    }
  }

  covers_with_message(steps, with_text, line, next, next_at, rest, end)
}
