// Takes apart what a layout wrote from the start of an entry's message onward.
import ../layout/columns { reach }
import ../layout/steps { Step, always_has_field, is_well_formed, reads_message, requires_field }
import ../layout/syntax { Steps }
import ../layout/widths { Width }
import ./endings { Ending }
import ./matching { NamedValue, Place }
import ./pairs { Pair, is_split }
import ./readings { is_reading }
import ./spans { Span, Window }

pub data Message {
  text: Text,
  trailing_fields: List<NamedValue> = [],
  pairs: List<Pair> = [],
  fit: Fit = :complete,
  // What the times among the trailing fields lost.
  lost: List<Span> = [],
}

// The best comes first.
pub type Fit =
  // The message fits its width, and is followed by what the layout has after it.
  | complete
  // It breaks its width or lacks fixed text, but lacks no field that the layout requires.
  | loose
  | lacks_fields
  // No trailing fields were found, though a span is held for one of their times.
  | misses_held_span

pub fn Fit.is_as_good_as(self, other: Fit) -> Bool { Int(self) <= Int(other) }

// `first` is the message's own step, or is past the last if the entry's first line had no message.
// `window` is the rest of the entry, and each of `held` has to be in one of its trailing times.
pub fn parse(all: Steps, first: Size, window: Window, held: [Span], split_pairs: Bool) -> Message {
  require first <= all.list.size
  claim if first == all.list.size or reads_message(all.list[first]) {
    is_message_of(
      all.list[first..],
      window.text,
      split_pairs,
      result.text,
      result.trailing_fields,
      result.pairs,
    )
  }

  claim if result.fit is :lacks_fields { always_has_field(all.list, first + 1) }

  (steps, text) = (all.list[first..], window.text)
  [:field(field), ..] = steps else return Message { text }
  fitting = split_trailing_fields(window, held, field.width, steps[1..])

  // A logger may have counted the width another way, as when the message had a CR LF in it, and
  // that's no reason to lose the fields.
  has_width = field.width.min > 0 or field.width.max is not none
  parts = fitting
    else (if has_width { split_trailing_fields(window, held, Width {}, steps[1..]) } else { none })
  fit: Fit = if fitting is not none {
    :complete
  } else if parts is not none {
    :loose
  } else if not held.is_empty() {
    :misses_held_span
  } else if requires_field(all.list, first + 1) {
    :lacks_fields
  } else {
    :loose
  }

  Parts { message, trailing_fields, later_lines, lost } = (parts else Parts { message: text })
  unpadded = without_padding(message, field.width)
  if not split_pairs {
    return Message { text: unpadded + later_lines, trailing_fields, fit, lost }
  }

  (kept, found) = pairs.split(unpadded)
  Message { text: kept + later_lines, trailing_fields, pairs: found, fit, lost }
}

type Parts {
  message: Str,
  trailing_fields: List<NamedValue> = [],
  // What comes after the trailing fields, such as a stack trace. It begins with a line break.
  later_lines: Str = "",
  lost: List<Span> = [],
}

// A logger writes the steps that follow the message on the message's last line. But other lines may
// have joined the entry since, so this looks for the last line that ends with them. It returns none
// if no message that fits the width is followed by the steps.
fn split_trailing_fields(window: Window, held: [Span], width: Width, steps: [Step]) -> Parts? {
  from window
  proved require is_well_formed(steps)
  claim if result is some(parts) and every step in steps { not reads_message(step) } {
    is_ended(steps, window.text, parts.message, parts.trailing_fields, parts.later_lines)
  }

  text = window.text
  sizes = try width.sizes_in(text)

  // Most layouts end with their message, and then there's nothing to search for.
  if steps.is_empty() and held.is_empty() and sizes.most == text.size {
    return Parts { message: text }
  }

  var end = text.size, can_end_bare = false
  while end >= 0 {
    invariant end < 0 or end == text.size or text.get(end) == '\n'

    start = if text.bytes[..end].find_last('\n') is some(newline) { newline + 1 } else { 0 }
    if sizes.after(start) is some(starts)
        and endings.match_end(steps, window.part(start, end), starts, held) is some(ending) {
      Ending { fields, start: at, lost } = take ending
      if start + at < end {
        return Parts {
          message: text[..start + at],
          trailing_fields: fields,
          later_lines: text[end..],
          lost,
        }
      }

      can_end_bare = true
    }

    end = start - 1
  }

  if can_end_bare { Parts { message: text } } else { none }
}

// A padded message has exactly the minimum width, so any lines after that aren't the logger's.
fn without_padding(message: Str, width: Width) -> Text {
  claim is_unpadded(message, width, result)

  padded = message[..reach(message, 0, width.min).end]
  rest = message[padded.size..]
  if rest.is_empty() or rest.starts_with("\n") { width.unpadded(padded) + rest } else { message }
}

// The claims above are written in terms of these definitions.

// Whether a message, its trailing fields and its pairs account for all of the text.
pub spec fn is_message_of(
  steps: [Step],
  text: Str,
  split_pairs: Bool,
  message: [u8],
  fields: [NamedValue],
  found: [Pair],
) -> Bool {
  [:field(field), ..] = steps else return message == text and fields.size == 0 and found.size == 0
  (split_pairs or found.size == 0) and any written: Text {
    any later: Text {
      is_ended(steps[1..], text, written, fields, later)
        and message.ends_with(later)
        and any unpadded: Text {
          is_unpadded(written, field.width, unpadded)
            and is_split(unpadded, message[..message.size - later.size], found)
        }
    }
  }
}

// Whether the text is the message as it was written, then any trailing fields, and then later
// lines.
spec fn is_ended(
  steps: [Step],
  text: Str,
  written: [u8],
  fields: [NamedValue],
  later: [u8],
) -> Bool {
  (written == text and fields.size == 0 and later.size == 0)
    or (text.starts_with(written) and text.bytes.ends_with(later) and any line_start: Size {
      is_trailer(steps, text, line_start, written.size, text.size - later.size, fields)
    })
}

// Whether the steps read these fields from `start` to `end`, where a line ends.
spec fn is_trailer(
  steps: [Step],
  text: Str,
  line_start: Size,
  start: Int,
  end: Int,
  fields: [NamedValue],
) -> Bool {
  line_start <= start < end
    and text.get(end) is none | some('\n')
    and text.slice(line_start, end) is some(line)
    and is_reading(steps, line, start - line_start, fields, Place {
      step: steps.size,
      at: line.size,
    })
}

// Whether `value` is what was written, less any spaces that pad it to the minimum width.
spec fn is_unpadded(written: Str, width: Width, value: [u8]) -> Bool {
  padded = written.bytes[..reach(written, 0, width.min).end]
  rest = written.bytes[padded.size..]
  if rest.first() is not none | some('\n') { return value == written }
  value == trimmed(padded, width) + rest
}

spec fn trimmed(padded: [u8], width: Width) -> [u8] {
  match width.padded_side {
    :left => padded[padded.skip(0, " ")..]
    :right => padded.trim_end_chars(" ")
  }
}
