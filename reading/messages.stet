// Takes apart what a layout wrote from the start of an entry's message onward.
import ../layout/steps { Step, is_well_formed }
import ../layout/widths { Width }
import ./matching { NamedValue }
import ./pairs { Pair }

pub data Message { text: Text, trailing_fields: List<NamedValue> = [], pairs: List<Pair> = [] }

// `steps` begins with the message's own step, or is empty if the entry's first line had no message.
pub fn parse(steps: [Step], text: Str, split_pairs: Bool) -> Message {
  proved require is_well_formed(steps)

  [:field(field), ..] = steps else return Message { text }
  Parts { message, trailing_fields, later_lines } = split_trailing_fields(text, steps[1..])
  unpadded = without_padding(message, field.width)
  if not split_pairs {
    return Message { text: unpadded + later_lines, trailing_fields }
  }

  (kept, found) = pairs.split(unpadded)
  Message { text: kept + later_lines, trailing_fields, pairs: found }
}

type Parts {
  message: Str,
  trailing_fields: List<NamedValue> = [],
  // What comes after the trailing fields, such as a stack trace. It begins with a line break.
  later_lines: Str = "",
}

// A logger writes the steps that follow the message on the message's last line. But other lines may
// have joined the entry since, so this looks for the last line that ends with them.
fn split_trailing_fields(text: Str, steps: [Step]) -> Parts {
  from text
  proved require is_well_formed(steps)

  if steps.is_empty() { return Parts { message: text } }
  var end = text.size
  while end > 0 {
    invariant end < 0 or text.is_boundary(end)

    start = if text.bytes[..end].find_last('\n') is some(newline) { newline + 1 } else { 0 }
    if matching.match_end(steps, text[start..end]) is some((fields, at)) and start + at < end {
      return Parts {
        message: text[..start + at],
        trailing_fields: fields,
        later_lines: text[end..],
      }
    }

    end = start - 1
  }

  Parts { message: text }
}

// A padded message has exactly the minimum width, so any lines after that aren't the logger's.
fn without_padding(message: Str, width: Width) -> Text {
  padded = message.first_chars(width.min)
  rest = message[padded.size..]
  if rest.is_empty() or rest.starts_with("\n") { width.unpadded(padded) + rest } else { message }
}
