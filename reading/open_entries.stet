// Begins an entry at its first line, and finishes it after its last. Color codes are left out here,
// and the finished entry gets back its lines as they were written.
import ../layout/syntax { Steps }
import ./byte_order_marks { unmarked, without_marks }
import ./color_codes { uncolored, without_codes }
import ./divisions { Rules }
import ./entries { Entry, OpenEntry }
import ./matching { Beginning }

// Returns none if the line's leading fields don't parse.
pub fn begin(steps: Steps, line: Str, line_number: Int) -> OpenEntry? {
  beginning = try match_start(steps, line, line_number == 1)
  OpenEntry { line_number, lines: [line], beginning }
}

pub fn match_start(steps: Steps, line: Str, is_first: Bool) -> Beginning? {
  if steps.has_color {
    return matching.match_start(steps, plain_line(line, is_first))
  }

  matching.match_start(steps, line)
}

// Reads the entry, once no more lines can join it.
pub fn finish(rules: Rules, take open: OpenEntry) -> Entry {
  proved require has_begun_as_written(rules, open)
  claim result.lines == old open.lines and result.line_number == old open.line_number
  claim accounts_for(rules, result)

  if not rules.steps.has_color { return rules.read(open) }
  plain = List.filled_by(
    open.lines.size,
    at => plain_line(open.lines[at], open.line_number == 1 and at == 0),
  )
  written = replace(edit open.lines, plain)
  Entry { ..rules.read(open), lines: written }
}

// Returns the line as it would be in a log without color.
fn plain_line(line: Str, is_first: Bool) -> Text {
  claim result == if is_first { unmarked(uncolored(line)) } else { uncolored(line) }

  plain = without_codes(line)
  if is_first { without_marks(plain) } else { plain }
}

// The claims above are written in terms of these definitions.

// What's read of a line, which may be the log's first.
pub spec fn as_read(steps: Steps, line: [u8], is_first: Bool) -> [u8] {
  if not steps.has_color { return line }
  if is_first { unmarked(uncolored(line)) } else { uncolored(line) }
}

pub spec fn accounts_for(rules: Rules, entry: Entry) -> Bool {
  any plain: List<Text> {
    plain.size == entry.lines.size
      and (every at, line in entry.lines {
        plain[at] == as_read(rules.steps, line, entry.line_number == 1 and at == 0)
      })
      and rules.accounts_for_plain(Entry { ..entry, lines: plain })
  }
}

pub spec fn has_begun_as_written(rules: Rules, entry: OpenEntry) -> Bool {
  entry.lines.size > 0 and any first: Text {
    first == as_read(rules.steps, entry.lines[0], entry.line_number == 1)
      and rules.has_begun(OpenEntry { ..entry, lines: [first] })
  }
}
