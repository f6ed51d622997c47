// Finds the stack trace in an entry, which runs from some line after its first to its end.

must not panic

const blanks = ascii_set(" \t")
const python_heading = "Traceback (most recent call last):"

// Returns the position of the trace's first line.
pub fn start(lines: [Text]) -> Size? {
  claim if result is some(at) { is_start(lines, at) } else { has_none(lines) }

  for at in 1..lines.size {
    // The line before the first frame names the exception.
    is_before_frame = lines.get(at + 1) is some(next) and is_frame(next)
    if is_before_frame or is_frame(lines[at]) or lines[at] == python_heading { return at }
  }

  none
}

fn is_frame(line: Str) -> Bool {
  claim result == spells_frame(line)

  indent = line.skip(0, blanks)
  indent > 0 and line.bytes[indent..].starts_with("at ")
}

// The claims above are written in terms of these definitions.

pub spec fn is_start(lines: [Text], at: Int) -> Bool {
  could_begin(lines, at) and every earlier in 0..at { not could_begin(lines, earlier) }
}

pub spec fn has_none(lines: [Text]) -> Bool {
  every at in 0..lines.size { not could_begin(lines, at) }
}

spec fn could_begin(lines: [Text], at: Int) -> Bool {
  1 <= at < lines.size
    and (lines[at] == "Traceback (most recent call last):"
      or spells_frame(lines[at])
      or (at + 1 < lines.size and spells_frame(lines[at + 1])))
}

spec fn spells_frame(line: [u8]) -> Bool {
  any indent in 1..line.size {
    appears_at(line, "at ", indent) and every at in 0..indent { line[at] is ' ' | '\t' }
  }
}
