// A byte order mark isn't part of a log's first line.

const byte_order_mark = "\u{feff}"

// Some ways to split a log into lines drop one mark and others don't, so only dropping them all
// gives the same line either way.
pub fn without_marks(line: Str) -> Str {
  claim result == unmarked(line)

  var rest = line
  while rest.strip_prefix(byte_order_mark) is some(after) {
    invariant unmarked(rest) == unmarked(line)

    rest = after
  }

  rest
}

pub spec fn unmarked(line: [u8]) -> [u8] {
  if line.starts_with("\u{feff}") { unmarked(line[3..]) } else { line }
}
