// Splits key=value pairs, as logfmt writes them, from the end of a message.

must not panic

pub data Pair { key: Text, value: Text }

const blanks = ascii_set(" \t")
const key_characters = ascii_set_where(c => c.is_letter() or c.is_digit() or c is '_' | '.' | '-')
const quote_or_backslash = ascii_set(`"\`)

// Returns the message without its pairs, and the pairs. If the last line has none, they're taken
// from the first, which is where they are when a stack trace follows.
pub fn split(message: Str) -> (Text, List<Pair>) {
  claim terminates

  text_end = message.trim_end().size
  last_line_end = text_end + message.bytes[text_end..].find_or_end('\n')
  for end in [last_line_end, message.find_or_end('\n')] {
    start = if message.bytes[..end].find_last('\n') is some(newline) { newline + 1 } else { 0 }
    (kept, pairs) = split_line(message[start..end])
    if not pairs.is_empty() {
      return (message[..start + kept.size] + message[end..], pairs)
    }
  }

  (message, [])
}

fn split_line(line: Str) -> (Str, List<Pair>) {
  claim line.is_boundary(result.0.size)

  var pairs = List<Pair>(), kept = 0, at = line.skip(0, blanks)
  while at < line.size {
    invariant line.is_boundary(at) and line.is_boundary(kept)
    decreases line.size - at

    if read_pair(line, at) is some((pair, end)) {
      pairs.push(pair)
      at = line.skip(end, blanks)
    } else {
      // The pairs so far are in the middle of the message, and stay there.
      pairs.clear()
      kept = word_end(line, at + 1)
      at = line.skip(kept, blanks)
    }
  }

  (line[..kept], pairs)
}

// Returns the pair that begins at `start`, and where it ends.
fn read_pair(line: Str, start: Size) -> (Pair, Size)? {
  require start < line.size
  claim if result is some((_, end)) { start < end and line.is_boundary(end) }

  if not (line[start].is_letter() or line[start] == '_') { return none }
  equals = line.skip(start, key_characters)
  if line.get(equals) != '=' { return none }

  (value, end) = try if line.get(equals + 1) == '"' {
    read_quoted(line, equals + 2)
  } else {
    read_bare(line, equals + 1)
  }

  if line.get(end) is some(next) and not blanks.has(next) { return none }
  (Pair { key: line[start..equals], value }, end)
}

// Neither a==b nor the end of "set a=1" is a pair.
fn read_bare(line: Str, start: Size) -> (Text, Size)? {
  require line.is_boundary(start)
  claim if result is some((_, end)) { start <= end and line.is_boundary(end) }

  end = word_end(line, start)
  value = line[start..end]
  if value.starts_with("=") or value.has('"') { none } else { (value, end) }
}

// `start` is just past the opening quote. An escape that isn't listed here keeps its backslash.
fn read_quoted(line: Str, start: Size) -> (Text, Size)? {
  require line.is_boundary(start)
  claim if result is some((_, end)) { start < end and line.is_boundary(end) }

  var value = "", at = start
  loop {
    invariant start <= at and line.is_boundary(at)

    special = at + try line.bytes[at..].find_in(quote_or_backslash)
    value.add(line[at..special])
    if line[special] == '"' { return (value, special + 1) }

    escaped = unescape(try line.get(special + 1))
    value.add(escaped else `\`)
    at = if escaped is none { special + 1 } else { special + 2 }
  }
}

table unescape(letter: u8) -> Str? {
  '"'  => `"`
  '\\' => `\`
  'n'  => "\n"
  'r'  => "\r"
  't'  => "\t"
  else => none
}

fn word_end(line: Str, start: Size) -> Size {
  require start <= line.size
  claim start <= result and line.is_boundary(result)

  start + line.bytes[start..].find_in_or_end(blanks)
}
