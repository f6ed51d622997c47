// Splits key=value pairs, as logfmt writes them, from the end of a message.

must not panic

pub data Pair { key: Text, value: Text }

const blanks = ascii_set(" \t")
const key_characters = ascii_set_where(c => c.is_letter() or c.is_digit() or c is '_' | '.' | '-')
const quote_or_backslash = ascii_set(`"\`)

// Returns the message without its pairs, and the pairs. If the last line has none, they're taken
// from the first, which is where they are when a stack trace follows.
pub fn split(message: Str) -> (Text, List<Pair>) {
  claim is_split(message, result.0, result.1)

  text_end = message.trim_end().size
  last_line_end = text_end + message.bytes[text_end..].find_or_end('\n')
  for end in [last_line_end, message.find_or_end('\n')] {
    start = if message.bytes[..end].find_last('\n') is some(newline) { newline + 1 } else { 0 }
    (kept, pairs) = split_line(message[start..end])
    if not pairs.is_empty() {
      text = message[..start + kept.size] + message[end..]
      return (text, pairs)
    }
  }

  (message, [])
}

fn split_line(line: Str) -> (Str, List<Pair>) {
  claim line.is_boundary(result.0.size)
  claim spells(line[result.0.size..], result.1)

  var pairs = List<Pair>(), kept = 0, at = line.skip(0, blanks)
  while at < line.size {
    // All that follows the kept text, so far, is the pairs that have been found.
    invariant kept <= at and spells(line[kept..at], pairs)
    decreases line.size - at

    if read_pair(line, at) is some((pair, end)) {
      proof spells_one_more(line, kept, pairs, at, pair, end, line.skip(end, blanks))
      pairs.push(pair)
      at = line.skip(end, blanks)
    } else {
      // The pairs so far are in the middle of the message, and stay there.
      pairs.clear()
      kept = word_end(line, at + 1)
      at = line.skip(kept, blanks)
    }
  }

  (line[..kept], pairs)
}

// Returns the pair that begins at `start`, and where it ends.
fn read_pair(line: Str, start: Size) -> (Pair, Size)? {
  require start < line.size
  claim if result is some((_, end)) { start < end and line.is_boundary(end) }
  claim if result is some((pair, end)) { spells_pair(line[start..end], pair) }

  if not (line[start].is_letter() or line[start] == '_') { return none }
  equals = line.skip(start, key_characters)
  if line.get(equals) != '=' { return none }

  (value, end) = try if line.get(equals + 1) == '"' {
    read_quoted(line, equals + 2)
  } else {
    read_bare(line, equals + 1)
  }

  if line.get(end) is some(next) and not blanks.has(next) { return none }
  (Pair { key: line[start..equals], value }, end)
}

// Neither a==b nor the end of "set a=1" is a pair.
fn read_bare(line: Str, start: Size) -> (Text, Size)? {
  require line.is_boundary(start)
  claim if result is some((_, end)) { start <= end and line.is_boundary(end) }
  claim if result is some((value, end)) { value == line[start..end] }

  end = word_end(line, start)
  value = line[start..end]
  if value.starts_with("=") or value.has('"') { none } else { (value, end) }
}

// `start` is just past the opening quote. An escape that isn't listed here keeps its backslash.
fn read_quoted(line: Str, start: Size) -> (Text, Size)? {
  require line.is_boundary(start)
  claim if result is some((_, end)) { start < end and line.is_boundary(end) }
  claim if result is some((value, end)) {
    line[end - 1] == '"' and value == unescaped(line[start..end - 1])
  }

  var value = "", at = start
  loop {
    invariant start <= at and line.is_boundary(at)
    invariant every end in at..line.size {
      unescaped(line[start..end]) == value + unescaped(line[at..end])
    }

    special = at + try line.bytes[at..].find_in(quote_or_backslash)
    prove every end in special..line.size {
      unescaped(line[at..end]) == line[at..special] + unescaped(line[special..end])
    } by {
      plain_text_is_kept(line, at, special, end)
    }

    value.add(line[at..special])
    if line[special] == '"' { return (value, special + 1) }

    escaped = unescape(try line.get(special + 1))
    value.add(escaped else `\`)
    at = if escaped is none { special + 1 } else { special + 2 }
  }
}

table unescape(letter: u8) -> Str? {
  '"'  => `"`
  '\\' => `\`
  'n'  => "\n"
  'r'  => "\r"
  't'  => "\t"
  else => none
}

fn word_end(line: Str, start: Size) -> Size {
  require start <= line.size
  claim start <= result and line.is_boundary(result)

  start + line.bytes[start..].find_in_or_end(blanks)
}

// The claims above are written in terms of these definitions.

// Whether `text` is all of the message, apart from the end of one line, which is just these pairs.
pub spec fn is_split(message: [u8], text: [u8], pairs: [Pair]) -> Bool {
  if pairs.size == 0 { return text == message }
  any start: Size {
    any end: Size { is_split_at(message, start, end, text, pairs) }
  }
}

spec fn is_split_at(message: [u8], start: Int, end: Int, text: [u8], pairs: [Pair]) -> Bool {
  0 <= start <= end <= message.size
    and message.get(end) is none | some('\n')
    and text == message[..start] + message[end..]
    and spells(message[start..end], pairs)
}

// Whether the text is these pairs in order, and otherwise only blanks.
spec fn spells(text: [u8], pairs: [Pair]) -> Bool {
  decreases pairs.size

  last = pairs.last() else return is_blank(text)
  any start: Size {
    any end: Size {
      start <= end <= text.size
        and spells(text[..start], pairs[..pairs.size - 1])
        and spells_pair(text[start..end], last)
        and is_blank(text[end..])
    }
  }
}

spec fn spells_pair(text: [u8], pair: Pair) -> Bool {
  if not text.starts_with(pair.key.bytes + "=") { return false }
  value = text[pair.key.size + 1..]
  value == pair.value
    or (value.size >= 2
      and value[0] == '"'
      and value[value.size - 1] == '"'
      and unescaped(value[1..value.size - 1]) == pair.value)
}

spec fn unescaped(text: [u8]) -> [u8] {
  match text {
    [] => []
    ['\\', '"' | '\\', ..] => [text[1]] + unescaped(text[2..])
    ['\\', 'n', ..] => ['\n'] + unescaped(text[2..])
    ['\\', 'r', ..] => ['\r'] + unescaped(text[2..])
    ['\\', 't', ..] => ['\t'] + unescaped(text[2..])
    else => [text[0]] + unescaped(text[1..])
  }
}

spec fn is_blank(text: [u8]) -> Bool {
  every byte in text { byte is ' ' | '\t' }
}

proof fn spells_one_more(
  line: [u8],
  kept: Size,
  pairs: [Pair],
  start: Size,
  pair: Pair,
  end: Size,
  next: Size,
) {
  require kept <= start <= end <= next <= line.size
  require spells(line[kept..start], pairs),
    spells_pair(line[start..end], pair),
    is_blank(line[end..next])
  claim spells(line[kept..next], pairs + [pair])
}

proof fn plain_text_is_kept(line: [u8], start: Int, special: Int, end: Int) {
  require 0 <= start <= special <= end <= line.size, every at in start..special { line[at] != '\\' }
  decreases special - start
  claim unescaped(line[start..end]) == line[start..special] + unescaped(line[special..end])

  if start < special { plain_text_is_kept(line, start + 1, special, end) }
}
