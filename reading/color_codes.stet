// A color code is the escape character, [, any run of digits and semicolons, and m.

must not panic

const parameters = ascii_set("0123456789;")

// The line is searched once, so what comes together where a code was is text.
pub fn without_codes(line: Str) -> Text {
  claim result == uncolored(line)

  var plain = "", rest = line
  while rest.bytes.find(0x1b) is some(start) {
    invariant plain.bytes + uncolored(rest) == uncolored(line)

    proof text_is_kept(rest, start)
    if code_size(rest.bytes[start..]) is some(size) {
      plain.add(rest[..start])
      rest = rest[start + size..]
    } else {
      plain.add(rest[..start + 1])
      rest = rest[start + 1..]
    }
  }

  proof text_is_kept(rest, rest.size)
  plain + rest
}

// Returns the size of the code that the text begins with.
fn code_size(text: [u8]) -> Size? {
  claim result == code_at_start(text)

  if not text.starts_with("\u{1b}[") { return none }
  end = text.skip(2, parameters)
  if text.get(end) == 'm' { end + 1 } else { none }
}

// The claims above are written in terms of these definitions.

pub spec fn uncolored(text: [u8]) -> [u8] {
  first = text.first() else return []
  if code_at_start(text) is some(size) { return uncolored(text[size..]) }
  [first] + uncolored(text[1..])
}

spec fn code_at_start(text: [u8]) -> Int? {
  size = (try text.find('m')) + 1
  if text[..size] is [0x1b, '[', _, ..]
      and every at in 2..size - 1 { text[at] is '0'..='9' | ';' } {
    size
  } else {
    none
  }
}

proof fn text_is_kept(text: [u8], end: Int) {
  require 0 <= end <= text.size, every at in 0..end { text[at] != 0x1b }
  claim uncolored(text) == text[..end] + uncolored(text[end..])

  if end > 0 { text_is_kept(text[1..], end - 1) }
}
