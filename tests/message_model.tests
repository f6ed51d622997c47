// Compares an entry's message, trailing fields and pairs with a slow, plain model of the rules in
// README.md and NOTES.md. The model works on lists of lines and words, where the package works on
// offsets.
import loglayout { NamedValue, Pair }
import random { Rng }
import ./helpers { only_entry }
import ./model { Reading, has_adjacent_free_text, preferred, readings }
import ./pieces { Piece, Width, noise, pick, some_pieces, syntax, types, written }

data Parts { message: Text, fields: List<NamedValue>, pairs: List<Pair> }

fn parts_of(text: Str, width: Width, trailing: [Piece], split_pairs: Bool) -> Parts {
  lines = text.split('\n').map(line => "{line}")
  var has_required_fields = trailing.all(piece => piece is :literal(_) | :optional(_))
  for at in 1..lines.size {
    if ending(trailing, lines[..at], :unpadded) is not none { has_required_fields = true }
    if not begins_with_trace(lines[at..]) { continue }
    if not has_required_fields { break }
    parts = parts_of_whole(lines[..at], width, trailing, split_pairs)
    return Parts { ..parts, message: ([parts.message] + lines[at..]).join("\n") }
  }

  parts_of_whole(lines, width, trailing, split_pairs)
}

fn begins_with_trace(lines: [Text]) -> Bool {
  lines[0] == "Traceback (most recent call last):" or lines.first_items(2).any(line => {
    (indent, rest) = line.cut_text("at ")
    rest is not none and not indent.is_empty() and indent.bytes.all(byte => byte is ' ' | '\t')
  })
}

fn parts_of_whole(
  take lines: List<Text>,
  width: Width,
  trailing: [Piece],
  split_pairs: Bool,
) -> Parts {
  var fields = List<NamedValue>(), later = List<Text>()

  // The width counts, unless no message that fits it is followed by the trailing pieces.
  var limits = Width.unpadded
  for at in 0..lines.size {
    if ending(trailing, lines[..at + 1], width) is not none { limits = width }
  }

  for at in reverse 0..lines.size {
    (before, found) = ending(trailing, lines[..at + 1], limits) else continue
    if before == lines[at] { continue }
    later = lines.split_off(at + 1)
    (lines[at], fields) = (before, found)
    break
  }

  lines = unpadded(lines, width)

  var pairs = List<Pair>()
  for at in [lines.find_last_where(line => not line.is_blank()) else 0, 0] {
    if split_pairs and pairs.is_empty() { (lines[at], pairs) = ending_pairs(lines[at]) }
  }

  Parts { message: (lines + later).join("\n"), fields, pairs }
}

// Returns what comes before the trailing fields on the last of these lines, and those fields.
fn ending(trailing: [Piece], lines: [Text], width: Width) -> (Text, List<NamedValue>)? {
  line = try lines.last()
  earlier = lines.join("\n").utf16_size() - line.utf16_size()
  reading = try preferred(line, endings(trailing, line, earlier, width))
  (reading.message, reading.fields)
}

// Returns every way to end a message on this line, the best first. The message has `earlier`
// columns on other lines.
fn endings(trailing: [Piece], line: Str, earlier: Int, width: Width) -> List<Reading> {
  // Each optional part is settled in turn, from left to right.
  if trailing.find_where(piece => piece is :optional(_)) is some(at) {
    :optional(inner) = trailing[at] else panic("it was just found")

    // A part with nothing but its key is written just as the key alone would be.
    taken: List<Piece> = if inner is [:lone_key(kind, key_width)] {
      [:key(kind, key_width, "")]
    } else {
      inner
    }

    return endings(trailing[..at] + taken + trailing[at + 1..], line, earlier, width)
      + endings(trailing[..at] + trailing[at + 1..], line, earlier, width)
  }

  var found = List<Reading>()
  for count in 0..=line.char_count() {
    message = line.first_chars(count)
    if not width.min <= earlier + message.utf16_size() <= width.max { continue }
    found += readings(trailing, line[message.size..]).map(rest => Reading { ..rest, message })
  }

  // Fixed text is at the last place that works, and any keys before it begin as early as they can.
  keys = trailing.find_where(piece => not is_nothing_when_unset(piece)) else return found
  if trailing[keys] is not :literal(_) { return found }
  found.sorted_by(reading => -reading.message.size - reading.cuts[..keys].sum(cut => cut.text.size))
}

fn is_nothing_when_unset(piece: Piece) -> Bool {
  piece is :lone_key(_, _) or (piece is :key(_, width, text) and width.unset(text).is_empty())
}

// The padding is on the most lines that fit in the width, unless the width ends inside a line.
fn unpadded(lines: [Text], width: Width) -> List<Text> {
  for count in 1..=lines.size {
    text = lines[..count].join("\n")
    if text.utf16_size() == width.min or (count == lines.size and text.utf16_size() < width.min) {
      value = if width.is_left_aligned {
        text.trim_end_chars(" ")
      } else {
        text.trim_start_chars(" ")
      }

      return value.split('\n').map(line => "{line}") + lines[count..]
    }
  }

  lines
}

// Returns the line up to its last word that isn't a pair, and the pairs after that.
fn ending_pairs(line: Str) -> (Text, List<Pair>) {
  var kept = "", pairs = List<Pair>(), rest = line.trim_start_chars(blanks)
  while not rest.is_empty() {
    word = first_word(rest)
    if as_pair(word) is some(pair) {
      pairs.push(pair)
    } else {
      (kept, pairs) = (line[..line.size - rest.size] + word, [])
    }

    rest = rest[word.size..].trim_start_chars(blanks)
  }

  if pairs.is_empty() { (line, []) } else { (kept, pairs) }
}

const blanks = ascii_set(" \t")

// A word goes past a blank only if it's a pair with a quoted value.
fn first_word(text: Str) -> Str {
  for end in 1..=text.size {
    is_end = end == text.size or blanks.has(text[end])
    if is_end and as_pair(text[..end]) is not none { return text[..end] }
  }

  text.cut_in(blanks).0
}

fn as_pair(word: Str) -> Pair? {
  (key, rest) = word.cut('=')
  value = try rest
  is_key = key.bytes.all(byte => byte.is_letter() or byte.is_digit() or "_.-".has(byte))
  if not is_key or key.bytes.first() is none | some('0'..='9' | '.' | '-') { return none }
  if value.strip_prefix(`"`)?.strip_suffix(`"`) is some(quoted) {
    return Pair { key, value: try unescaped(quoted) }
  }

  is_bare = value.bytes.all(byte => byte is not ' ' | '\t' | '"') and not value.starts_with("=")
  if is_bare { Pair { key, value } } else { none }
}

fn unescaped(text: Str) -> Text? {
  if text.is_empty() { return "" }
  if text == `\` or text.starts_with(`"`) { return none }
  escapes = [(`\"`, `"`), (`\\`, `\`), (`\n`, "\n"), (`\r`, "\r"), (`\t`, "\t")]
  (escape, meaning) = escapes.first_where(escape => text.starts_with(escape.0))
    else (text.first_chars(1), text.first_chars(1))
  meaning + try unescaped(text[escape.size..])
}

const fragments = [
  "\n",
  "\n",
  " ",
  "\t",
  " k=1",
  " k=1",
  "_a.1-=",
  "=",
  ` q="`,
  ` q="a k=1"`,
  ` q="\"\\\n\r\t\é"`,
  `"`,
  `\`,
]

// Lines that begin a trace, and lines that nearly do.
const trace_fragments = [
  "\n\tat ",
  "\n \t at ",
  "\nat ",
  "\n at",
  "\nTraceback (most recent call last):",
  "\n Traceback (most recent call last):",
]

fn some_text(edit rng: Rng, trailing: [Piece]) -> Text {
  var text = ""
  for _ in 0..rng.below(5) {
    text.add(match rng.below(9) {
      0 => written(edit rng, trailing)
      1 | 2 => noise(edit rng)
      3 => pick(edit rng, trace_fragments)
      else => pick(edit rng, fragments)
    })
  }

  text
}

test "messages, trailing fields and pairs are read as the model says" (
  seed: u64,
  split_pairs: Bool,
) {
  var rng = random.new(seed)
  for _ in 0..10 {
    width = pick(edit rng, [Width.unpadded, :unpadded, :left, :right, :wide_left, :wide_right])
    trailing = some_pieces(edit rng, 4)
    text = ">%{width.syntax}msg\{}{syntax(trailing)}"
    if has_adjacent_free_text(trailing, follows_free_text: true) {
      expect loglayout.compile(text, types()) fails :adjacent_free_text(_, _)
      continue
    }

    layout = loglayout.compile(text, types(), split_pairs)
    for _ in 0..10 {
      // The trailing fields may be lost, and other lines may follow them.
      var body = width.pad(some_text(edit rng, trailing))
      if rng.below(5) > 0 { body.add(written(edit rng, trailing)) }
      if rng.below(2) > 0 { body.add("\n" + some_text(edit rng, trailing)) }

      entry = only_entry(layout, ">{body}\n")
      found = Parts { message: entry.message, fields: entry.fields, pairs: entry.pairs }
      expect (text, body, found) == (text, body, parts_of(body, width, trailing, split_pairs))
    }
  }
}
