// Compares the package with a slow, plain model on generated layouts and lines. The model tries
// every way to cut a line, and keeps a cut if a logger could have written each piece.
import loglayout { NamedValue, Time, Value }
import random
import ./pieces {
  Kind, Piece, Width, chosen, first_units, levels, noise, some_pieces, syntax, types, written,
}

pub data Reading { fields: List<NamedValue> = [], message: Text, cuts: List<Cut> = [] }

// What a field or a key takes of a line, and all that comes after that.
pub data Cut { piece: Piece, text: Text, rest: Text }

// Returns every way to read the line, in the order of preference that README.md gives.
pub fn readings(pieces: [Piece], line: Str, has_message: Bool = false) -> List<Reading> {
  match pieces.first() {
    none => if has_message or line.is_empty() { [Reading { message: line }] } else { [] }
    some(:literal(text)) =>
      readings(pieces[1..], line.strip_prefix(text) else return [], has_message)
    some(:optional(inner)) =>
      readings(inner + pieces[1..], line, has_message) + readings(pieces[1..], line, has_message)
    some(piece) => cells(piece, line).flat_map(((size, fields)) => {
      cut = Cut { piece, text: line[..size], rest: line[size..] }
      readings(pieces[1..], cut.rest, has_message)
        .map(rest => Reading { ..rest, fields: fields + rest.fields, cuts: [cut] + rest.cuts })
    })
  }
}

// Returns the first of a line's readings, unless it parts a time from its date or padding and
// another doesn't. The last time in the line has the first say.
pub fn preferred(line: Str, all: [Reading]) -> Reading? {
  first = try all.first()
  for cut in reverse first.cuts {
    (start, digit) = cut.whole_time(line) else continue
    if cut.has_time(line, start, digit) { continue }
    whole = all.filter(other => other.cuts.any(each => each.has_time(line, start, digit)))
    if not whole.is_empty() { return preferred(line, whole) }
  }

  first
}

fn Cut.kind(self) -> Kind? {
  if @piece is :field(kind, _) | :key(kind, _, _) | :lone_key(kind, _) { kind } else { none }
}

// Returns where the cut's value begins in the line.
fn Cut.value_start(self, line: Str) -> Int {
  line.size - @rest.size - @text.trim_start_chars(" ").size
}

// If this is a time that has its date or padding before it, returns where each of those begins.
fn Cut.whole_time(self, line: Str) -> (Int, Int)? {
  own = match @kind() {
    some(:time) if @text.trim().starts_with("11:") => "1111-11-11 "
    some(:hour) if @text.trim() == "1" => " "
    else => return none
  }

  digit = @value_start(line)
  ((try line[..digit].strip_suffix(own)).size, digit)
}

fn Cut.has_time(self, line: Str, start: Int, digit: Int) -> Bool {
  end = line.size - @rest.size
  @kind() is some(:time | :hour) and end - @text.size <= start <= @value_start(line) <= digit < end
}

// Returns each size that a field or a key could have at the start of the line, the best first, with
// what it then adds to the entry. A key's values come before its being unset, which adds nothing.
fn cells(piece: Piece, line: Str) -> List<(Int, List<NamedValue>)> {
  (kind, width, unset): (Kind, Width, Text?) = match piece {
    :field(kind, width) | :lone_key(kind, width) => (kind, width, none)
    :key(kind, width, default_text) => (kind, width, width.unset(default_text))
    else => panic("only a field or a key has cells")
  }

  var found =
    values(kind, width, line, unset).map(((size, value)) => (size, as_fields(kind, value)))
  if unset is some(text) and line.starts_with(text) { found.push((text.size, [])) }
  found
}

// A line number of ? is absent.
fn as_fields(kind: Kind, value: Value) -> List<NamedValue> {
  if kind is :line and value == :text("?") { [] } else { [NamedValue { name: kind.name, value }] }
}

// Returns the size and value of each cell that the line could begin with, the best first.
fn values(kind: Kind, width: Width, line: Str, unset: Text?) -> List<(Int, Value)> {
  var found = List<(Int, Value)>()
  for padding in reverse 0..=(if width.is_left_aligned { 0 } else { width.min }) {
    if not line.starts_with(" ".repeat(padding)) { continue }
    room = first_units(line[padding..], if padding > 0 { width.min - padding } else { width.max })
    for count in reverse 0..=room.char_count() {
      text = room.first_chars(count)
      cell = width.pad(text)
      if not line.starts_with(cell) or not cell[padding..].starts_with(text) { continue }

      // A default that's a number or a time is that value, whatever follows it.
      is_default = cell == unset and kind is not :tag
      if value_of(kind, text) is some(value)
          and (is_default or not is_cut_short(kind, text, room)) {
        found.push((cell.size, value))
      }
    }
  }

  // Free text is as short as it can be, and has none of the padding.
  if kind is :text | :word { found.sort_by(((size, value)) => (size, "{value}".size)) }
  found
}

fn value_of(kind: Kind, text: Str) -> Value? {
  match kind {
    :text | :message => :text(text)
    :word => if text.is_empty() or text.has(' ') or text.has('\t') { none } else { :text(text) }
    :choice => if levels.has(text) { :text(text) } else { none }
    :int => :int(try text.to_int())
    :line => if text == "?" { :text(text) } else { :int(try text.to_int()) }
    :float => if looks_like_float(text) { :float(try text.to_float()) } else { none }
    :time => :time(try iso_time(text))
    :hour => match text {
      "1" | " 1" => :time(Time { hour: 1 })
      "11" | " 11" => :time(Time { hour: 11 })
      else => none
    }
    :tag => if text.is_empty() or not text.trim_chars(ascii_set("ae")).is_empty() {
      none
    } else {
      :text(text)
    }
  }
}

// Whether a value that `room` begins with leaves behind something that has to be part of it.
fn is_cut_short(kind: Kind, text: Str, room: Str) -> Bool {
  rest = room[text.size..]
  ones = rest.bytes.skip(0, "1")
  match kind {
    :text | :word | :message | :choice => false
    :tag => rest.starts_with("a") or rest.starts_with("e")
    :int => ones > 0
    :line => ones > 0 and text != "?"
    :float => ones > 0 or longest_float(room).to_float() is none
    :hour => ones > 0 and text.trim().size == 1
    :time => (ones > 0 and text.trim_end_chars("1").ends_with("."))
      or (ones > 1 and (text.ends_with("-11") or text.ends_with("+11")))
  }
}

// The only digit in the models' lines is 1.
fn looks_like_float(text: Str) -> Bool {
  var shape = copy text.bytes
  shape.dedup_by(byte => byte)
  if shape.count(byte => byte != '1') < text.bytes.count(byte => byte != '1') { return false }
  (mantissa, exponent) = shape.lower_ascii().utf8_lossy().replace("+", "-").cut('e')
  mantissa.trim_prefix("-") is "1" | ".1" | "1.1" and exponent is none | some("1" | "-1")
}

fn longest_float(text: Str) -> Str {
  for count in reverse 0..=text.char_count() {
    if looks_like_float(text.first_chars(count)) { return text.first_chars(count) }
  }

  ""
}

fn iso_time(text: Str) -> Time? {
  var time = Time { hour: 11, minute: 11, second: 11 }, rest = text
  if rest.strip_prefix("1111-11-11 ") is some(after) {
    (time, rest) = (Time { ..time, year: 1111, month: 11, day: 11 }, after)
  }

  rest = try rest.strip_prefix("11:11:11")
  if rest.starts_with(".1") {
    end = rest.bytes.skip(1, "1")
    if end > 10 { return none }
    time.nanosecond = try rest[1..end].pad_end(9, '0').to_int()
    rest = rest[end..]
  }

  match rest {
    "" => time
    "-11" => Time { ..time, offset: -660 }
    "+11" => Time { ..time, offset: 660 }
    "-1111" | "-11:11" => Time { ..time, offset: -671 }
    "+1111" | "+11:11" => Time { ..time, offset: 671 }
    else => none
  }
}

// Tries every choice of optional parts, with the keys unset.
pub fn has_adjacent_free_text(pieces: [Piece], follows_free_text: Bool = false) -> Bool {
  match pieces.first() {
    none => false
    some(:optional(inner)) => has_adjacent_free_text(inner + pieces[1..], follows_free_text)
      or has_adjacent_free_text(pieces[1..], follows_free_text)
    some(:field(:text | :word | :message, _) | :key(:word, _, _) | :lone_key(:word, _)) =>
      follows_free_text or has_adjacent_free_text(pieces[1..], true)
    some(:key(_, width, default_text)) if width.unset(default_text).is_empty() =>
      has_adjacent_free_text(pieces[1..], follows_free_text)
    else => has_adjacent_free_text(pieces[1..])
  }
}

test "layouts and lines are treated as the model says" (seed: u64, has_message: Bool) {
  var rng = random.new(seed)
  for _ in 0..10 {
    pieces = some_pieces(edit rng, 7)
    text = syntax(pieces) + if has_message { "%msg" } else { "" }
    ending: Piece = if has_message { :field(:message, :unpadded) } else { :literal("") }
    if has_adjacent_free_text(pieces + [ending]) {
      expect loglayout.compile(text, types()) fails :adjacent_free_text(_, _)
      continue
    }

    layout = loglayout.compile(text, types())
    present = chosen(edit rng, pieces)
    line = written(edit rng, present)

    // The other kinds can be cut to what isn't a value, or run into what follows them.
    if present.all(piece => piece is :literal(_) | :field(:text | :word | :choice, _)) {
      expect layout.parse_line(line) is not none
    }

    // The line is also tried with each character lost, and with noise at each place.
    for count in 0..=line.char_count() {
      before = line.first_chars(count)
      shortened = before + line[line.first_chars(count + 1).size..]
      for changed in [shortened, before + noise(edit rng) + line[before.size..]] {
        found = layout.parse_line(changed).map(entry => (entry.fields, entry.message))
        expected = preferred(changed, readings(pieces, changed, has_message))
          .map(reading => (reading.fields, reading.message))
        expect (text, changed, found) == (text, changed, expected)
      }
    }
  }
}
