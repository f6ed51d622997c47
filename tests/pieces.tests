// Makes up layouts for the models, and writes lines in them as a logger would.
import loglayout { FieldType }
import random { Rng }

// A line has its standard type, an hour is a time in the format ppH, and a tag is a type of the
// caller's own.
pub type Kind = text | word | choice | int | line | float | time | hour | tag | message

pub table Width | syntax: Str | min: Int | max: Size | is_left_aligned: Bool {
  unpadded      | ""          | 0        | 1000      | false
  left          | "-3"        | 3        | 1000      | true
  right         | "3"         | 3        | 1000      | false
  cut           | ".3"        | 0        | 3         | false
  fixed         | "-3.3"      | 3        | 3         | true
  ranged        | "2.4"       | 2        | 4         | false
  wide_left     | "-10.12"    | 10       | 12        | true
  wide_right    | "10"        | 10       | 1000      | false
}

pub type Piece =
  | literal(Text)
  | field(Kind, Width)
  // A key of the logging context, with its default.
  | key(Kind, Width, Text)
  // A key with no padding or default that's the only field of a %notEmpty part. The logger only
  // writes that part if the key is set.
  | lone_key(Kind, Width)
  | optional(List<Piece>)

// With so few characters, values and fixed text often look like each other.
const letters: List<Text> = ["a", "e", " ", " ", ":", "é", "😀", "1", "-", ".", "?"]

pub const levels: List<Text> = ["a", "ae", "aeé", "a😀", "a1", "a11", " e", " ae"]

// Some of these are values of a key's type, and some begin like one.
const defaults: List<Text> = ["", "", "", "", "-", "1", "11", "a", "1a", " ", "e a", "😀aé"]

fn tag_size(text: Str) -> Size? {
  size = text.bytes.skip(0, ascii_set("ae"))
  if size > 0 { size } else { none }
}

pub fn types() -> List<(Str, FieldType)> {
  [
    ("text", :text),
    ("word", :word),
    ("choice", :one_of(levels)),
    ("int", :int),
    ("float", :float),
    ("time", :time),
    ("hour", :time),
    ("tag", :custom(tag_size)),
  ]
}

pub fn pick<T: Copy>(edit rng: Rng, choices: [T]) -> T { choices[rng.below(choices.size)] }

pub fn noise(edit rng: Rng) -> Text {
  var text = ""
  for _ in 0..rng.below(5) { text.add(pick(edit rng, letters)) }
  text
}

// A layout has at most one message, so a test puts that in for itself.
fn some_kind(edit rng: Rng) -> Kind { pick(edit rng, Kind.all.filter(kind => kind != :message)) }

const key_kinds = [Kind.word, :choice, :int, :float, :time, :tag]

pub fn some_key(edit rng: Rng) -> Piece {
  kind = pick(edit rng, key_kinds)
  width = if rng.below(2) == 0 { Width.unpadded } else { pick(edit rng, Width.all) }
  :key(kind, width, pick(edit rng, defaults))
}

fn some_not_empty_part(edit rng: Rng) -> Piece {
  var inner = List.filled_by(rng.below(3), _ => Piece.literal(pick(edit rng, letters)))
  key = Piece.lone_key(pick(edit rng, key_kinds), pick(edit rng, [Width.unpadded, :unpadded, :cut]))
  inner.insert(rng.below(inner.size + 1), key)
  :optional(inner)
}

// Returns up to `most` pieces, with optional parts that nest three deep.
pub fn some_pieces(edit rng: Rng, most: Int, depth: Int = 0) -> List<Piece> {
  var pieces = List<Piece>()
  for _ in 0..rng.below(most + 1) {
    pieces.push(match rng.below(if depth < 3 { 11 } else { 8 }) {
      0..=2 => :literal(pick(edit rng, letters))
      3 => :field(pick(edit rng, [Kind.text, :word]), pick(edit rng, Width.all))
      4 => :field(some_kind(edit rng), pick(edit rng, Width.all))
      5 | 6 => :field(some_kind(edit rng), :unpadded)
      7 => some_key(edit rng)
      8 => some_not_empty_part(edit rng)
      else => :optional(some_pieces(edit rng, 3, depth + 1))
    })
  }

  pieces
}

// Returns a whole layout, with a message somewhere in it.
pub fn some_layout(edit rng: Rng) -> List<Piece> {
  var middle = some_pieces(edit rng, 2)
  middle.insert(rng.below(middle.size + 1), :field(:message, pick(edit rng, Width.all)))
  if rng.below(3) == 0 { middle = [:optional(middle)] }
  some_pieces(edit rng, 3) + middle + some_pieces(edit rng, 3)
}

pub fn syntax(pieces: [Piece]) -> Text {
  var layout = ""
  for piece in pieces {
    layout.add(match piece {
      :literal(text) => text
      :field(:hour, width) => "%{width.syntax}hour\{ppH}"
      :field(kind, width) => "%{width.syntax}{kind.name}\{}"
      :key(kind, width, "") | :lone_key(kind, width) => "%{width.syntax}X\{{kind.name}}"
      :key(kind, width, default_text) => "%{width.syntax}X\{{kind.name}:-{default_text}}"
      :optional(inner) => "%{optional_name(inner)}\{{syntax(inner)}}"
    })
  }

  layout
}

pub fn optional_name(inner: [Piece]) -> Str {
  if inner.any(piece => piece is :lone_key(_, _)) { "notEmpty" } else { "?" }
}

// Takes or leaves each optional part.
pub fn chosen(edit rng: Rng, pieces: [Piece]) -> List<Piece> {
  var kept = List<Piece>()
  for piece in pieces {
    if piece is :optional(inner) {
      if rng.below(3) > 0 { kept.append(chosen(edit rng, inner)) }
    } else {
      kept.push(piece)
    }
  }

  kept
}

pub fn written(edit rng: Rng, pieces: [Piece]) -> Text {
  var line = ""
  for piece in chosen(edit rng, pieces) {
    match piece {
      :literal(text) => line.add(text)
      :key(_, width, default_text) if rng.below(2) == 0 => line.add(width.unset(default_text))
      :field(kind, width) | :key(kind, width, _) | :lone_key(kind, width) =>
        line.add(width.pad(first_units(some_value(edit rng, kind), width.max)))
      :optional(_) => panic("the optional parts have been chosen")
    }
  }

  line
}

fn some_value(edit rng: Rng, kind: Kind) -> Text {
  match kind {
    :text | :message => noise(edit rng)
    :word => "{noise(edit rng)}e".replace(" ", "")
    :choice => pick(edit rng, levels)
    :int => pick(edit rng, ["1", "11", "-1", "+111", "1111111111111111111"])
    :line => pick(edit rng, ["1", "11", "?", "?"])
    :float => pick(edit rng, ["1", "-1.1", ".11", "1e1", "1.1E-11", "1e111"])
    :time => pick(edit rng, ["", "", "1111-11-11 "])
      + "11:11:11"
      + pick(edit rng, ["", "", ".1", ".111111111"])
      + pick(edit rng, ["", "", "-11", "-1111", "-11:11"])
    :hour => pick(edit rng, [" 1", "11"])
    :tag => pick(edit rng, ["a", "ea", "aeae"])
  }
}

pub fn Width.pad(self, value: Str) -> Text {
  padding = " ".repeat(max(@min - value.utf16_size(), 0))
  if @is_left_aligned { value + padding } else { padding + value }
}

// Returns what's written for a key that isn't set.
pub fn Width.unset(self, default_text: Str) -> Text {
  @pad(cut_by_java(default_text, @max, keeps_start: false))
}

// Java cuts a string's UTF-16 units, and writes ? for half a pair.
pub fn cut_by_java(value: Str, count: Size, keeps_start: Bool) -> Text {
  all = value.to_utf16()
  var kept = copy if keeps_start { all.first_items(count) } else { all.last_items(count) }
  if kept.first() is some(0xdc00..=0xdfff) { kept[0] = 0x3f }
  if kept.last() is some(0xd800..=0xdbff) { kept[kept.size - 1] = 0x3f }
  Text.from_utf16(kept)
}

// Returns the whole characters that Java would find in the text's first `count` units.
pub fn first_units(text: Str, count: Int) -> Str {
  var kept = text.first_chars(count)
  while kept.utf16_size() > count { _ = kept.next_back() }
  kept
}
