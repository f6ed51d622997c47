// Compares the package with a slow, plain model on generated layouts and lines. The model tries
// every way to cut a line, and keeps a cut if a logger could have written each piece.
import loglayout { FieldType, Layout, NamedValue, Value }

type Kind = text | word | level

// With so few characters, values and fixed text often look like each other.
table Letter | text: Str {
  a          | "a"
  b          | "b"
  space      | " "
  colon      | ":"
  accent     | "é"
}

table Width | syntax: Str | min: Int | max: Int | is_left_aligned: Bool {
  unpadded  | ""          | 0        | 1000     | false
  left      | "-3"        | 3        | 1000     | true
  right     | "3"         | 3        | 1000     | false
  cut       | ".3"        | 0        | 3        | false
  fixed     | "-3.3"      | 3        | 3        | true
  ranged    | "2.4"       | 2        | 4        | false
}

type Sample = List<Letter> where it.size <= 4

// A field and an optional part also say what the logger will write for them.
type Piece = literal(Letter) | field(Kind, Width, Sample)
type Pieces = List<Piece> where it.size <= 2
data Group { pieces: Pieces, is_optional: Bool, is_written: Bool }
type Groups = List<Group> where it.size <= 4

const levels: List<Text> = ["a", "ab", "abé"]
const types: List<(Str, FieldType)> = [("text", :text), ("word", :word), ("level", :one_of(levels))]

fn compiled(groups: [Group], has_message: Bool) -> Layout {
  var layout = ""
  for group in groups {
    text = group.pieces.map(piece => piece.syntax()).join("")
    layout.add(if group.is_optional { "%?\{{text}}" } else { text })
  }

  loglayout.compile(if has_message { layout + "%msg" } else { layout }, types)
}

fn Piece.syntax(self) -> Text {
  match self {
    :literal(letter) => letter.text
    :field(kind, width, _) => "%{width.syntax}{kind.name}\{}"
  }
}

fn spelled(letters: [Letter]) -> Text { letters.map(letter => letter.text).join("") }

fn Width.pad(self, value: Str) -> Text {
  padding = " ".repeat(max(@min - value.char_count(), 0))
  if @is_left_aligned { value + padding } else { padding + value }
}

fn Piece.written(self) -> Text {
  match self {
    :literal(letter) => letter.text
    :field(:text, width, sample) => width.pad(spelled(sample).first_chars(width.max))
    :field(:word, width, sample) =>
      width.pad("{spelled(sample)}b".replace(" ", "").first_chars(width.max))
    :field(:level, width, sample) => width.pad(levels[sample.size % levels.size])
  }
}

// Returns the shortest value that a logger would pad to just this text.
fn value_in(cell: Str, kind: Kind, width: Width) -> Text? {
  trimmed = if width.is_left_aligned { cell.trim_end() } else { cell.trim_start() }
  value = try [trimmed, cell].first_where(value => width.pad(value) == cell)
  is_valid = match kind {
    :text => true
    :word => not value.is_empty() and not value.has(' ')
    :level => levels.has(value)
  }

  if is_valid and cell.char_count() <= width.max { value } else { none }
}

data Reading { fields: List<NamedValue>, message: Text }

// Matches `pieces`, and then `groups`.
fn model(pieces: [Piece], groups: [Group], line: Str, has_message: Bool) -> Reading? {
  match pieces.first() {
    none => {
      group = groups.first() else {
        return if has_message or line.is_empty() {
          Reading { fields: [], message: line }
        } else {
          none
        }
      }

      present = model(group.pieces, groups[1..], line, has_message)
      if present is none and group.is_optional {
        model([], groups[1..], line, has_message)
      } else {
        present
      }
    }
    some(:literal(letter)) =>
      model(pieces[1..], groups, try line.strip_prefix(letter.text), has_message)
    some(:field(kind, width, _)) => {
      for count in 0..=line.char_count() {
        cell = line.first_chars(if kind is :level { line.char_count() - count } else { count })
        value = value_in(cell, kind, width) else continue
        rest = model(pieces[1..], groups, line[cell.size..], has_message) else continue
        return Reading {
          ..rest,
          fields: [NamedValue { name: kind.name, value: Value.text(value) }] + rest.fields,
        }
      }

      none
    }
  }
}

// Tries every choice of optional parts.
fn has_adjacent_free_text(groups: [Group], has_message: Bool) -> Bool {
  for choice in 0..(1 << groups.size) {
    var is_free = List<Bool>()
    for index, group in groups {
      if group.is_optional and ((choice >> index) & 1) == 0 { continue }
      is_free.append(group.pieces.map(piece => piece is :field(:text | :word, _, _)))
    }

    is_free.push(has_message)
    for at in 1..is_free.size {
      if is_free[at - 1] and is_free[at] { return true }
    }
  }

  false
}

test "layouts and lines are treated as the model says" (
  groups: Groups,
  has_message: Bool,
  noise: Sample,
) {
  if has_adjacent_free_text(groups, has_message) {
    expect compiled(groups, has_message) fails :adjacent_free_text(_, _)
    return
  }

  layout = compiled(groups, has_message)
  written = groups.filter(group => group.is_written or not group.is_optional)
  line = written.flat_map(group => group.pieces.map(piece => piece.written())).join("")
  expect layout.parse_line(line) is not none

  // The line is also tried with each character lost, and with noise at each place.
  for count in 0..=line.char_count() {
    before = line.first_chars(count)
    shortened = before + line[line.first_chars(count + 1).size..]
    for changed in [shortened, before + spelled(noise) + line[before.size..]] {
      found = layout.parse_line(changed)
        .map(entry => Reading { fields: entry.fields, message: entry.message })
      expect found == model([], groups, changed, has_message)
    }
  }
}
