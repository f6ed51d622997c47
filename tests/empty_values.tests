// Tries each short layout that has a custom field between two free-text fields.
import loglayout { FieldType }

table Filler    | syntax: Str     | written: Str | can_vanish: Bool {
  nothing       | ""              | ""           | true
  fixed         | "-"             | "-"          | false
  optional      | `%?{-}`         | "-"          | true
  nested        | `%?{%?{-}%pid}` | "-7"         | true
  choice        | "%flag"         | "*"          | true
  padded_choice | "%1flag"        | "*"          | false
  number        | "%pid"          | "-7"         | false
  custom        | "%plus"         | "+"          | true
  padded_custom | "%1plus"        | "+"          | false
}

fn one_or_none(text: Str, byte: u8) -> Size? { Int(text.get(0) == byte) }

test "a custom value may be empty unless all else between two free-text fields can vanish" {
  types: List<(Str, FieldType)> = [
    ("user", each(FieldType.text, FieldType.word)),
    ("flag", :one_of(["", "*"])),
    ("pid", :int),
    ("plus", :custom(one_or_none(_, '+'))),
    ("id", :custom(one_or_none(_, '#'))),
  ]

  (before, after) = (each(Filler.all), each(Filler.all))
  text =
    "%user{before.syntax}{each("%id", "%.2id")}{after.syntax}{each("%msg", "%user", `%?{%msg}`)}"
  layout = loglayout.compile(text, types)
  entry = try layout.parse_line("ann{before.written}#{after.written}up")
  expect entry.text("user") == "ann" and entry.text("id") == "#"

  without_id = layout.parse_line("ann{before.written}{after.written}up")
  if before.can_vanish and after.can_vanish {
    expect without_id is none
  } else {
    expect without_id?.text("id") == ""
  }
}
