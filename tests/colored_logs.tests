// Colors generated layouts and logs, and compares what's read with the same ones without color.
import loglayout { Entry, Item, Line }
import random { Rng }
import ./helpers { pasted, pushed }
import ./model { has_adjacent_free_text }
import ./pieces { Piece, Width, noise, optional_name, pick, some_pieces, syntax, types, written }

fn in_group(edit rng: Rng, contents: Str) -> Text {
  pick(edit rng, ["%red({contents})", "%clr({contents})\{faint}", "%style\{{contents}}\{bold}\{}"])
}

// Puts groups around some runs of the pieces, at any depth.
fn grouped(edit rng: Rng, pieces: [Piece]) -> Text {
  if rng.below(3) == 0 {
    contents = grouped(edit rng, pieces)
    return in_group(edit rng, contents)
  }

  if pieces is [:optional(inner)] {
    return "%{optional_name(inner)}\{{grouped(edit rng, inner)}}"
  }

  if pieces.size < 2 { return syntax(pieces) }
  middle = 1 + rng.below(pieces.size - 1)
  grouped(edit rng, pieces[..middle]) + grouped(edit rng, pieces[middle..])
}

fn some_codes(edit rng: Rng) -> Text {
  var codes = ""
  while rng.below(4) == 0 {
    codes.add("\u{1b}[{pick(edit rng, ["", "0", "1;31", ";", "38;5;9"])}m")
  }

  codes
}

fn colored(edit rng: Rng, line: Str) -> Text {
  var text = some_codes(edit rng)
  for character in line.chars { text.add("{character}{some_codes(edit rng)}") }
  text
}

fn some_line(edit rng: Rng, pieces: [Piece]) -> Text {
  start = pick(edit rng, ["", "", "", "", "\u{feff}", "\tat ", "\u{1b}[1", "\u{1b}[2K"])
  middle = if rng.below(3) > 0 { written(edit rng, pieces) } else { noise(edit rng) }
  start + middle + pick(edit rng, ["", "", "", " k=1"])
}

// Returns the item with the lines that have its numbers in another log.
fn with_lines_of(item: Item, lines: [Text]) -> Item {
  match item {
    :unmatched(line) => :unmatched(Line { ..line, text: lines[line.number - 1] })
    :entry(entry) =>
      :entry(Entry { ..entry, lines: lines[entry.line_number - 1..][..entry.lines.size] })
  }
}

test "color changes nothing but the lines as written" (seed: u64, has_message: Bool) {
  var rng = random.new(seed)
  for _ in 0..20 {
    var pieces = some_pieces(edit rng, 4)
    if has_message { pieces.push(:field(:message, pick(edit rng, Width.all))) }
    pieces.append(some_pieces(edit rng, 2))
    contents = grouped(edit rng, pieces)
    text = if contents == syntax(pieces) { in_group(edit rng, contents) } else { contents }
    if has_adjacent_free_text(pieces) {
      expect pasted(text, types()) fails :adjacent_free_text(_, _)
      continue
    }

    var plain = List<Text>(), lines = List<Text>()
    for _ in 0..6 {
      line = some_line(edit rng, pieces)
      plain.push(line)
      lines.push(colored(edit rng, line))
    }

    log = lines.join("\n") + pick(edit rng, ["\n", "\r\n"])
    kept = ["{lines[0].trim_prefix("\u{feff}")}"] + lines[1..]
    expected = pasted(syntax(pieces), types())
      .read(plain.join("\n") + "\n")
      .map(item => with_lines_of(item, kept))
    layout = pasted(text, types())
    expect (text, log, layout.read(log)) == (text, log, expected)
    expect pushed(layout, lines.map(line => line[..])) == expected
  }
}

// Each part that follows an escape character loses its start, if that completes a code.
fn model_without_codes(line: Str) -> Text {
  parts = line.split('\u{1b}').list()
  parts[0]
    + parts[1..]
      .map(part => {
        after = part.strip_prefix("[")?.trim_start_chars(ascii_set("0123456789;")).strip_prefix("m")
        if after is some(text) { "{text}" } else { "\u{1b}{part}" }
      })
      .join("")
}

test "just the whole codes are left out, among any broken ones" (seed: u64) {
  var rng = random.new(seed), line = ""
  for _ in 0..40 {
    line.add(pick(edit rng, [
      "\u{1b}[",
      "\u{1b}[",
      "\u{1b}",
      "[",
      "m",
      "m",
      "0",
      "9",
      ";",
      ":",
      "é",
    ]))
    expect loglayout.compile("%red(%m)", []).parse_line(line)?.message == model_without_codes(line)
  }
}
