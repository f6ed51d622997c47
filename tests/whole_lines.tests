// An entry must never say something that the logger couldn't have logged. This lists all that a
// whole line could stand for, and knows nothing of which reading the package prefers.
import loglayout { Entry, NamedValue }
import random
import ./helpers { only_entry, summary }
import ./model { has_adjacent_free_text, readings }
import ./pieces { pick, some_layout, syntax, types, written }

fn is_entry_of(entry: Entry, reading: [NamedValue]) -> Bool {
  message = reading.first_where(field => field.name == "message").map(field => "{field.value}")
  entry.message == (message else "")
    and entry.fields == reading.filter(field => field.name != "message")
}

test "a line that a logger wrote is read as something that it could have logged" (seed: u64) {
  var rng = random.new(seed)
  for _ in 0..20 {
    pieces = some_layout(edit rng)
    if has_adjacent_free_text(pieces) { continue }
    text = syntax(pieces)
    layout = loglayout.compile(text, types())
    for _ in 0..5 {
      line = written(edit rng, pieces)
      possible = readings(pieces, line)

      // A width can cut a number or a time to what isn't one.
      if possible.is_empty() { continue }
      expect layout.parse_line(line) is not none
      entry = try layout.parse_line(line)
      if not possible.any(reading => is_entry_of(entry, reading.fields)) {
        panic("`{text}` read `{line}` as `{summary(entry)}`")
      }
    }
  }
}

test "a trace adds to the message and changes nothing else, however its lines end" (seed: u64) {
  var rng = random.new(seed)
  for _ in 0..20 {
    pieces = [:literal(">")] + some_layout(edit rng)
    line = written(edit rng, pieces)
    if has_adjacent_free_text(pieces) or readings(pieces, line).is_empty() { continue }
    layout = loglayout.compile(syntax(pieces), types(), split_pairs: true)

    // Each ... is like the end of an entry.
    template = pick(edit rng, [
      "\tat ...",
      "Error...\n  at ...\n...",
      "Traceback (most recent call last):\n...",
    ])
    trace = template.replace("...", pick(edit rng, [" k=1", written(edit rng, pieces[1..])]))
    entry = only_entry(layout, "{line}\n{trace}\n")
    plain = try layout.parse_line(line)
    expect entry == Entry { ..plain, lines: entry.lines, message: "{plain.message}\n{trace}" }
  }
}
