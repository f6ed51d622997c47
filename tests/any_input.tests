// What holds for any layout and any log, even one that no logger would write.
import ./helpers { layout, one_line, pushed, strung_together }

const layout_pieces = [
  "%msg",
  "%-4msg",
  "%user",
  "%3.5name",
  "%-4pid",
  "%took",
  "%.5level",
  "%time",
  `%time{MMM d}`,
  `%time{UNIX}`,
  `%?{`,
  "}",
  " ",
  " ",
  "é",
  ":",
  "%",
  `\`,
]

const log_pieces = [
  "\n",
  "\n",
  "\r",
  " ",
  " ",
  "é",
  ":",
  "7",
  "-",
  ".",
  "INFO",
  "09:30:00",
  "Jan ",
  "k=",
  `"`,
  `\`,
  "\u{feff}",
]

test "any log is read the same whole or a line at a time" (
  layout_picks: List<u8>,
  log_picks: List<u8>,
  noise: Text,
) {
  compiled = layout(strung_together(layout_pieces, layout_picks), split_pairs: true) catch _ {
    return
  }

  log = strung_together(log_pieces, log_picks) + noise

  expect pushed(compiled, log.lines()) == compiled.read(log)
}

table Ending | text: Str {
  lf         | "\n"
  cr_lf      | "\r\n"
}

type Start = nothing | entry | mark | marked_entry | twice_marked_entry

table spelled(start: Start) -> Str {
  :nothing            => ""
  :entry              => "INFO "
  :mark               => "\u{feff}"
  :marked_entry       => "\u{feff}INFO "
  :twice_marked_entry => "\u{feff}\u{feff}INFO "
}

// The reader gets the lines that the log was made from, so nothing has split them for both.
test "a log is read as the lines that were written to it" (
  written: List<(Start, Text, Ending)>,
  is_cut_off: Bool,
) {
  var lines = List<Text>(), log = ""
  for (start, rest, ending) in written {
    line = spelled(start) + one_line(rest)
    lines.push(line)
    log.add(line + ending.text)
  }

  if is_cut_off {
    lines.push("INFO la")
    log.add("INFO la")
  }

  compiled = layout(each("%level %msg", "%level %user", "%msg"))
  expect pushed(compiled, lines.map(line => line[..])) == compiled.read(log)
}

test "any text is compiled or refused, and doesn't panic" (text: Text) {
  for attempt in [text, "%{text}", "%time\{{text}}"] {
    _ = layout(attempt) catch _ { continue }
  }
}

test "hostile lines take time in proportion to their length" {
  layout_text =
    each("%user%took! %msg", "%-3user:%3name:%.9thread! %msg", `%msg %user%?{ %thread}!`, "%msg")
  line = each("0", ":", " ", `k="a `).repeat(20_000)
  expect layout(layout_text, split_pairs: true).read(line).size == 1
}
