// Writes logs as a logger would, and reads them back. Also tries input that no logger would write.
import loglayout
import zone
import ./helpers { layout, pushed, types }
import ./pieces { cut_by_java }

type Level = info | warn | warning | error

data Event { seconds: u32, thread: Text, level: Level, pid: Int?, took: F64, message: List<Text> }

fn one_line(text: Str) -> Text { text.replace("\n", "").replace("\r", "") }

// Padding would hide a space at the end of the thread's name.
fn Event.thread_name(self) -> Text { one_line(@thread).trim_end_chars(" ") }

fn Event.message_text(self) -> Text { @message.map(line => one_line(line)).join("\n") }

fn Event.written(self) -> Text {
  time = zone.format("%F %T,%3f", Moment.from_seconds(@seconds))
  pid = if @pid is some(number) { "{"{number}".pad_start(5)} " } else { "" }
  level = @level.name.upper_ascii().pad_end(5)
  thread = @thread_name() + " ".repeat(max(6 - @thread_name().utf16_size(), 0))
  "{time} [{thread}] {level} {pid}- {@message_text()} ({@took}s)\n"
}

test "what a logger wrote is read back" (generated: List<Event>) {
  events = generated.filter(event => event.took.is_finite())
  log = events.map(event => event.written()).join("")
  items = layout(`%time [%-6thread] %-5level %?{%5pid }- %msg (%took{}s)%n`).read(log)
  expect items.size == events.size
  for at, event in events {
    :entry(entry) = items[at] else panic("a line is unmatched")
    expect entry.time("time")?.moment(assumed_offset: 0) == Moment.from_seconds(event.seconds)
    expect entry.text("thread") == event.thread_name()
    expect entry.text("level") == event.level.name.upper_ascii()
    expect entry.int("pid") == event.pid and entry.float("took") == event.took
    expect entry.message == event.message_text()
  }
}

type Count = Int where 0 <= it <= 6

// The characters at each edge of UTF-8's sizes.
const characters = [
  "a",
  "\u{7f}",
  "\u{80}",
  "\u{7ff}",
  "\u{800}",
  "\u{ffff}",
  "\u{10000}",
  "\u{10ffff}",
]

test "a value that Java padded and cut is read back, whatever its characters" (
  picks: List<u8>,
  least: Count,
  spare: Count,
  is_left_aligned: Bool,
  keeps_start: Bool,
) {
  value = pick(characters, picks)
  kept = cut_by_java(value, least + spare, keeps_start)
  padding = " ".repeat(max(least - kept.utf16_size(), 0))
  cell = if is_left_aligned { kept + padding } else { padding + kept }
  width = "{"-".repeat(Int(is_left_aligned))}{least}.{"-".repeat(Int(keeps_start))}{least + spare}"
  compiled = loglayout.compile("[%{width}user|%{width}choice|%{width}msg]", [
    ("user", :text),
    ("choice", :one_of([value])),
  ])

  entry = compiled.parse_line("[{cell}|{cell}|{cell}]") else panic("%{width} refused `{cell}`")
  expect entry.text("user") == kept and entry.text("choice") == value and entry.message == kept
}

const layout_pieces = [
  "%msg",
  "%-4msg",
  "%user",
  "%3.5name",
  "%-4pid",
  "%took",
  "%.5level",
  "%time",
  `%time{MMM d}`,
  `%time{UNIX}`,
  `%?{`,
  "}",
  " ",
  " ",
  "é",
  ":",
  "%",
  `\`,
]

const log_pieces = [
  "\n",
  "\n",
  "\r",
  " ",
  " ",
  "é",
  ":",
  "7",
  "-",
  ".",
  "INFO",
  "09:30:00",
  "Jan ",
  "k=",
  `"`,
  `\`,
  "\u{feff}",
]

fn pick(pieces: [Str], picks: [u8]) -> Text {
  picks.map(pick => pieces[Int(pick) % pieces.size]).join("")
}

test "any log is read the same whole or a line at a time" (
  layout_picks: List<u8>,
  log_picks: List<u8>,
  noise: Text,
) {
  compiled = loglayout.compile(
    pick(layout_pieces, layout_picks),
    types,
    split_pairs: true,
  ) catch _ {
    return
  }

  log = pick(log_pieces, log_picks) + noise

  expect pushed(compiled, log.lines()) == compiled.read(log)
}

table Ending | text: Str {
  lf         | "\n"
  cr_lf      | "\r\n"
}

type Start = nothing | entry | mark | marked_entry | twice_marked_entry

table spelled(start: Start) -> Str {
  :nothing            => ""
  :entry              => "INFO "
  :mark               => "\u{feff}"
  :marked_entry       => "\u{feff}INFO "
  :twice_marked_entry => "\u{feff}\u{feff}INFO "
}

// The reader gets the lines that the log was made from, so nothing has split them for both.
test "a log is read as the lines that were written to it" (
  written: List<(Start, Text, Ending)>,
  is_cut_off: Bool,
) {
  var lines = List<Text>(), log = ""
  for (start, rest, ending) in written {
    line = spelled(start) + one_line(rest)
    lines.push(line)
    log.add(line + ending.text)
  }

  if is_cut_off {
    lines.push("INFO la")
    log.add("INFO la")
  }

  compiled = layout(each("%level %msg", "%level %user", "%msg"))
  expect pushed(compiled, lines.map(line => line[..])) == compiled.read(log)
}

test "any text is compiled or refused, and doesn't panic" (text: Text) {
  for attempt in [text, "%{text}", "%time\{{text}}"] {
    _ = layout(attempt) catch _ { continue }
  }
}

test "hostile lines take time in proportion to their length" {
  layout_text =
    each("%user%took! %msg", "%-3user:%3name:%.9thread! %msg", `%msg %user%?{ %thread}!`, "%msg")
  line = each("0", ":", " ", `k="a `).repeat(20_000)
  expect loglayout.compile(layout_text, types, split_pairs: true).read(line).size == 1
}
