// Writes generated values as a logger would, and reads them back.
import loglayout
import zone
import ./helpers { layout, one_line, strung_together }
import ./pieces { cut_by_java }

type Level = info | warn | warning | error

data Event { seconds: u32, thread: Text, level: Level, pid: Int?, took: F64, message: List<Text> }

// Padding would hide a space at the end of the thread's name.
fn Event.thread_name(self) -> Text { one_line(@thread).trim_end_chars(" ") }

fn Event.message_text(self) -> Text { @message.map(line => one_line(line)).join("\n") }

fn Event.written(self) -> Text {
  time = zone.format("%F %T,%3f", Moment.from_seconds(@seconds))
  pid = if @pid is some(number) { "{"{number}".pad_start(5)} " } else { "" }
  level = @level.name.upper_ascii().pad_end(5)
  thread = @thread_name() + " ".repeat(max(6 - @thread_name().utf16_size(), 0))
  "{time} [{thread}] {level} {pid}- {@message_text()} ({@took}s)\n"
}

test "what a logger wrote is read back" (generated: List<Event>) {
  events = generated.filter(event => event.took.is_finite())
  log = events.map(event => event.written()).join("")
  items = layout(`%time [%-6thread] %-5level %?{%5pid }- %msg (%took{}s)%n`).read(log)
  expect items.size == events.size
  for at, event in events {
    :entry(entry) = items[at] else panic("a line is unmatched")
    expect entry.time("time")?.moment(assumed_offset: 0) == Moment.from_seconds(event.seconds)
    expect entry.text("thread") == event.thread_name()
    expect entry.text("level") == event.level.name.upper_ascii()
    expect entry.int("pid") == event.pid and entry.float("took") == event.took
    expect entry.message == event.message_text()
  }
}

type Count = Int where 0 <= it <= 6

// The characters at each edge of UTF-8's sizes.
const characters = [
  "a",
  "\u{7f}",
  "\u{80}",
  "\u{7ff}",
  "\u{800}",
  "\u{ffff}",
  "\u{10000}",
  "\u{10ffff}",
]

test "a value that Java padded and cut is read back, whatever its characters" (
  picks: List<u8>,
  least: Count,
  spare: Count,
  is_left_aligned: Bool,
  keeps_start: Bool,
) {
  value = strung_together(characters, picks)
  kept = cut_by_java(value, least + spare, keeps_start)
  padding = " ".repeat(max(least - kept.utf16_size(), 0))
  cell = if is_left_aligned { kept + padding } else { padding + kept }
  width = "{"-".repeat(Int(is_left_aligned))}{least}.{"-".repeat(Int(keeps_start))}{least + spare}"
  compiled = loglayout.compile("[%{width}user|%{width}choice|%{width}msg]", [
    ("user", :text),
    ("choice", :one_of([value])),
  ])

  entry = compiled.parse_line("[{cell}|{cell}|{cell}]") else panic("%{width} refused `{cell}`")
  expect entry.text("user") == kept and entry.text("choice") == value and entry.message == kept
}
