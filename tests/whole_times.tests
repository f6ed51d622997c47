// A time's date or padding may be left out, so the text before a time could take it.
import loglayout { FieldType, Pair }
import random { Rng }
import ./helpers { parsed, pasted, read_log, summary }
import ./model { has_adjacent_free_text, readings }
import ./pieces { Piece, pick, some_layout, syntax, types, written }

const written_time = "2027-01-08 09:30:00,250"
const whole_time = "time=2027-01-08T09:30:00.25"

test "a time after the message keeps its date" {
  entry = try pasted("%p %m %d%n").parse_line("INFO up port=80 {written_time}")
  expect summary(entry) == "level=INFO|{whole_time}|up"
  expect entry.pairs == [Pair { key: "port", value: "80" }]
  expect parsed(pasted("%p %m %d%n"), "INFO due 2027-01-09 {written_time}")
    == "level=INFO|{whole_time}|due 2027-01-09"
  expect parsed(pasted("%p %m %t %d%n"), "INFO up main {written_time}")
    == "level=INFO|thread=main|{whole_time}|up"
  expect read_log(pasted("%p %m %d%n"), "INFO a\nb {written_time}\nc\n\tat d")
    == ["1 level=INFO|{whole_time}|a\nb\nc\n\tat d"]
}

test "a time after an optional field keeps its date" {
  text = `%notEmpty{%X{user} }%d %p %m%n`
  expect parsed(pasted(text), "{written_time} INFO up") == "{whole_time}|level=INFO|up"
  expect parsed(pasted(text), "ann {written_time} INFO up") == "user=ann|{whole_time}|level=INFO|up"
}

test "a time has no date if there's none straight before it" {
  expect parsed(pasted("%p %m %d%n"), "INFO up 09:30:00") == "level=INFO|time=09:30:00|up"
  expect parsed(pasted("%p %m %d%n"), "INFO due 2027-02-30 09:30:00")
    == "level=INFO|time=09:30:00|due 2027-02-30"
}

test "a time has no date if the line can't be read with it" {
  expect parsed(pasted("%day %d %p %m", [("day", :word)]), "{written_time} INFO up")
    == "day=2027-01-08|time=09:30:00.25|level=INFO|up"
}

test "a time has no date if the message only fits its width with it" {
  expect parsed(pasted(`%?{%10m}%notEmpty{1 %X{id}}%d`, [("id", :int)]), "1 112027-01-08T09:30:00")
    == "time=09:30:00|1 112027-01-08T"
}

test "a time doesn't move to another place in the line for want of its date" {
  expect parsed(pasted("%t %d %m"), "{written_time} next at 10:00:00 sharp")
    == "thread=2027-01-08|time=09:30:00.25|next at 10:00:00 sharp"
  expect parsed(pasted(`%t %?{%d }%m`), "{written_time} up")
    == "thread=2027-01-08|time=09:30:00.25|up"
}

test "the leading fields give way to the date of a time after the message" {
  expect parsed(pasted(`%p%notEmpty{ %m} %d`), "INFO {written_time}") == "level=INFO|{whole_time}|"
  expect parsed(pasted(`%p %?{%t }%m%d`), "INFO {written_time}") == "level=INFO|{whole_time}|"
  expect parsed(pasted(`%?{%t %c }%?{%m }%d`), "up {written_time}") == "{whole_time}|up"
}

test "a leading time keeps its date even if the trailing fields are on a later line" {
  expect read_log(pasted(`%p %?{%t }%?{%c %d }%m [%M]`), "INFO a {written_time} b\nc [run]")
    == ["1 level=INFO|logger=a|{whole_time}|method=run|b\nc"]
}

test "each time keeps its date if it can, whether or not another can" {
  expect parsed(pasted("%t %d %m %d"), "{written_time} up {written_time}")
    == "thread=2027-01-08|time=09:30:00.25|{whole_time}|up"
  expect parsed(pasted("%m %d %t %d"), "up {written_time} a {written_time} {written_time}")
    == "{whole_time}|thread=a {written_time}|{whole_time}|up"
}

test "a date and its time may go to another of the layout's times" {
  expect parsed(pasted(`%?{%t %X{since} }%d %m`, [("since", :time)]), "{written_time} 10:00:00 up")
    == "{whole_time}|10:00:00 up"
}

test "a time keeps its date before text that's long enough for its ends to be remembered" {
  long = "a".repeat(1000)
  expect parsed(pasted(`%?{a b %t %d }%M %?{%d }%c: %m`), "a b {written_time} {long} b: up")
    == "method=a b|{whole_time}|logger={long} b|up"
}

test "a time keeps its padding, which may still be missing" {
  expect parsed(pasted(`%p %m %t %d{ppd MMM}`), "INFO up main {each(" 8", "8")} Jan")
    == "level=INFO|thread=main|time=????-01-08|up"
  expect parsed(pasted(`%p %m %t %d{ppd MMM}`), "INFO up main 18 Jan")
    == "level=INFO|thread=main|time=????-01-18|up"
  expect parsed(pasted(`%p %m %t %d{ppH:mm}`), "INFO up main  8:30")
    == "level=INFO|thread=main|time=08:30:??|up"
  expect parsed(pasted(`%p %m %d{ppd MMM}`), "INFO up  8 Jan") == "level=INFO|time=????-01-08|up"
  expect parsed(pasted(`%m %t %d{ppd MMM}`), "up main   8 Jan") == "thread=|time=????-01-08|up main"
}

test "a time takes no space that can't be its padding" {
  expect parsed(pasted(`%m %t %d{ppd MMM}`), "up  18 Jan") == "thread=|time=????-01-18|up"
  expect parsed(pasted(`%m %t %d{ppd MMM}`), "up main  08 Jan") == "thread=|time=????-01-08|up main"
  expect parsed(pasted(`%m %t %d{d MMM}`), "up main  8 Jan") == "thread=|time=????-01-08|up main"
  expect parsed(pasted(`%m %t %d{MMM ppd}`), "up main  Jan 8") == "thread=|time=????-01-08|up main"
  expect parsed(pasted(`%m %t %d{ppHmm}`), "up main  1130") == "thread=|time=11:30:??|up main"
  expect parsed(pasted(`%m %t %6d{ppd MMM}`), "up main   8 Jan")
    == "thread=|time=????-01-08|up main"
}

// Returns the pieces without their times, and with spaces and this mark among them.
fn with_places(edit rng: Rng, pieces: [Piece], mark: Str) -> List<Piece> {
  spacers: List<Text> = [" ", " ", " {mark}", mark]
  var placed = List<Piece>()
  for piece in pieces {
    match piece {
      :field(:time | :hour, _) | :key(:time, _, _) | :lone_key(:time, _) => continue
      :optional(inner) => placed.push(:optional(with_places(edit rng, inner, mark)))
      else => placed.push(piece)
    }

    if rng.below(3) > 0 { placed.push(:literal(pick(edit rng, spacers))) }
  }

  placed
}

// A format that can do without the start of a time, one that can't, and what both of them write.
const formats: List<(Str, Str, Str)> = [
  ("", "DEFAULT", written_time),
  ("", "ISO8601_PERIOD", "2027-01-08T09:30:00.250"),
  ("ppd MMM", "' 'd MMM", " 8 Jan"),
  ("ppHmm", "' 'Hmm", " 930"),
  (" ppH:mm", "'  'H:mm", "  9:30"),
]

// This knows nothing of which reading the package prefers.
test "a time that was logged whole is read as if its format needed all of it" (seed: u64) {
  var rng = random.new(seed)
  for _ in 0..100 {
    (lenient, strict, time) = pick(edit rng, formats)

    // This stands for the time, and begins with a digit if that does.
    mark = if time.starts_with(" ") { "@" } else { "1@" }
    pieces = with_places(edit rng, some_layout(edit rng), mark)
    (text, template) = (syntax(pieces), written(edit rng, pieces))
    if text.count("@") != 1 or has_adjacent_free_text(pieces) { continue }

    // A width can cut a number to what isn't one, and a number that touches a date isn't split off.
    if readings(pieces, template).is_empty() { continue }
    line = template.replace(mark, "{time}!")
    expected = pasted(text.replace(mark, "%d\{{strict}}!"), types()).parse_line(line) else continue
    if expected.time("time") is none { continue }
    found = parsed(pasted(text.replace(mark, "%d\{{lenient}}!"), types()), line)
    expect (text, line, found) == (text, line, summary(expected))
  }
}
