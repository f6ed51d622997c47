import loglayout { Time }
import ./helpers { layout }

// Reads a time whose hour is 9, and returns its offset.
fn offset_of(options: Str, text: Str) -> Int? {
  entry =
    layout("%time{options} %msg").parse_line("{text} up") else panic("{options} refused {text}")
  time = entry.time("time") else panic("the layout has a time")
  expect time.hour == 9 and entry.message == "up"
  time.offset
}

test "a zone in the layout gives a time its offset" {
  expect offset_of(`{ISO8601, UTC}`, "2027-01-08 09:30:00,250") == 0
  expect offset_of(`{HH:mm:ss}{GMT+04:00}`, "09:30:00") == 240
}

test "a zone may follow a format's last comma" {
  expect offset_of(each(`{HH:mm:ss, UTC}`, `{HH:mm:ss,UTC}`), "09:30:00") == 0
  expect offset_of(`{"HH:mm:ss,SSS", UTC}`, "09:30:00,250") == 0
  expect offset_of(`{HH:mm:ss, Europe/Paris}`, "09:30:00") is none
}

test "a zone after the comma comes before a second option" {
  expect offset_of(`{HH, GMT+04:00}{UTC}`, "09") == 240
  expect offset_of(`{HH, Europe/Paris}{UTC}`, "09") is none
}

test "a time keeps its own offset" {
  expect offset_of(`{HH:mm:ssXXX}{UTC}`, "09:30:00+01:00") == 60
}

test "a format that reads to its end has no zone" {
  expect offset_of(`{HH:mm:ss, Z}`, "09:30:00, +0100") == 60
  expect layout(`%time{,Z}`).parse_line(",+0100")?.time("time") == Time { offset: 60 }
  expect offset_of(`{HH:mm:ss, -04:00}`, "09:30:00, -04:00") is none
  expect offset_of(`{"HH:mm", Z}`, `"09:30", +0100`) == 60
  expect layout(`%time{HH:mm:ss,SSS} %msg`).parse_line("09:30:00,250 up")?.time("time")
    == Time { hour: 9, minute: 30, second: 0, nanosecond: 250_000_000 }
}

test "what isn't a zone is ignored as an option or after a name, and refused after a pattern" {
  other = each("YYYY", "dd/MM/YYYY", "CET", "UTC+", "GMT+24:00", "UTC x", "Europe/", "Europe/a b")
  expect offset_of("\{HH}\{{other}}\{UTC}", "09") is none
  expect offset_of("\{ABSOLUTE, {other}}", "09:30:00,250") is none
  expect layout("%time\{HH:mm:ss, {other}} %msg") fails :bad_time_format(_)
}

test "some of what Java takes for a zone isn't one" {
  other = each("GMT+8", "+0400", "CET", "Japan")
  expect offset_of("\{HH}\{{other}}", "09") is none
  expect offset_of("\{ABSOLUTE, {other}}", "09:30:00,250") is none
}

test "what isn't a zone stays in its pattern" {
  expect offset_of(`{HH:mm, +0400}`, "09:30, +0400") is none
  expect layout("%time\{HH:mm, {each("GMT+8", "CET", "Japan")}}") fails :bad_time_format(_)
}

test "a comma inside quotes doesn't begin a zone" {
  format = each(`"HH:mm, UTC"`, `'HH:mm, UTC'`, `"HH:mm, UTC`, `HH 'h, UTC`)
  expect layout("%time\{{format}}") fails :bad_time_format(_)
  expect offset_of(`{HH', UTC'}`, "09, UTC") is none
}

test "a zone doesn't excuse a format that can't be read" {
  expect layout(`%time{YYYY-ww, UTC}`) fails :bad_time_format("YYYY-ww, UTC")
}

// A format, a time that's written in it, and that time's own offset.
const formats: List<(Str, Str, Int?)> = [
  ("", "09:30:00", none),
  ("", "09:30:00-02:00", -120),
  ("ISO8601", "2027-01-08 09:30:00,250", none),
  (`"DATE"`, "08 Jan 2027 09:30:00,250", none),
  ("ISO8601_OFFSET_DATE_TIME_HH", "2027-01-08T09:30:00,250+01", 60),
  ("UNIX", "34200", 0),
  ("HH:mm:ss,SSS", "09:30:00,250", none),
  (`"EEE, HH 'h'"`, "Fri, 09 h", none),
  ("'HH:mm:ss,SSS'", "09:30:00,250", none),
  (`HH'h, "'mm`, `09h, "30`, none),
  ("HH z", "09 GMT+01:00", 60),
]

const zones: List<(Str, Int?)> = [
  ("UTC", 0),
  ("GMT", 0),
  ("UT", 0),
  ("Z", 0),
  ("GMT+04:00", 240),
  ("UTC-03:30", -210),
  ("-04:00", -240),
  ("Europe/Paris", none),
  ("America/Argentina/La_Rioja", none),
  ("America/Port-au-Prince", none),
  ("Etc/GMT+4", none),
]

// Whether the zone would be more of a pattern after a comma, as a letter or as fixed text.
fn reads_as_pattern(format: Str, zone: Str) -> Bool {
  is_named = ["ISO", "DATE", "UNIX"].any(name => format.contains(name))
  has_letters = not format.is_empty() and not format.starts_with("'")
  not is_named and (zone == "Z" or (zone == "-04:00" and has_letters))
}

test "each zone means the same with each format, wherever it's put" {
  for (format, text, own_offset) in formats {
    for (zone, offset) in zones {
      for joint in [`}{`, `}{ `, ",", ", ", " ,  "] {
        if joint.has(',') and reads_as_pattern(format, zone) { continue }
        options = "\{{format}{joint}{zone}}"
        expect (options, offset_of(options, text)) == (options, own_offset else offset)
      }
    }
  }
}
