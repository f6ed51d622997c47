// Each of the loggers' named formats has to read what it writes, and nothing that another writes.
import ./helpers { layout }

// Each format's name, and how Log4j or Logback writes one time in it.
const samples = [
  ("ABSOLUTE", "09:30:05,250"),
  ("ABSOLUTE_MICROS", "09:30:05,250000"),
  ("ABSOLUTE_NANOS", "09:30:05,250000000"),
  ("ABSOLUTE_PERIOD", "09:30:05.250"),
  ("COMPACT", "20270108093005250"),
  ("DATE", "08 Jan 2027 09:30:05,250"),
  ("DATE_PERIOD", "08 Jan 2027 09:30:05.250"),
  ("DEFAULT", "2027-01-08 09:30:05,250"),
  ("DEFAULT_MICROS", "2027-01-08 09:30:05,250000"),
  ("DEFAULT_NANOS", "2027-01-08 09:30:05,250000000"),
  ("DEFAULT_PERIOD", "2027-01-08 09:30:05.250"),
  ("ISO8601", "2027-01-08 09:30:05,250"),
  ("ISO8601", "2027-01-08T09:30:05,250"),
  ("ISO8601_BASIC", "20270108T093005,250"),
  ("ISO8601_BASIC_PERIOD", "20270108T093005.250"),
  ("ISO8601_OFFSET_DATE_TIME_HH", "2027-01-08T09:30:05,250+01"),
  ("ISO8601_OFFSET_DATE_TIME_HHMM", "2027-01-08T09:30:05,250+0100"),
  ("ISO8601_OFFSET_DATE_TIME_HHCMM", "2027-01-08T09:30:05,250+01:00"),
  ("ISO8601_PERIOD", "2027-01-08T09:30:05.250"),
  ("ISO8601_PERIOD_MICROS", "2027-01-08T09:30:05.250000"),
]

test "a named format reads its own times, and no others" {
  // Logback lets a zone follow the name.
  zone = each("", ", UTC")
  for (name, _) in samples {
    compiled = layout("%time\{{name}{zone}}")
    for (_, text) in samples {
      // An offset has the same meaning however it's spelled.
      is_own = samples.has((name, text))
      if not is_own and name.contains("OFFSET") and text.contains("+") { continue }

      found = compiled.parse_line(text)?.time("time")
      expect (name, text, found is not none) == (name, text, is_own)
      if found is some(time) {
        expect (time.hour, time.minute, time.second, time.nanosecond) == (9, 30, 5, 250_000_000)
        expect (time.year is 2027 and time.month is 1 and time.day is 8) == text.contains("2027")
        expect time.offset
          == if text.contains("+") { 60 } else if zone.is_empty() { none } else { 0 }
      }
    }
  }
}

test "a name that no logger has is refused" {
  expect layout(each(`%time{ISO8601_WEEK}`, `%time{DEFAULTS}`)) fails :bad_time_format(_)
}
