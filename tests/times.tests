import loglayout { Time }
import time
import ./helpers { layout, parsed }

fn time_in(layout_text: Str, line: Str) -> Time? {
  layout(layout_text).parse_line(line)?.time("time")
}

test "the layout from the specification" {
  line = "2027-01-08 09:30:00,250 [pool 1] INFO  shop.Cart - 2 items - paid"
  expect parsed("%time [%thread] %-5level %name - %message", line)
    == "time|thread=pool 1|level=INFO|name=shop.Cart|2 items - paid"
}

test "a time with an offset is a moment" {
  line = each(
    "2027-01-08T09:30:00.25Z",
    "2027-01-08 10:30:00,250+01",
    "2027-01-08T15:00:00.250000+05:30",
    "2027-01-07T23:00:00.250000000-1030",
  )

  expect time_in("%time", line)?.moment(assumed_offset: 120)
    == try time.parse("2027-01-08T09:30:00.250Z")
}

test "what a time leaves out isn't guessed" {
  expect time_in("%time", "09:30:05.000000007")
    == Time { hour: 9, minute: 30, second: 5, nanosecond: 7 }

  local = try time_in("%time", "2027-01-08 09:30:00")
  expect local.moment() is none
  expect local.moment(assumed_offset: 60) == try time.parse("2027-01-08T08:30:00Z")
}

test "a time has to exist" {
  expect time_in("%time", each("2028-02-29 00:00:00", "2016-12-31 23:59:60")) is not none

  impossible = each(
    "2027-02-29 00:00:00",
    "2027-13-01 00:00:00",
    "2027-01-08 24:00:00",
    "09:60:00",
    "09:30:61",
    "9:30:00",
    "2027-01-08",
  )
  expect parsed("%time %msg", "{impossible} up") is none
}

test "a time gives back what only looks like a fraction or an offset" {
  expect parsed("%time,%pid,%msg", "09:30:00,1234,up") == "time|pid=1234|up"
  expect parsed("%time-%pid %msg", "09:30:00-1234 up") == "time|pid=1234|up"
}

test "a time that's written as RFC 3339 reads back the same" (nanos: Int, offset: time.Offset) {
  written = time.Timestamp.from_nanos(nanos)
  found = try time_in("%time", written.format_with_offset(offset))
  expect found.moment() == written.moment() and found.offset == offset
}
