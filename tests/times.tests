import loglayout { Time }
import time
import zone
import ./helpers { layout, parsed, read_log }

fn time_in(layout_text: Str, line: Str) -> Time? {
  layout(layout_text).parse_line(line)?.time("time")
}

test "the layout from the specification" {
  line = "2027-01-08 09:30:00,250 [pool 1] INFO  shop.Cart - 2 items - paid"
  expect parsed(layout("%time [%thread] %-5level %name - %message"), line)
    == "time=2027-01-08T09:30:00.25|thread=pool 1|level=INFO|name=shop.Cart|2 items - paid"
}

test "a time with an offset is a moment" {
  line = each(
    "2027-01-08T09:30:00.25Z",
    "2027-01-08 10:30:00,250+01",
    "2027-01-08T15:00:00.250000+05:30",
    "2027-01-07T23:00:00.250000000-1030",
  )

  expect time_in("%time", line)?.moment(assumed_offset: 120)
    == try time.parse("2027-01-08T09:30:00.250Z")
}

test "what a time leaves out isn't guessed" {
  expect time_in("%time", "09:30:05.000000007")
    == Time { hour: 9, minute: 30, second: 5, nanosecond: 7 }

  local = try time_in("%time", "2027-01-08 09:30:00")
  expect local.moment() is none
  expect local.moment(assumed_offset: 60) == try time.parse("2027-01-08T08:30:00Z")
}

test "a time has to exist" {
  expect time_in("%time", each("2028-02-29 00:00:00", "2016-12-31 23:59:60")) is not none

  impossible = each(
    "2027-02-29 00:00:00",
    "2027-13-01 00:00:00",
    "2027-01-08 24:00:00",
    "09:60:00",
    "09:30:61",
    "9:30:00",
    "2027-01-08",
  )
  expect parsed(layout("%time %msg"), "{impossible} up") is none
}

test "a time gives back what only looks like a fraction or an offset" {
  expect parsed(layout("%time,%pid,%msg"), "09:30:00,1234,up") == "time=09:30:00|pid=1234|up"
  expect parsed(layout("%time-%pid %msg"), "09:30:00-1234 up") == "time=09:30:00|pid=1234|up"
  expect parsed(layout("%time%pid"), "09:30:00.1+111") == "time=09:30:00.1+11:00|pid=1|"
}

test "a time that's written as RFC 3339 reads back the same" (nanos: Int, offset: time.Offset) {
  written = time.Timestamp.from_nanos(nanos)
  found = try time_in("%time", written.format_with_offset(offset))
  expect found.moment() == written.moment() and found.offset == offset
}

fn time_as(format: Str, text: Str) -> Time? { time_in("%time\{{format}}", text) }

// From 2000 to 2099, which is all that a two-digit year can mean.
type Milliseconds = Int where 946_684_800_000 <= it < 4_102_444_800_000

test "a format reads what strftime writes for it" (milliseconds: Milliseconds) {
  moment = Moment.from_ms(milliseconds)
  formats = [
    ("yyyy-MM-dd'T'HH:mm:ss.SSSXXX", "%FT%T.%3f%:z"),
    ("dd/MMM/yyyy:HH:mm:ss.SSSSSS Z", "%d/%b/%Y:%T.%6f %z"),
    ("EEE MMM ppd HH:mm:ss,SSS zzz uuuu", "%a %b %e %T,%3f %Z %Y"),
    ("EEEE, MMMM d ''yy 'at' h:mm:ss.SSS a", "%A, %B %-d '%y at %-I:%M:%S.%3f %p"),
    (`"M/d/yy H:m:s,SSS"`, "%-m/%-d/%y %-H:%-M:%-S,%3f"),
    ("ISO8601", "%F %T,%3f"),
    ("ISO8601_BASIC", "%Y%m%dT%H%M%S,%3f"),
    ("ISO8601_BASIC_PERIOD", "%Y%m%dT%H%M%S.%3f"),
    ("DEFAULT", "%F %T,%3f"),
    ("DATE", "%d %b %Y %T,%3f"),
    ("COMPACT", "%Y%m%d%H%M%S%3f"),
    ("UNIX_MILLIS", "%s%3f"),
  ]

  for (format, strftime) in formats {
    expect time_as(format, zone.format(strftime, moment))?.moment(assumed_offset: 0) == moment
  }
}

test "a Unix time has to be before the year 10000" {
  expect time_as("UNIX", "253402300799")?.moment() == try time.parse("9999-12-31T23:59:59Z")
  expect time_as("UNIX", "253402300800") is none
}

test "what a format leaves open isn't guessed" {
  expect time_as("MMM ppd", "Feb 29") == Time { month: 2, day: 29 }
  expect time_as("hh:mm z", "03:15 CST") == Time { minute: 15 }
}

test "each name for UTC gives an offset" {
  expect time_as("HH z", each("03 UTC", "03 GMT", "03 Z")) == Time { hour: 3, offset: 0 }
}

test "a name may be in either case" {
  expect time_as("MMM h a", each("JAN 3 PM", "jan 3 pm")) == Time { month: 1, hour: 15 }
}

test "a time has to fit its format" {
  expect time_as("MMM d", each("Feb 30", "Fev 3", "February 3")) is none
  expect time_as("h a", each("0 AM", "13 PM")) is none
  expect time_as("ss.SSS", each("01.25", "01.2500", "1.250")) is none
}

test "a format that can't be read is refused" {
  expect layout(`%time{YYYY-ww}`) fails :bad_time_format("YYYY-ww")
  expect layout(each(`%time{%H:%M}`, `%time{HH 'h}`, `%time{HHH}`)) fails :bad_time_format(_)
}

test "a format that has no part of a time is refused" {
  expect layout(each(`%time{--}`, `%time{pp}`, `%time{'at' 'ten'}`)) fails :bad_time_format(_)
}

test "a time is shown with what it lacks" {
  expect "{try time_as("MMM d HH:mm Z", "Jan 8 09:30 -0330")}" == "????-01-08T09:30:??-03:30"
  expect "{try time_as("yyyyMMdd", "20270108")}" == "2027-01-08"
  expect "{try time_as("UNIX", "60")}" == "1970-01-01T00:01:00Z"
}

test "a time in another format doesn't begin an entry" {
  expect read_log(
    layout(`%time{ISO8601} %msg`),
    "2027-01-08 09:30:00,250 today:\n10:00:00 doors open",
  ) == ["1 time=2027-01-08T09:30:00.25|today:\n10:00:00 doors open"]
  expect parsed(layout(`%time{ABSOLUTE} %msg`), "2027-01-08T10:00:00Z up") is none
}

test "a named format with no offset doesn't take one from the next field" {
  expect parsed(layout(`%time{DEFAULT}%?{-%pid} %msg`), "2027-01-08 09:30:00,250-1234 up")
    == "time=2027-01-08T09:30:00.25|pid=1234|up"
}

test "a zone that Java writes as an offset gives that offset" {
  zone = each("GMT+04:00", "UTC+04:00", "UT+04:00", "+04:00")
  expect parsed(layout(`%time{HH z}%?{ %level}%msg`), "09 {zone} INFO: up")
    == "time=09:??:??+04:00|level=INFO|: up"
}

test "Guam's zone and a British September are read" {
  expect time_as("d MMM z", "8 Sept ChST") == Time { month: 9, day: 8 }
}

test "a number in a time leaves the digits that the numbers after it need" {
  expect time_as("Hmmss", "93000") == Time { hour: 9, minute: 30, second: 0 }
  expect time_as("dMMyyyy", "1012027") == Time { year: 2027, month: 1, day: 1 }
}

test "an offset of whole hours leaves a colon and a number to the next field" {
  expect parsed(layout(`%time{HHX}:%line:%msg`), "09+01:45:12:up")
    == "time=09:??:??+01:00|line=45|12:up"
  expect parsed(layout("%time:%line %msg"), "09:30:00+01:75 up") == "time=09:30:00+01:00|line=75|up"
}

test "Logback's single quotes around a format aren't Java's" {
  expect time_as("'HH:mm:ss,SSS'", "09:30:00,250")
    == Time { hour: 9, minute: 30, second: 0, nanosecond: 250_000_000 }
  expect time_as("'at' HH 'h'", "at 09 h") == Time { hour: 9 }
}
