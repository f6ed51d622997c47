// A time as a log gives it.
import time { Date, TimeOfDay }

// Second 60 is a leap second.
pub type Second = Int where 0 <= it <= 60
pub type Nanosecond = Int where 0 <= it < 1_000_000_000

// Logs often leave out the year, the date or the zone. What's left out is none, and isn't guessed.
pub data Time {
  year: time.Year? = none,
  month: time.Month? = none,
  day: time.Day? = none,
  hour: time.Hour? = none,
  minute: time.MinuteOrSecond? = none,
  second: Second? = none,
  nanosecond: Nanosecond = 0,
  // Minutes east of UTC.
  offset: time.Offset? = none,
}

// A time is shown as in ISO 8601, with a ? for each digit that the log left out.
pub Time is Shown {
  fn text(self) -> Text {
    var halves = List<Text>()
    if (@year else @month else @day) is not none {
      halves.push("{digits(@year, 4)}-{digits(@month, 2)}-{digits(@day, 2)}")
    }

    if (@hour else @minute else @second) is not none {
      fraction = ".{@nanosecond.zero_pad(9)}".trim_end_chars("0").trim_suffix(".")
      halves.push("{digits(@hour, 2)}:{digits(@minute, 2)}:{digits(@second, 2)}{fraction}")
    }

    halves.join("T") + (@offset.map(offset_text) else "")
  }
}

fn digits(number: Int?, count: Size) -> Text { number?.zero_pad(count) else "?".repeat(count) }

fn offset_text(offset: time.Offset) -> Text {
  if offset == 0 { return "Z" }
  sign = if offset < 0 { "-" } else { "+" }
  "{sign}{digits(offset.abs() / 60, 2)}:{digits(offset.abs() % 60, 2)}"
}

pub fn Time.date(self) -> Date? { Date.of(try @year, try @month, try @day) }

// Returns none unless the time has a date, an hour and a minute, and it has an offset or is given
// one to assume. A leap second counts as the start of the next minute.
pub fn Time.moment(self, assumed_offset: time.Offset? = none) -> Moment? {
  minute = (try @date()).at(try TimeOfDay.of(try @hour, try @minute, 0))
  offset = try (@offset else assumed_offset)
  minute + 1s * (@second else 0) + 1us * (@nanosecond / 1000) - 1m * offset
}

// Whether the month has such a day. With no year, February may have 29.
internal fn Time.is_on_calendar(self) -> Bool {
  leap_year = 2000
  Date.of(@year else leap_year, @month else 1, @day else 1) is not none
}
