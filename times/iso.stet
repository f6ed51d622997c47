// Reads ISO 8601 times, and the pieces that other formats share with them.
//
// Each function takes what it reads off the front of `rest`. After one that returns none, `rest` is
// of no further use.
import time
import ./times { Nanosecond, Second, Time }

const digits = ascii_set("0123456789")

// The longest number in a time is a count of milliseconds, which has up to 15 digits.
internal type Number = Int where 0 <= it < 1_000_000_000_000_000

// Reads a time such as 2027-01-08T09:30:00.250+01:00. The date, the fraction and the offset may be
// left out, the T may be a space, and the dot may be a comma.
pub fn eat_time(edit rest: Str) -> Time? {
  claim is_tail(rest, old rest)

  var found = if begins_with_date(rest) { try eat_date(edit rest) } else { Time {} }
  found.hour = try time.Hour.of(try eat_number(edit rest, 2, 2))
  found.minute = try time.MinuteOrSecond.of(try eat_two_digits_after(edit rest, ":"))
  found.second = try Second.of(try eat_two_digits_after(edit rest, ":"))
  if rest.bytes is ['.' | ',', ..] {
    var after = rest[1..]
    if eat_fraction(edit after, 1, 9) is some(nanosecond) and after.get(0) is not some('0'..='9') {
      (found.nanosecond, rest) = (nanosecond, after)
    }
  }

  var after = rest
  if eat_offset(edit after) is some(offset) { (found.offset, rest) = (offset, after) }
  found
}

internal fn begins_with_date(time_text: Str) -> Bool { time_text.get(4) == '-' }

// Returns where the date begins, if the text ends with one that a time could follow.
internal fn date_start(text: Str) -> Size? {
  var rest = text.last_bytes("yyyy-MM-ddT".size)
  start = text.size - rest.size
  _ = try eat_date(edit rest)
  start
}

// Reads a date, and the T or space after it.
fn eat_date(edit rest: Str) -> Time? {
  claim is_tail(rest, old rest)

  var found = Time {}
  found.year = try time.Year.of(try eat_number(edit rest, 4, 4))
  found.month = try time.Month.of(try eat_two_digits_after(edit rest, "-"))
  found.day = try time.Day.of(try eat_two_digits_after(edit rest, "-"))
  rest = try (rest.strip_prefix("T") else rest.strip_prefix(" "))
  if found.is_on_calendar() { found } else { none }
}

internal fn eat_number(edit rest: Str, min_digits: Size, max_digits: Size) -> Number? {
  claim is_tail(rest, old rest)
  claim 0 <= old rest.size - rest.size <= max_digits

  size = rest.bytes.first_items(max_digits).skip(0, digits)
  if size < min_digits { return none }
  number = rest.bytes[..size].parse_digits(10)
  rest = rest[size..]
  Number.of(try number)
}

// Reads the digits after a second's decimal point.
internal fn eat_fraction(edit rest: Str, min_digits: Size, max_digits: Size) -> Nanosecond? {
  require max_digits <= 9
  claim is_tail(rest, old rest)

  size_before = rest.size
  number = try Nanosecond.of(try eat_number(edit rest, min_digits, max_digits))
  Nanosecond.of(number * 10.pow(9 - (size_before - rest.size)))
}

// Reads Z, +01, +0100 or +01:00. What can't be its minutes is left for whatever follows.
internal fn eat_offset(edit rest: Str, may_have_colon: Bool = true) -> time.Offset? {
  claim is_tail(rest, old rest)

  sign = match try rest.next_char() {
    'Z' => return 0
    '+' => 1
    '-' => -1
    else => return none
  }

  hours = try time.Hour.of(try eat_number(edit rest, 2, 2))
  var after = if may_have_colon { rest.trim_prefix(":") } else { rest }
  number = eat_number(edit after, 2, 2) else return sign * hours * 60
  minutes = time.MinuteOrSecond.of(number) else return sign * hours * 60
  rest = after
  sign * (hours * 60 + minutes)
}

fn eat_two_digits_after(edit rest: Str, separator: Str) -> Int? {
  claim is_tail(rest, old rest)

  rest = try rest.strip_prefix(separator)
  eat_number(edit rest, 2, 2)
}

// Whether `rest` is what's left of `whole` once some whole characters are taken off its front.
internal spec fn is_tail(rest: [u8], whole: [u8]) -> Bool {
  whole.is_boundary(whole.size - rest.size) and rest == whole[whole.size - rest.size..]
}
