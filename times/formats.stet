// The formats that a layout can give a time, as in %time{dd MMM yyyy HH:mm:ss}.

must not panic

import scan
import time
import ./iso { eat_fraction, eat_number, eat_offset, is_tail }
import ./times { Second, Time }

pub data TimeFormat {
  shape: Shape = :iso,
  // What the layout's zone gives a time that has no offset of its own.
  offset: time.Offset? = none,
}

pub type Shape = iso | unix_seconds | unix_milliseconds | pattern(List<Part>)

pub type Part =
  | fixed(Text)
  | number(unit: Unit, min_digits: Size, max_digits: Size)
  | padding
  // Log4j's ISO8601 has a T between the date and the time, and Logback's has a space.
  | t_or_space
  | fraction(digits: FractionDigits)
  | month_name(is_short: Bool)
  | weekday_name(is_short: Bool)
  | half_day
  | offset(may_have_colon: Bool)
  | zone_name

pub type Unit = year | year_of_century | month | day | hour | hour_of_half_day | minute | second
pub type FractionDigits = Int where 1 <= it <= 9
type HourOfHalfDay = Int where 0 <= it < 12

const capitals = ascii_set_where(c => c is 'A'..='Z')
const weekday_names = ["Monday", "Tuesday", "Wednesday", "Thursday", "Friday", "Saturday", "Sunday"]

// A region's name begins with one of these, which tells it from a pattern such as MM/YYYY.
const areas = [
  "Africa", "America", "Antarctica", "Arctic", "Asia", "Atlantic", "Australia", "Brazil", "Canada",
  "Chile", "Etc", "Europe", "Indian", "Mexico", "Pacific", "SystemV", "US",
]

const place_characters =
  ascii_set_where(c => c.is_letter() or c.is_digit() or c is '/' | '_' | '-' | '+')

// Parses a time's first two options. Logback puts a zone at the end of the first, and Log4j makes
// it the second.
pub fn parse(first: Str, second: Str) -> TimeFormat? {
  if split_zone(first) is some((format, zone)) {
    return TimeFormat { shape: try parse_shape(format), offset: zone.offset }
  }

  TimeFormat { shape: try parse_shape(first), offset: parse_zone(second)?.offset }
}

// Returns what comes before the option's last comma, and the zone after it.
fn split_zone(option: Str) -> (Str, Zone)? {
  // In "HH:mm, Z", the Z is one of the pattern's letters.
  if parse_pattern(unquoted(option)) is not none { return none }

  (format, name) = option.cut_last(',')
  if ends_inside_quotes(format) { none } else { (format.trim(), try parse_zone(try name)) }
}

fn ends_inside_quotes(text: Str) -> Bool {
  var open: u8? = none
  for byte in text.bytes {
    if open == byte { open = none } else if open is none and byte is '\'' | '"' { open = byte }
  }

  open is not none
}

fn parse_zone(text: Str) -> Zone? {
  var name = text.trim()
  if name.cut('/') is (area, some(place)) {
    is_place = not place.is_empty() and place.skip(0, place_characters) == place.size
    return if areas.has(area) and is_place { Zone { offset: none } } else { none }
  }

  offset = try eat_zone(edit name)?.offset
  if name.is_empty() { Zone { offset } } else { none }
}

// Parses one of Log4j's named formats, or a pattern in the letters of Java's DateTimeFormatter.
fn parse_shape(option: Str) -> Shape? {
  // A format that has no part of a time in it has been misunderstood.
  claim if result is some(:pattern(parts)) {
    any part in parts { part is not :fixed(_) | :padding | :t_or_space }
  }

  // Logback lets other options follow a name, after a comma.
  text = unquoted(option)
  match text.cut(',').0.trim() {
    _ if text.is_empty() => :iso
    "UNIX" => :unix_seconds
    "UNIX_MILLIS" => :unix_milliseconds
    "ISO8601" => :pattern(
      (try parse_pattern("yyyy-MM-dd")) + [:t_or_space] + try parse_pattern("HH:mm:ss,SSS")
    )
    name => :pattern(try parse_pattern(named_pattern(name) else text))
  }
}

// Logback wants quotes around a pattern that has a comma. Single quotes with more inside are
// Java's.
fn unquoted(option: Str) -> Str {
  if option.strip_prefix("'")?.strip_suffix("'") is some(text) and not text.has('\'') {
    return text
  }

  option.strip_prefix(`"`)?.strip_suffix(`"`) else option
}

table named_pattern(name: Str) -> Str? {
  "ABSOLUTE"                       => "HH:mm:ss,SSS"
  "ABSOLUTE_MICROS"                => "HH:mm:ss,SSSSSS"
  "ABSOLUTE_NANOS"                 => "HH:mm:ss,SSSSSSSSS"
  "ABSOLUTE_PERIOD"                => "HH:mm:ss.SSS"
  "COMPACT"                        => "yyyyMMddHHmmssSSS"
  "DATE"                           => "dd MMM yyyy HH:mm:ss,SSS"
  "DATE_PERIOD"                    => "dd MMM yyyy HH:mm:ss.SSS"
  "DEFAULT"                        => "yyyy-MM-dd HH:mm:ss,SSS"
  "DEFAULT_MICROS"                 => "yyyy-MM-dd HH:mm:ss,SSSSSS"
  "DEFAULT_NANOS"                  => "yyyy-MM-dd HH:mm:ss,SSSSSSSSS"
  "DEFAULT_PERIOD"                 => "yyyy-MM-dd HH:mm:ss.SSS"
  "ISO8601_BASIC"                  => "yyyyMMdd'T'HHmmss,SSS"
  "ISO8601_BASIC_PERIOD"           => "yyyyMMdd'T'HHmmss.SSS"
  "ISO8601_OFFSET_DATE_TIME_HH"    => "yyyy-MM-dd'T'HH:mm:ss,SSSX"
  "ISO8601_OFFSET_DATE_TIME_HHMM"  => "yyyy-MM-dd'T'HH:mm:ss,SSSXX"
  "ISO8601_OFFSET_DATE_TIME_HHCMM" => "yyyy-MM-dd'T'HH:mm:ss,SSSXXX"
  "ISO8601_PERIOD"                 => "yyyy-MM-dd'T'HH:mm:ss.SSS"
  "ISO8601_PERIOD_MICROS"          => "yyyy-MM-dd'T'HH:mm:ss.SSSSSS"
  else                             => none
}

fn parse_pattern(pattern: Str) -> List<Part>? {
  var input = scan.new(pattern), parts = List<Part>(), is_quoted = false
  while input.next() is some(character) {
    if character == '\'' and not input.eat("'") {
      is_quoted = not is_quoted
    } else if not is_quoted and character is 'a'..='z' | 'A'..='Z' | '%' {
      parts.push(try part_for(character, 1 + input.eat_chars_while(next => next == character).size))
    } else {
      parts.push(:fixed("{character}"))
    }
  }

  if is_quoted or parts.all(part => part is :fixed(_) | :padding | :t_or_space) {
    none
  } else {
    parts
  }
}

// A % has no row, so that a strftime pattern such as %H:%M is refused and not read as Java's.
table part_for(letter: Char, count: Int) -> Part? {
  'y' or 'u'        | 2     => :number(:year_of_century, 2, 2)
  'y' or 'u'        | 1..=4 => :number(:year, 4, 4)
  'M'               | 1..=2 => :number(:month, count, 2)
  'M'               | 3..=4 => :month_name(count == 3)
  'd'               | 1..=2 => :number(:day, count, 2)
  'E'               | 1..=4 => :weekday_name(count < 4)
  'H'               | 1..=2 => :number(:hour, count, 2)
  'h'               | 1..=2 => :number(:hour_of_half_day, count, 2)
  'a'               | 1     => :half_day
  'm'               | 1..=2 => :number(:minute, count, 2)
  's'               | 1..=2 => :number(:second, count, 2)
  'S' or 'n'        | 1..=9 => :fraction(count)
  'X' or 'x'        | 1     => :offset(false)
  'X' or 'x' or 'Z' | 1..=3 => :offset(true)
  'z'               | 1..=3 => :zone_name
  'p'               | 2     => :padding
  _                 | _     => none
}

// Returns the time that `text` begins with, and its size.
pub fn TimeFormat.read(self, text: Str) -> (Time, Size)? {
  claim if result is some((_, size)) { text.is_boundary(size) }

  var rest = text
  found = try match @shape {
    :iso => iso.eat_time(edit rest)
    :unix_seconds => time_from_unix((try eat_number(edit rest, 1, 12)) * 1000)
    :unix_milliseconds => time_from_unix(try eat_number(edit rest, 1, 15))
    :pattern(parts) => eat_pattern(edit rest, parts)
  }

  (Time { ..found, offset: found.offset else @offset }, text.size - rest.size)
}

// Returns where a time would begin, if it was written without its date or its first padding, and
// the text before it ends with that.
pub fn TimeFormat.whole_start(self, before: Str, written: Str) -> Size? {
  match @shape {
    :iso if not iso.begins_with_date(written) => iso.date_start(before)
    :pattern(parts) if lacks_padding(parts, written) => (try before.strip_suffix(" ")).size
    else => none
  }
}

// Whether the time begins with a part of one character, which Java would have padded.
fn lacks_padding(parts: [Part], written: Str) -> Bool {
  spaces = parts.find_where(part => part is not :fixed(" ")) else return false
  [:padding, _, ..] = parts[spaces..] else return false
  if written.get(spaces) == ' ' { return false }
  var rest = written.slice(spaces + 1, written.size) else return false
  eat_pattern(edit rest, parts[spaces + 2..]) is not none and rest.is_empty()
}

fn time_from_unix(milliseconds: Int) -> Time? {
  if milliseconds > time.max_millis { return none }
  moment = try Moment.checked_from_ms(milliseconds)
  time.Date { year, month, day } = time.date(moment)
  time.TimeOfDay { hour, minute, second, ms } = time.time_of_day(moment)
  Time { year, month, day, hour, minute, second, nanosecond: ms * 1_000_000, offset: 0 }
}

fn eat_pattern(edit rest: Str, parts: [Part]) -> Time? {
  claim is_tail(rest, old rest)

  var found = Time {}, hour_of_half_day: HourOfHalfDay? = none, is_pm: Bool? = none
  for at, part in parts {
    match part {
      :fixed(text) => rest = try rest.strip_prefix(text)
      :number(unit, min_digits, max_digits) => {
        most = if min_digits < max_digits and is_crowded(rest, max_digits, parts[at + 1..]) {
          min_digits
        } else {
          max_digits
        }

        number = try eat_number(edit rest, min_digits, most)
        match unit {
          :year => found.year = try time.Year.of(number)
          :year_of_century => found.year = try time.Year.of(2000 + number)
          :month => found.month = try time.Month.of(number)
          :day => found.day = try time.Day.of(number)
          :hour => found.hour = try time.Hour.of(number)
          :hour_of_half_day => if 1 <= number <= 12 {
            hour_of_half_day = number % 12
          } else {
            return none
          }
          :minute => found.minute = try time.MinuteOrSecond.of(number)
          :second => found.second = try Second.of(number)
        }
      }
      :padding => rest = rest.trim_prefix(" ")
      :t_or_space => rest = try (rest.strip_prefix("T") else rest.strip_prefix(" "))
      :fraction(digits) => found.nanosecond = try eat_fraction(edit rest, digits, digits)
      :month_name(is_short) => {
        found.month = 1 + try eat_name(edit rest, time.month_names, is_short)

        // Java writes Sept in most kinds of English but American.
        if is_short and found.month == 9 { rest = rest.trim_prefix("t") }
      }
      :weekday_name(is_short) => _ = try eat_name(edit rest, weekday_names, is_short)
      :half_day => is_pm = (try eat_name(edit rest, ["AM", "PM"], is_short: false)) == 1
      :offset(may_have_colon) => found.offset = try eat_offset(edit rest, may_have_colon)
      :zone_name => if (try eat_zone(edit rest)).offset is some(offset) { found.offset = offset }
    }
  }

  // With no AM or PM, an hour from 1 to 12 doesn't say which hour it was.
  if hour_of_half_day is some(hour) and is_pm is some(pm) { found.hour = hour + 12 * Int(pm) }
  if found.is_on_calendar() { found } else { none }
}

// Whether taking `count` digits would leave too few for the parts that come straight after, as the
// H in Hmm would with 930.
fn is_crowded(text: Str, count: Size, later: [Part]) -> Bool {
  var after = text.bytes.slice(count, text.size) else return true
  for part in later {
    needed: Size = match part {
      :number(_, min_digits, _) => min_digits
      :fraction(digits) => digits
      :fixed(fixed) if fixed.bytes is ['0'..='9'] => 1
      else => break
    }

    if after.size < needed or not after[..needed].all(byte => byte.is_digit()) { return true }
    after = after[needed..]
  }

  false
}

// Returns the position of the name that `rest` begins with, in upper or lower case.
fn eat_name(edit rest: Str, names: [Str], is_short: Bool) -> Int? {
  claim is_tail(rest, old rest)
  claim if result is some(position) { 0 <= position < names.size }

  for position, name in names {
    written = if is_short { name.first_bytes(3) } else { name }
    start = rest.first_bytes(written.size)
    if start.bytes.equals_no_case_ascii(written) {
      rest = rest[start.size..]
      return position
    }
  }

  none
}

// An abbreviation such as CST stands for several zones, and a region's offset depends on the date,
// so neither gives one.
type Zone { offset: time.Offset? }

// Reads an abbreviation, or what Java writes for a zone that has none, such as GMT+04:00 or +04:00.
fn eat_zone(edit rest: Str) -> Zone? {
  claim is_tail(rest, old rest)

  // Only Guam's has a small letter.
  longest_abbreviation = 5
  size = if rest.starts_with("ChST") {
    4
  } else {
    rest.bytes.first_items(longest_abbreviation).skip(0, capitals)
  }

  name = rest[..size]
  rest = rest[size..]
  if name is "UTC" | "GMT" | "UT" | ""
      and rest.bytes is ['+' | '-', _, _, ':', '0'..='5', '0'..='9', ..] {
    var after = rest
    if eat_offset(edit after) is some(offset) {
      rest = after
      return Zone { offset }
    }
  }

  match name {
    "" => none
    "UTC" | "GMT" | "UT" | "Z" => Zone { offset: 0 }
    else => Zone { offset: none }
  }
}
