// Makes up time formats from Java's letters, writes a time in each as Java would, and reads it
// back.
import loglayout { Time }
import random { Rng }
import time
import ./helpers { layout }
import ./pieces { pick }

// Some of a format's letters, and what they write.
data Spelling { letters: Text, text: Text }

fn spelled(letters: Str, text: Str) -> Spelling { Spelling { letters, text } }

fn number_spellings(letter: Str, number: Int) -> List<Spelling> {
  [
    spelled(letter, "{number}"),
    spelled(letter.repeat(2), number.zero_pad(2)),
    spelled("pp{letter}", "{number}".pad_start(2)),
  ]
}

fn month_spellings(month: time.Month) -> List<Spelling> {
  name = time.month_names[month - 1]
  british = if month == 9 { "Sept" } else { name[..3] }
  number_spellings("M", month)
    + [spelled("MMM", name[..3]), spelled("MMM", british), spelled("MMMM", name)]
}

fn offset_spellings(offset: time.Offset) -> List<Spelling> {
  hours = "{if offset < 0 { "-" } else { "+" }}{(offset.abs() / 60).zero_pad(2)}"
  minutes = (offset.abs() % 60).zero_pad(2)
  shortest = if minutes == "00" { hours } else { hours + minutes }
  var all: List<Spelling> = [
    spelled("x", shortest),
    spelled("xx", hours + minutes),
    spelled("xxx", "{hours}:{minutes}"),
  ]
  all += all.map(
    each => spelled(each.letters.upper_ascii(), if offset == 0 { "Z" } else { each.text })
  )
  all.push(spelled("Z", hours + minutes))
  for prefix in ["GMT", "UTC", "UT", ""] {
    bare = if prefix.is_empty() { "Z" } else { prefix }
    all.push(spelled("z", if offset == 0 { bare } else { "{prefix}{hours}:{minutes}" }))
  }

  all
}

// Whether the text alone doesn't say where it ends.
fn Spelling.is_open(self) -> Bool { @letters.size == 1 or @letters.starts_with("pp") }

test "a time reads back from any format that Java could write it in" (seed: u64) {
  var rng = random.new(seed)
  for _ in 0..20 {
    (year, month, day) = (2000 + rng.below(100), 1 + rng.below(12), 1 + rng.below(28))
    (hour, minute, second, ms) = (rng.below(24), rng.below(60), rng.below(60), rng.below(1000))
    offset = pick(edit rng, [0, 60, 240, -180, -720, 330, -210, 840])

    var units: List<List<Spelling>> = [
      [spelled("yyyy", "{year}"), spelled("yy", (year % 100).zero_pad(2))],
      month_spellings(month),
      number_spellings("d", day),
      number_spellings("H", hour),
      number_spellings("m", minute),
      number_spellings("s", second),
      [spelled("SSS", ms.zero_pad(3))],
    ]

    rng.shuffle(edit units)

    // Two numbers of unknown length with only digits between them could be read in two ways.
    var format = "", text = "", is_run_open = false
    for spellings in units {
      spelling = pick(edit rng, spellings)
      must_separate = is_run_open and spelling.is_open()
      if must_separate or rng.below(2) == 0 {
        separator = pick(edit rng, [" ", ":", "-", "/", "."])
        (format, text, is_run_open) = (format + separator, text + separator, false)
      }

      (format, text) = (format + spelling.letters, text + spelling.text)
      is_run_open = is_run_open or spelling.is_open()
    }

    // What follows the time looks like more of it.
    zone = pick(edit rng, offset_spellings(offset))
    (separator, pid) = (pick(edit rng, [" ", ":", "-", "."]), rng.below(100))
    layout_text = "%time\{{format} {zone.letters}}{separator}%pid:%msg"
    line = "{text} {zone.text}{separator}{pid}:up"
    entry = layout(layout_text).parse_line(line) else panic("`{layout_text}` refused `{line}`")
    expect entry.time("time")
      == Time { year, month, day, hour, minute, second, nanosecond: ms * 1_000_000, offset }
    expect entry.int("pid") == pid and entry.message == "up"
  }
}
