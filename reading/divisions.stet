// Divides an entry's lines among its fields, message and pairs. They have no color codes to ignore.
//
// `divide` makes one attempt, and there are three reasons to make another. In the order that
// they're tried:
// 1. A poor fit. `retry_for_fit` looks for other leading fields.
// 2. A time that lost its date or padding. `retry_for_times` starts again with the time held to
//    that text, and each of its attempts gets a `retry_for_fit` too.
// 3. A stack trace. All of the above is first done without the trace. Only if a required field is
//    still missing does `read` do it all again with the trace.
import ../layout/steps { always_has_field, reads_message }
import ../layout/syntax { Steps }
import ./entries { Entry, OpenEntry }
import ./matching { Beginning, Place }
import ./messages { Fit, is_message_of }
import ./readings { is_reading, is_stop }
import ./spans { Span, Window }
import ./traces

// All that decides how an entry is read.
pub data Rules { steps: Steps, split_pairs: Bool }

// One way to read an entry, how well that fits the layout, and what its times lost.
type Division { entry: Entry, fit: Fit, lost: List<Span> }

pub fn Rules.read(self, take open: OpenEntry) -> Entry {
  proved require @has_begun(open)
  claim result.lines == old open.lines and result.line_number == old open.line_number
  claim @accounts_for_plain(result)

  if traces.start(open.lines) is some(start) and @read_around_trace(open, start) is some(entry) {
    return entry
  }

  @best_division(open).entry
}

// Reads the entry as if it ended before the line at `start`, and then adds the rest to its message.
// Returns none if that leaves it without a field that the layout requires.
fn Rules.read_around_trace(self, open: OpenEntry, start: Size) -> Entry? {
  proved require @has_begun(open) and traces.is_start(open.lines, start)
  claim if result is some(entry) {
    entry.lines == open.lines
      and entry.line_number == open.line_number
      and @keeps_trace(entry, start)
  } else {
    @requires_trailing_field()
  }

  Division { entry: head, fit, .. } =
    @best_division(OpenEntry { ..open, lines: open.lines[..start] })
  if fit is :lacks_fields { return none }
  Entry { ..head, lines: open.lines, message: head.message + "\n" + open.lines[start..].join("\n") }
}

// Looks for trailing fields and pairs in all of the lines that it's given.
fn Rules.best_division(self, take open: OpenEntry) -> Division {
  proved require @has_begun(open)
  claim @is_division(result, old open.lines, old open.line_number)

  usual = @divide(open, held: [])
  fitted = @retry_for_fit(usual, held: [])
  @retry_for_times(fitted)
}

// The leading fields may have taken text that belongs to the message, or to the fields after it. So
// if the rest doesn't fit the layout, this looks for others after which the first line does.
fn Rules.retry_for_fit(self, take usual: Division, held: [Span]) -> Division {
  proved require @is_division(usual, usual.entry.lines, usual.entry.line_number)
  claim @is_division(result, old usual.entry.lines, old usual.entry.line_number)

  if usual.fit is :complete { return usual }
  beginning = matching.match_start_to_fit(@steps, usual.entry.lines[0], held) else return usual
  Entry { line_number, lines, .. } = take usual.entry
  @divide(OpenEntry { line_number, lines, beginning }, held)
}

// Gives each time what it lost, if the entry can be read that way and fits no worse. That moves the
// fields before it, so the last time goes first.
fn Rules.retry_for_times(self, take best: Division) -> Division {
  proved require @is_division(best, best.entry.lines, best.entry.line_number)
  claim @is_division(result, old best.entry.lines, old best.entry.line_number)

  var held = List<Span>()
  while held.size < @steps.list.size and best.lost.pop() is some(span) {
    decreases (@steps.list.size - held.size, best.lost.size)

    held.push(span)
    if @divide_holding(best.entry, held) is some(other) and other.fit.is_as_good_as(best.fit) {
      best = other
    } else {
      _ = held.pop()
    }
  }

  best
}

// Reads the entry from its start with each of these spans in a time, if it can be read that way.
fn Rules.divide_holding(self, entry: Entry, held: [Span]) -> Division? {
  proved require entry.lines.size > 0
  claim if result is some(found) { @is_division(found, entry.lines, entry.line_number) }

  beginning = try (matching.match_start(@steps, entry.lines[0], held)
    else matching.match_start_to_fit(@steps, entry.lines[0], held))
  usual = @divide(OpenEntry { line_number: entry.line_number, lines: entry.lines, beginning }, held)
  fitted = @retry_for_fit(usual, held)
  if fitted.fit is :misses_held_span { none } else { fitted }
}

// Makes one attempt, which keeps the entry's leading fields and reads what comes after them.
fn Rules.divide(self, take open: OpenEntry, held: [Span]) -> Division {
  proved require @has_begun(open)
  claim @is_division(result, old open.lines, old open.line_number)

  OpenEntry { line_number, lines, beginning } = take open
  Beginning { fields: leading_fields, end: message_place, lost } = take beginning
  text = lines.join("\n")
  proof first_line_is_kept(lines)
  later = held.filter(span => span.end > message_place.at)
  rest = Window(text).part(message_place.at, text.size)
  message = messages.parse(@steps, message_place.step, rest, later, @split_pairs)

  // All that follows the leading fields goes to the message.
  prove text == lines[0].bytes.first_items(message_place.at) + text[message_place.at..]
  spec count = leading_fields.size
  entry = Entry {
    line_number,
    lines,
    fields: leading_fields + message.trailing_fields,
    message: message.text,
    pairs: message.pairs,
  }

  prove @is_divided_at(entry, count, message_place)
  Division { entry, fit: message.fit, lost: lost + message.lost }
}

// The claims above are written in terms of these definitions.

// Whether the entry's fields, message and pairs are what its lines say, with no text left over. A
// trace is all in the message, unless the layout requires a field after that.
pub spec fn Rules.accounts_for_plain(self, entry: Entry) -> Bool {
  (any start: Size {
    traces.is_start(entry.lines, start) and @keeps_trace(entry, start)
  }) or (@is_divided(entry) and (traces.has_none(entry.lines) or @requires_trailing_field()))
}

// Whether the lines before `start` give all of the entry, apart from the trace that ends its
// message.
spec fn Rules.keeps_trace(self, entry: Entry, start: Size) -> Bool {
  start <= entry.lines.size and any head: Entry {
    @is_divided(head)
      and head.lines == entry.lines[..start]
      and identical(entry.fields, head.fields)
      and entry.pairs == head.pairs
      and entry.message == head.message.bytes + "\n" + entry.lines[start..].join("\n")
  }
}

spec fn Rules.requires_trailing_field(self) -> Bool {
  any at, step in @steps.list {
    reads_message(step) and always_has_field(@steps.list, at + 1)
  }
}

spec fn Rules.is_division(self, found: Division, lines: [Text], line_number: Int) -> Bool {
  found.entry.lines == lines
    and found.entry.line_number == line_number
    and @is_divided(found.entry)
    and (found.fit is not :lacks_fields or @requires_trailing_field())
}

// Whether all of the entry's lines are divided among its fields, message and pairs.
spec fn Rules.is_divided(self, entry: Entry) -> Bool {
  any count: Size {
    any place: Place { @is_divided_at(entry, count, place) }
  }
}

// The entry has `count` leading fields, and its message begins at `place`.
spec fn Rules.is_divided_at(self, entry: Entry, count: Size, place: Place) -> Bool {
  entry.lines.size > 0
    and count <= entry.fields.size
    and is_stop(@steps.list, entry.lines[0], place)
    and is_reading(@steps.list, entry.lines[0], 0, entry.fields[..count], place)
    and any text: Text {
      entry.lines.join("\n") == entry.lines[0].bytes.first_items(place.at) + text
        and is_message_of(
          @steps.list[place.step..],
          text,
          @split_pairs,
          entry.message,
          entry.fields[count..],
          entry.pairs,
        )
    }
}

pub spec fn Rules.has_begun(self, entry: OpenEntry) -> Bool {
  Beginning { fields, end, .. } = entry.beginning
  entry.lines.size > 0
    and end.is_in(@steps.list, entry.lines[0])
    and is_stop(@steps.list, entry.lines[0], end)
    and is_reading(@steps.list, entry.lines[0], 0, fields, end)
}

proof fn first_line_is_kept(lines: [[u8]]) {
  require lines.size > 0
  claim lines.join("\n").starts_with(lines[0])
  claim lines.join("\n").is_boundary(lines[0].size)

  if lines.size > 1 { first_line_is_kept(lines[..lines.size - 1]) }
}
