// The rules for where a message ends on a line. They choose where the search in matching.stet
// starts, and how it's restricted.
import ../layout/steps { Step, is_well_formed }
import ../layout/widths { Sizes }
import ./matching { NamedValue, Place, Search }
import ./readings { is_ending }
import ./restrictions { Restrictions }
import ./spans { Span, Window }

// The fields after a message, the byte where the message ends, and what any of their times lost.
pub data Ending { fields: List<NamedValue>, start: Size, lost: List<Span> }

// Matches the steps that follow a message against the end of a line, from one of `starts`. Each
// optional part is taken if it can be, from left to right.
internal fn match_end(steps: [Step], window: Window, starts: Sizes, held: [Span]) -> Ending? {
  proved require is_well_formed(steps)
  claim if result is some(found) { is_ending(steps, window.text, found.start, found.fields) }

  var restrictions = Restrictions { held }
  var best = try find_ending(steps, window, starts, restrictions)
  for index, step in steps {
    if step is not :optional(_) { continue }
    restrictions.required.add(index)
    if find_ending(steps, window, starts, restrictions) is some(found) {
      best = found
    } else {
      restrictions.required.remove(index)
    }
  }

  :keys(text_step) = neighbor(steps, restrictions) else return best
  with_longest_keys(steps, window, starts.least, restrictions, text_step, best)
}

// Fixed text ends the message at its last occurrence that works, since a message may well contain
// it. A field that touches the message begins as early as it can, so that 125 isn't read as 5.
fn find_ending(
  steps: [Step],
  window: Window,
  starts: Sizes,
  restrictions: Restrictions,
) -> Ending? {
  proved require is_well_formed(steps)
  claim if result is some(found) { is_ending(steps, window.text, found.start, found.fields) }

  line = window.text
  is_from_right = neighbor(steps, restrictions) is not :field
  var search = Search(steps, window, restrictions)
  first_byte = if steps.first() is some(:literal(text)) { text.get(0) } else { none }
  for distance in 0..=line.size {
    start = if is_from_right { line.size - distance } else { distance }
    if not starts.least <= start <= starts.most { continue }
    if first_byte is some(byte) and line.get(start) != byte { continue }
    if line.is_boundary(start) and search.run(start) is not none { return ending_of(search, start) }
  }

  none
}

// `best` is the ending that begins last. This returns the one that has the fixed text after the
// keys at its last place, and in which the keys begin first.
fn with_longest_keys(
  steps: [Step],
  window: Window,
  first_start: Size,
  restrictions: Restrictions,
  text_step: Size,
  take best: Ending,
) -> Ending {
  proved require is_well_formed(steps) and is_ending(steps, window.text, best.start, best.fields)
  claim is_ending(steps, window.text, result.start, result.fields)

  line = window.text
  var floor = Place { step: text_step, at: best.start }
  var search = Search(steps, window, Restrictions { ..restrictions, floor })
  for start in first_start..best.start + 1 {
    invariant is_ending(steps, line, best.start, best.fields)
    invariant identical(search.steps, steps) and search.line == line

    // If the message's width has run out, a value may still reach a later place.
    while floor.at < line.size and line.is_boundary(start) and search.run(start) is not none {
      invariant is_ending(steps, line, best.start, best.fields)
      invariant identical(search.steps, steps) and search.line == line
      decreases line.size - floor.at

      best = ending_of(search, start)
      floor.at = min(max(floor.at, search.end_before(text_step)) + 1, line.size)
      search = Search(steps, window, Restrictions { ..restrictions, floor })
    }
  }

  best
}

fn ending_of(search: Search, start: Size) -> Ending {
  Ending { fields: search.fields(), start, lost: search.lost(is_leading: false) }
}

// What touches the message. Keys that are written as nothing when they're unset don't count as
// fields if fixed text follows them.
type Neighbor = text | keys(text_step: Size) | field

// Returns what comes first when just the required optional parts are there.
fn neighbor(steps: [Step], restrictions: Restrictions) -> Neighbor {
  var at = 0, has_key = false
  while steps.get(at) is some(step) {
    match step {
      :optional(size) => at += if restrictions.requires_part(at) { 1 } else { 1 + size }
      :literal(_) => return if has_key { :keys(at) } else { :text }
      :field(field) => {
        if not field.is_nothing_when_unset() { return :field }
        (at, has_key) = (at + 1, true)
      }
    }
  }

  if has_key { :field } else { :text }
}
