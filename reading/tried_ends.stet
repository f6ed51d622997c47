// Remembers where one free-text field has been made to end. What follows a field doesn't depend on
// where it began, so once it's tried from another start, it can pass over those ends at once.
import ../layout/steps { Field }

pub type TriedEnds {
  // The ends after each byte have been tried as far as this one, if it's further on.
  jumps: List<Size> = [],
  // Most fields match within this many ends, which are quicker to try again than to record.
  left_to_forget: Size = 256,
}

pub fn TriedEnds.new() -> TriedEnds { TriedEnds {} }

// Records that the field has grown from one end to another.
pub fn TriedEnds.add(edit self, from: Size, to: Size) {
  require from < to

  if @left_to_forget > 0 {
    @left_to_forget -= 1
  } else {
    @jumps.grow_to(to, 0)
    @jumps[from] = to
  }
}

// Returns how far the ends after this one are known to have been tried.
pub fn TriedEnds.reach(edit self, end: Size) -> Size {
  claim every other: Int { @has(other) == (old self).has(other) }
  claim every other in end + 1..=result { @has(other) }
  claim result == end or (end < result and (old self).jumps_to(result))
  claim every other: Int {
    if @jumps_to(other) { (old self).jumps_to(other) }
  }

  var last = end
  while @jumps.get(last) is some(next) and next > last {
    invariant last == end or (end < last and @jumps_to(last))

    last = next
  }

  // From now on, each of those jumps goes the whole way.
  var at = end
  while @jumps.get(at) is some(next) and at < next < last {
    // A longer jump covers only ends that the others did.
    invariant every other: Int { @has(other) == (old self).has(other) }

    at = replace(edit @jumps[at], last)
  }

  last
}

pub spec fn TriedEnds.has(self, end: Int) -> Bool {
  any from, to in @jumps { from < end <= to }
}

spec fn TriedEnds.jumps_to(self, end: Int) -> Bool {
  any from, to in @jumps { from < to and to == end }
}

// Whether the field could grow through each jump.
pub spec fn TriedEnds.is_in(self, field: Field, line: [u8]) -> Bool {
  (every end: Int {
    if @jumps_to(end) { line.is_boundary(end) }
  })
    and every end: Int {
      if @has(end) {
        field.type is :text or (field.type is :word and line.get(end - 1) is not some(' ' | '\t'))
      }
    }
}
