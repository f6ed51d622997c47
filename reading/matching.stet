// Matches one line against a layout's steps.
//
// This is a backtracking search that never tries the same step at the same byte twice, so its time
// grows in proportion to the line's length, however many free-text fields the layout has.
import bitset { BitSet }
import ../layout/steps { Field, Step, is_well_formed }
import ../layout/values { Value }
import ./cells { Cell }

pub data NamedValue { name: Text, value: Value }

// The next step to match, and the byte to match it at.
pub data Place { step: Size, at: Size }

// Matches the steps up to the message, and returns their fields and the message's place. If the
// steps come to no message, they have to take the whole line.
pub fn match_start(steps: [Step], line: Str) -> (List<NamedValue>, Place)? {
  proved require is_well_formed(steps)
  claim if result is some((_, end)) { end.is_in(steps, line) }

  var search = Search { steps, line }
  end = try search.run(0)
  (search.fields(), end)
}

// Matches the steps that follow a message against the end of a line, and returns their fields and
// the byte where they begin. Each optional part is taken if it can be, from left to right.
pub fn match_end(steps: [Step], line: Str) -> (List<NamedValue>, Size)? {
  proved require is_well_formed(steps)
  claim if result is some((_, start)) { line.is_boundary(start) }

  var required = BitSet()
  var best = try find_ending(steps, line, required)
  for index, step in steps {
    if step is not :optional(_) { continue }
    required.add(index)
    if find_ending(steps, line, required) is some(found) {
      best = found
    } else {
      required.remove(index)
    }
  }

  best
}

// Fixed text ends the message at its last occurrence that works, since a message may well contain
// it. A field that touches the message begins as early as it can, so that 125 isn't read as 5.
fn find_ending(steps: [Step], line: Str, required: BitSet) -> (List<NamedValue>, Size)? {
  proved require is_well_formed(steps)
  claim if result is some((_, start)) { line.is_boundary(start) }

  is_from_right = not opens_with_field(steps, required)
  var search = Search { steps, line, required }
  for distance in 0..=line.size {
    start = if is_from_right { line.size - distance } else { distance }
    if line.is_boundary(start) and search.run(start) is not none { return (search.fields(), start) }
  }

  none
}

// Whether a field comes first when just the required optional parts are there.
fn opens_with_field(steps: [Step], required: BitSet) -> Bool {
  var at = 0
  while steps.get(at) is some(:optional(size)) {
    at += if required.has(at) { 1 } else { 1 + size }
  }

  steps.get(at) is some(:field(_))
}

// A step on the current path that might be matched another way.
type Choice = field(step: Size, cell: Cell) | optional(without: Place)

type Search {
  steps: [Step],
  line: Str,
  // The optional steps that may not be left out.
  required: BitSet = BitSet(),
  path: List<Choice> = [],
  // The places where a choice has been made.
  entered: BitSet = BitSet(),
  // The places where a free-text field has been made to end, after growing.
  grown: BitSet = BitSet(),
}
  claim is_well_formed(@steps)
  claim every choice in @path { choice.is_in(@steps, @line) }

// Returns where the match ends, and leaves its choices in `path`.
fn Search.run(edit self, start: Size) -> Place? {
  proved require @line.is_boundary(start)
  claim if result is some(end) { end.is_in(@steps, @line) }
  claim terminates

  var place = Place { step: 0, at: start }
  while not @is_goal(place) {
    invariant place.is_in(@steps, @line)
    decreases (@unentered(), @tries_left(), @steps.size - place.step)

    place = try (@advance(place) else @backtrack())
  }

  place
}

fn Search.is_goal(self, place: Place) -> Bool {
  step = @steps.get(place.step) else return place.at == @line.size
  step.is_message()
}

// Matches one step in the way that it prefers.
fn Search.advance(edit self, place: Place) -> Place? {
  proved require place.is_in(@steps, @line)
  claim if result is some(next) { next.is_in(@steps, @line) and next.step > place.step }
  claim @unentered() < (old self).unentered()
    or (@unentered() == (old self).unentered() and identical(@path, old @path))

  end = match try @steps.get(place.step) {
    :literal(text) => {
      if not @line.bytes[place.at..].starts_with(text) { return none }
      place.at + text.size
    }
    :field(field) => {
      if not @enter(place) { return none }
      cell = try cells.first(field, @line, place.at)
      @path.push(:field(place.step, cell))
      cell.end
    }
    :optional(size) => {
      if not @enter(place) { return none }
      without = Place { ..place, step: place.step + 1 + size }
      if not @required.has(place.step) { @path.push(:optional(without)) }
      place.at
    }
  }

  Place { step: place.step + 1, at: end }
}

// Returns false if a choice has been made at this place before.
fn Search.enter(edit self, place: Place) -> Bool {
  claim @unentered() == (old self).unentered() - Int(result)

  key = @key(place)
  spec before = @entered
  is_new = @entered.add(key)
  proof one_more_entered(before, @entered, key, key_count)
  is_new
}

// Changes the latest choice that has another way left, and returns the place after it.
fn Search.backtrack(edit self) -> Place? {
  claim if result is some(place) {
    place.is_in(@steps, @line) and @tries_left() < (old self).tries_left()
  }

  while @path.pop() is some(choice) {
    invariant @tries_left() <= (old self).tries_left()
    decreases @path.size

    match choice {
      :optional(without) => return without
      :field(step, cell) => if @resize(step, cell) is some(place) { return place }
    }
  }

  none
}

fn Search.resize(edit self, step: Size, cell: Cell) -> Place? {
  claim terminates
  proved require Choice.field(step, cell).is_in(@steps, @line)
  claim if result is some(place) {
    place.is_in(@steps, @line)
      and @tries_left()
        < (old self).tries_left() + Choice.field(step, cell).tries_left(@steps, @line)
  } else {
    identical(@path, old @path)
  }

  field = field_at(@steps, step)
  next = try cells.next(field, @line, cell)

  // If free text grew to here from another start, with no limit, every later end has failed too.
  is_unlimited = field.type.is_free_text() and next.limit == @line.size
  if is_unlimited and not @grown.add(@key(Place { step, at: next.end })) { return none }
  @path.push(:field(step, next))
  Place { step: step + 1, at: next.end }
}

fn Search.key(self, place: Place) -> Size {
  row = Size.of(place.at.checked_mul(@steps.size) else out_of_room()) else out_of_room()
  Size.of(row + place.step) else out_of_room()
}

// It would take petabytes of memory, or centuries, to get here.
pub fn out_of_room() -> never { panic("the log is too large to keep count of") }

fn Search.fields(self) -> List<NamedValue> {
  @path.filter_map(choice => {
    :field(step, cell) = choice else return none
    field = field_at(@steps, step)
    NamedValue { name: field.name, value: cells.value(field, @line, cell) }
  })
}

fn field_at(steps: [Step], step: Size) -> read Field {
  proved require steps.get(step) is some(:field(_))

  :field(field) = steps[step] else never
  field
}

pub spec fn Place.is_in(self, steps: [Step], line: [u8]) -> Bool {
  @step <= steps.size and line.is_boundary(@at)
}

spec fn Choice.is_in(self, steps: [Step], line: Str) -> Bool {
  match self {
    :field(step, cell) => steps.get(step) is some(:field(field)) and cell.is_offered(field, line)
    :optional(without) => without.is_in(steps, line)
  }
}

// The search ends because each move enters a new place, or uses up a try, or passes fixed text.

const key_count = (1 << 56) + 1

spec fn Search.unentered(self) -> Int { unentered(@entered, key_count) }

spec fn unentered(entered: BitSet, below: Int) -> Int {
  claim result >= 0

  if below <= 0 {
    0
  } else {
    unentered(entered, below - 1) + Int(not entered.has(min(below - 1, key_count)))
  }
}

proof fn one_more_entered(before: BitSet, after: BitSet, key: Size, below: Int) {
  require below <= key_count,
    every other: Int { after.has(other) == (other == key or before.has(other)) }
  claim unentered(after, below)
    == unentered(before, below) - Int(key < below and not before.has(key))

  if below > 0 { one_more_entered(before, after, key, below - 1) }
}

spec fn Search.tries_left(self) -> Int {
  claim result >= 0

  @path.sum(choice => choice.tries_left(@steps, @line))
}

spec fn Choice.tries_left(self, steps: [Step], line: [u8]) -> Int {
  claim result >= 1

  if self is :field(step, cell) and steps.get(step) is some(:field(field)) {
    1 + cell.tries_left(field, line)
  } else {
    1
  }
}
