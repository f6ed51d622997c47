// Matches one line against a layout's steps.
//
// This is a backtracking search that never tries the same step at the same byte twice, so its time
// grows in proportion to the line's length, however many free-text fields the layout has.
import bitset { BitSet }
import ../layout/steps { Field, Step }
import ../layout/values { Value }
import ./cells { Cell }

pub data NamedValue { name: Text, value: Value }

// The next step to match, and the byte to match it at.
pub data Place { step: Size, at: Size }

// Matches the steps up to the message, and returns their fields and the message's place. If the
// steps come to no message, they have to take the whole line.
pub fn match_start(steps: [Step], line: Str) -> (List<NamedValue>, Place)? {
  var search = Search { steps, line }
  end = try search.run(0)
  (search.fields(), end)
}

// Matches the steps that follow a message against the end of a line, and returns their fields and
// the byte where they begin. Each optional part is taken if it can be, from left to right.
pub fn match_end(steps: [Step], line: Str) -> (List<NamedValue>, Size)? {
  var required = BitSet()
  var best = try find_ending(steps, line, required)
  for index, step in steps {
    if step is not :optional(_) { continue }
    required.add(index)
    if find_ending(steps, line, required) is some(found) {
      best = found
    } else {
      required.remove(index)
    }
  }

  best
}

// Fixed text ends the message at its last occurrence that works, since a message may well contain
// it. A field that touches the message begins as early as it can, so that 125 isn't read as 5.
fn find_ending(steps: [Step], line: Str, required: BitSet) -> (List<NamedValue>, Size)? {
  is_from_right = not opens_with_field(steps, required)
  var search = Search { steps, line, required }
  for distance in 0..=line.size {
    start = if is_from_right { line.size - distance } else { distance }
    if line.is_boundary(start) and search.run(start) is not none { return (search.fields(), start) }
  }

  none
}

// Whether a field comes first when just the required optional parts are there.
fn opens_with_field(steps: [Step], required: BitSet) -> Bool {
  var at = 0
  while steps.get(at) is some(:optional(size)) {
    at += if required.has(at) { 1 } else { 1 + size }
  }

  steps.get(at) is some(:field(_))
}

// A step on the current path that might be matched another way.
type Choice = field(step: Size, cell: Cell) | optional(without: Place)

type Search {
  steps: [Step],
  line: Str,
  // The optional steps that may not be left out.
  required: BitSet = BitSet(),
  path: List<Choice> = [],
  // The places where a choice has been made.
  entered: BitSet = BitSet(),
  // The places where a free-text field has been made to end, after growing.
  grown: BitSet = BitSet(),
}

// Returns where the match ends, and leaves its choices in `path`.
fn Search.run(edit self, start: Size) -> Place? {
  var place = Place { step: 0, at: start }
  while not @is_goal(place) { place = try (@advance(place) else @backtrack()) }
  place
}

fn Search.is_goal(self, place: Place) -> Bool {
  step = @steps.get(place.step) else return place.at == @line.size
  step.is_message()
}

// Matches one step in the way that it prefers.
fn Search.advance(edit self, place: Place) -> Place? {
  end = match try @steps.get(place.step) {
    :literal(text) => {
      if not @line.bytes[place.at..].starts_with(text) { return none }
      place.at + text.size
    }
    :field(field) => {
      if not @entered.add(@key(place)) { return none }
      cell = try cells.first(field, @line, place.at)
      @path.push(:field(place.step, cell))
      cell.end
    }
    :optional(size) => {
      if not @entered.add(@key(place)) { return none }
      without = Place { ..place, step: place.step + 1 + size }
      if not @required.has(place.step) { @path.push(:optional(without)) }
      place.at
    }
  }

  Place { step: place.step + 1, at: end }
}

// Changes the latest choice that has another way left, and returns the place after it.
fn Search.backtrack(edit self) -> Place? {
  while @path.pop() is some(choice) {
    match choice {
      :optional(without) => return without
      :field(step, cell) => if @resize(step, cell) is some(place) { return place }
    }
  }

  none
}

fn Search.resize(edit self, step: Size, cell: Cell) -> Place? {
  field = field_at(@steps, step)
  next = try cells.next(field, @line, cell)

  // If free text grew to here from another start, with no limit, every later end has failed too.
  is_unlimited = field.type.is_free_text() and next.limit == @line.size
  if is_unlimited and not @grown.add(@key(Place { step, at: next.end })) { return none }
  @path.push(:field(step, next))
  Place { step: step + 1, at: next.end }
}

fn Search.key(self, place: Place) -> Size { place.at * @steps.size + place.step }

fn Search.fields(self) -> List<NamedValue> {
  @path.filter_map(choice => {
    :field(step, cell) = choice else return none
    field = field_at(@steps, step)
    NamedValue { name: field.name, value: cells.value(field, @line, cell) }
  })
}

fn field_at(steps: [Step], step: Size) -> read Field {
  :field(field) = steps[step] else panic("only a field has a cell")
  field
}
