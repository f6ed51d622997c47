// Matches one line against a layout's steps.
//
// This is a backtracking search that never tries the same step at the same byte twice, so its time
// grows in proportion to the line's length, however many free-text fields the layout has.

part search_proofs

import bitset { BitSet }
import ../layout/steps { Field, Step, is_well_formed }
import ../layout/syntax { Steps }
import ../layout/values { Value }
import ./cells { Cell, can_end }
import ./marks { Mark, are_marks }
import ./readings {
  are_values, can_be_read, covers, covers_both, covers_with_message, has_no_message, is_reading,
  is_stop,
}
import ./restrictions { Restrictions }
import ./spans { Span, Window }
import ./tried_ends { TriedEnds }

pub data NamedValue { name: Text, value: Value }

// The next step to match, and the byte to match it at.
pub data Place { step: Size, at: Size }

// The fields before a message, the message's place, and what any times among the fields lost.
pub data Beginning { fields: List<NamedValue>, end: Place, lost: List<Span> }

// Matches the steps up to the message. If the steps come to no message, they have to take the whole
// line.
pub fn match_start(steps: Steps, line: Str, held: [Span] = []) -> Beginning? {
  claim if result is some(Beginning { fields, end, .. }) {
    end.is_in(steps.list, line)
      and is_stop(steps.list, line, end)
      and is_reading(steps.list, line, 0, fields, end)
  }

  claim if held.is_empty() and can_be_read(steps.list, line, 0, 0) { result is not none }

  var search = Search(steps.list, Window(line), Restrictions { held })
  end = try search.run(0)
  Beginning { fields: search.fields(), end, lost: search.lost(is_leading: true) }
}

// Like `match_start`, but the message has to fit its width, and the steps after it have to take the
// rest of the line.
pub fn match_start_to_fit(steps: Steps, line: Str, held: [Span]) -> Beginning? {
  claim if result is some(Beginning { fields, end, .. }) {
    end.is_in(steps.list, line)
      and is_stop(steps.list, line, end)
      and is_reading(steps.list, line, 0, fields, end)
  }

  var search = Search(steps.message_as_text, Window(line), Restrictions { held })
  var end = try search.run(0)
  for at, choice in search.path {
    invariant has_no_message(steps.list, cells_of(search.path[..at]))

    if choice is :field(step, cell) and steps.list[step].is_message() {
      proof start_is_trail(search.steps, line, 0, search.path, at + 1)
      end = Place { step, at: cell.start }
      search.path.truncate(at)
      break
    }
  }

  proof covers_with_message(
    steps.list,
    steps.message_as_text,
    line,
    0,
    0,
    cells_of(search.path),
    end,
  )
  Beginning { fields: search.fields(), end, lost: search.lost(is_leading: true) }
}

// A step on the current path that might be matched another way.
type Choice =
  // A field, which may be tried again with another cell.
  | field(step: Size, cell: Cell)
  // The place to go on from instead, which is past an optional part or a key that's read as unset.
  | go_on(from: Place)

internal type Search {
  internal readonly steps: [Step],
  // This is the window's text.
  internal readonly line: Str,
  window: Window,
  restrictions: Restrictions,
  marks: List<Mark>,
  path: List<Choice> = [],
  // The places where a choice has been made.
  entered: BitSet = BitSet(),
  // Where the free text at each step has been made to end, after growing.
  tried: List<TriedEnds>,
  // The byte that the path starts from.
  start: ProofOnly<Size> = proof_only(0),
}
  claim is_well_formed(@steps) and are_marks(@marks, @line)
  claim every choice in @path { choice.is_in(@steps, @line) }
  claim is_trail(@steps, @line, @start, @path)
  claim @tried.size == @steps.size and every at, step in @steps {
    if step is :field(field) { @tried[at].is_in(field, @line) }
  }

internal inline fn Search.new(
  steps: [Step],
  window: Window,
  take restrictions: Restrictions,
) -> Search {
  proved require is_well_formed(steps)

  Search {
    steps,
    line: window.text,
    window,
    restrictions,
    marks: marks.of_line(window.text, steps),
    tried: List.filled_by(steps.size, _ => TriedEnds()),
  }
}

// Returns where the match ends, and leaves its choices in `path`.
internal fn Search.run(edit self, start: Size) -> Place? {
  proved require @line.is_boundary(start) and @path.size == 0
  claim @start == start
  claim if result is some(end) {
    @has_reached(end) and is_stop(@steps, @line, end)
  } else {
    @path.size == 0
  }

  claim if (old self).is_new() and can_be_read(@steps, @line, 0, start) { result is not none }
  claim terminates

  @start = proof_only(start)
  var place = Place { step: 0, at: start }
  while not @is_goal(place) or @breaks_hold(place) {
    // The path is a reading of the line so far, and no other reading has been given up.
    invariant @has_reached(place)
    invariant if (old self).is_new() { @has_missed_nothing(:go_on(place)) }
    decreases (@unentered(), @tries_left(), @steps.size - place.step)

    place = try (@advance(place) else @backtrack())
  }

  place
}

// Whether a span that's held is in none of the times on the path, and it's too late for another.
inline fn Search.breaks_hold(self, place: Place) -> Bool {
  not @restrictions.held.is_empty() and @has_missed_span(place)
}

fn Search.has_missed_span(self, place: Place) -> Bool {
  @restrictions.held.any(span => {
    is_late = @window.has_passed(place.at, span)
      or (@is_goal(place) and (span.is_leading or place.step == @steps.size))
    is_late and not @path.any(choice => choice is :field(_, cell) and @window.takes(cell, span))
  })
}

fn Search.is_goal(self, place: Place) -> Bool {
  step = @steps.get(place.step) else return place.at == @line.size
  step.is_message()
}

// Matches one step in the way that it prefers.
fn Search.advance(edit self, place: Place) -> Place? {
  proved require @has_reached(place) and (not is_stop(@steps, @line, place) or @breaks_hold(place))
  claim if result is some(next) { @has_reached(next) and next.step > place.step }
  claim @unentered() < (old self).unentered()
    or (@unentered() == (old self).unentered() and identical(@path, old @path))
  claim if (old self).has_missed_nothing(:go_on(place)) {
    @has_missed_nothing(going_on(result))
  } by {
    misses_nothing(old self, :go_on(place), self, going_on(result), place.step, 0)
  }

  match try @steps.get(place.step) {
    :literal(text) => {
      // Most places fail at the first byte, which is quicker to compare by itself.
      if text.get(0) is some(byte) and @line.get(place.at) != byte { return none }
      if not @line.bytes[place.at..].starts_with(text) { return none }
      if @restrictions.is_below_floor(place) { return none }
      next = Place { step: place.step + 1, at: place.at + text.size }
      prove appears_at(@line, text, place.at)
      proof moves_on(self, place, [], next)
      next
    }
    :field(field) => {
      if @breaks_hold(place) or not @enter(place) { return none }
      if cells.unset_end(field, @line, @marks, place.at) is some(end) {
        // The search comes back to this once every value has failed.
        unset = Place { step: place.step + 1, at: end }
        proof moves_on(self, place, [], unset)
        @path.push(:go_on(unset))
      }

      proof cells.first_needs_no_marks(field, @line, @marks, place.at)
      cell = try cells.first(field, @line, @marks, place.at)
      next = Place { step: place.step + 1, at: cell.end }
      proof moves_on(self, place, [(place.step, cell)], next)
      @path.push(:field(place.step, cell))
      next
    }
    :optional(size) => {
      if @breaks_hold(place) or not @enter(place) { return none }
      next = Place { ..place, step: place.step + 1 }
      without = Place { ..place, step: place.step + 1 + size }
      proof moves_on(self, place, [], next)
      proof moves_on(self, place, [], without)
      if not @restrictions.requires_part(place.step) { @path.push(:go_on(without)) }
      next
    }
  }
}

// Returns false if a choice has been made at this place before.
fn Search.enter(edit self, place: Place) -> Bool {
  proved require place.step < @steps.size
  claim result == not (old self).has_entered(place)
  claim every other: Place {
    @has_entered(other) == (other == place or (old self).has_entered(other))
  }

  claim @unentered() == (old self).unentered() - Int(result)

  key = @key(place)
  spec before = @entered
  is_new = @entered.add(key)
  proof one_more_entered(before, @entered, key, key_count)
  is_new
}

// Changes the latest choice that has another way left, and returns the place after it. Free text
// comes here for each character, so a call would cost about 5% of a log's time.
inline fn Search.backtrack(edit self) -> Place? {
  claim if result is some(place) {
    @has_reached(place) and @tries_left() < (old self).tries_left()
  } else {
    @path.size == 0
  }

  claim if (old self).has_missed_nothing(none) { @has_missed_nothing(going_on(result)) }

  while @path.pop() is some(choice) {
    invariant if (old self).has_missed_nothing(none) { @has_missed_nothing(none) }
    invariant @tries_left() <= (old self).tries_left()
    decreases @path.size

    match choice {
      :go_on(place) => return place
      :field(step, cell) => {
        widest = @past_tried_ends(step, cell)
        if @resize(step, widest) is some(place) { return place }
      }
    }
  }

  none
}

// Lets free text grow at once through the ends that it was tried at from another start.
fn Search.past_tried_ends(edit self, step: Size, cell: Cell) -> Cell {
  proved require Choice.field(step, cell).is_in(@steps, @line)
  claim Choice.field(step, result).is_in(@steps, @line) and result.start == cell.start
  claim Choice.field(step, result).tries_left(@steps, @line)
    <= Choice.field(step, cell).tries_left(@steps, @line)
  claim if (old self).has_missed_nothing(:field(step, cell)) {
    @has_missed_nothing(:field(step, result))
  }

  end = min(@tried[step].reach(cell.end), cell.limit)
  if end > cell.end { cell.grown_to(end) } else { cell }
}

fn Search.resize(edit self, step: Size, cell: Cell) -> Place? {
  claim terminates
  proved require Choice.field(step, cell).is_in(@steps, @line)
  proved require @has_reached(Place { step, at: cell.start })
  claim if result is some(place) {
    @has_reached(place)
      and @tries_left()
        < (old self).tries_left() + Choice.field(step, cell).tries_left(@steps, @line)
  } else {
    identical(@path, old @path)
  }

  claim if (old self).has_missed_nothing(:field(step, cell)) {
    @has_missed_nothing(going_on(result))
  } by {
    misses_nothing(
      old self,
      :field(step, cell),
      self,
      going_on(result),
      step,
      next_reach(@steps, @line, step, cell),
    )
  }

  field = field_at(@steps, step)
  proof cells.next_needs_no_marks(field, @line, @marks, cell)
  next = try cells.next(field, @line, @marks, cell)
  proof passes_on(@steps, @line, step, cell, next)
  if field.type.is_free_text() {
    // These ends mustn't count as tried, since text that begins after the span may need them.
    if @restrictions.held.any(span => @window.overlaps(next, span)) { return none }
    @tried[step].add(cell.end, next.end)
  }

  place = Place { step: step + 1, at: next.end }
  proof moves_on(self, Place { step, at: cell.start }, [(step, next)], place)
  @path.push(:field(step, next))
  place
}

fn Search.key(self, place: Place) -> Size {
  proved require place.step < @steps.size
  claim is_key(@steps.size, place, result)

  row = Size.of(place.at.checked_mul(@steps.size) else out_of_room()) else out_of_room()
  Size.of(row + place.step) else out_of_room()
}

// It would take petabytes of memory, or centuries, to get here.
pub fn out_of_room() -> never { panic("the log is too large to keep count of") }

internal fn Search.fields(self) -> List<NamedValue> {
  claim are_values(@steps, @line, cells_of(@path), result)

  var fields = List<NamedValue>()
  fields.reserve(@path.size)
  for at, choice in @path {
    invariant are_values(@steps, @line, cells_of(@path[..at]), fields)

    :field(step, cell) = choice else continue
    field = field_at(@steps, step)
    value = cells.value(field, @line, cell) else continue
    fields.push(NamedValue { name: field.name, value })
  }

  fields
}

// Returns where the last cell before this step ends, or 0 if the path has none.
internal fn Search.end_before(self, step: Size) -> Size {
  last = @path.last_where(choice => choice is :field(own_step, _) and own_step < step)
  if last is some(:field(_, cell)) { cell.end } else { 0 }
}

// Returns what the times on the path lost, from left to right.
internal fn Search.lost(self, is_leading: Bool) -> List<Span> {
  var lost = List<Span>()
  for choice in @path {
    :field(step, cell) = choice else continue
    if @window.lost_by(field_at(@steps, step), cell, is_leading) is some(span) { lost.push(span) }
  }

  lost
}

fn field_at(steps: [Step], step: Size) -> read Field {
  proved require steps.get(step) is some(:field(_))

  :field(field) = steps[step] else never
  field
}

pub spec fn Place.is_in(self, steps: [Step], line: [u8]) -> Bool {
  @step <= steps.size and line.is_boundary(@at)
}
