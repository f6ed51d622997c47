// Why the search in matching.stet is right. None of this is built.

part of matching

spec fn Choice.is_in(self, steps: [Step], line: Str) -> Bool {
  match self {
    :field(step, cell) => steps.get(step) is some(:field(field)) and cell.is_offered(field, line)
    :go_on(from) => from.is_in(steps, line)
  }
}

// Whether the cells on the path, and fixed text, take up the line as far as this place.
spec fn Search.has_reached(self, place: Place) -> Bool {
  place.is_in(@steps, @line) and covers(@steps, @line, 0, @start, cells_of(@path), place)
}

// Whether the search has reached the place that each choice would go on from.
spec fn is_trail(steps: [Step], line: Str, start: Size, path: [Choice]) -> Bool {
  last = path.last() else return true
  earlier = path[..path.size - 1]
  place = match last {
    :field(step, cell) => Place { step, at: cell.start }
    :go_on(from) => from
  }

  is_trail(steps, line, start, earlier) and covers(steps, line, 0, start, cells_of(earlier), place)
}

proof fn start_is_trail(steps: [Step], line: Str, start: Size, path: [Choice], count: Size) {
  require is_trail(steps, line, start, path), count <= path.size
  claim is_trail(steps, line, start, path[..count])

  if count < path.size {
    start_is_trail(steps, line, start, path[..path.size - 1], count)
  }
}

proof fn moves_on(search: Search, place: Place, taken: [(Size, Cell)], next: Place) {
  require search.has_reached(place),
    covers(search.steps, search.line, place.step, place.at, taken, next)
  claim covers(search.steps, search.line, 0, search.start, cells_of(search.path) + taken, next)

  covers_both(search.steps, search.line, 0, search.start, cells_of(search.path), place, taken, next)
}

spec fn cells_of(path: [Choice]) -> [(Size, Cell)] {
  claim result.size <= path.size

  last = path.last() else return []
  earlier = cells_of(path[..path.size - 1])
  if last is :field(step, cell) { earlier + [(step, cell)] } else { earlier }
}

// The search misses no reading, though it never goes back to a place. If a place that it has marked
// can lead to a reading, then it still has a choice left that can, and that's at least as far on.

spec fn Search.is_new(self) -> Bool {
  @restrictions.are_none() and every key: Int {
    not @entered.has(key) and every ends in @tried { not ends.has(key) }
  }
}

// `current` is the choice in hand, which isn't on the path.
spec fn Search.has_missed_nothing(self, current: Choice?) -> Bool {
  @restrictions.are_none() and every step: Int {
    every reach: Size {
      if @has_promise(step, reach) { @has_choice_past(current, step, reach) }
    }
  }
}

// Whether the start, or a place that's marked at this step, leads to a reading. `reach` is how far
// free text had grown there, or else 0.
spec fn Search.has_promise(self, step: Int, reach: Size) -> Bool {
  if step == -1 { return reach == 0 and can_be_read(@steps, @line, 0, @start) }
  if step < 0 or step >= @steps.size { return false }
  if reach == 0 {
    any at: Size {
      @has_entered(Place { step, at }) and can_be_read(@steps, @line, step, at)
    }
  } else {
    @tried[step].has(reach)
      and @line.is_boundary(reach)
      and can_be_read(@steps, @line, step + 1, reach)
  }
}

spec fn Search.has_choice_past(self, current: Choice?, step: Int, reach: Size) -> Bool {
  (current is some(choice) and choice.leads_past(@steps, @line, step, reach))
    or any choice in @path { choice.leads_past(@steps, @line, step, reach) }
}

spec fn Choice.leads_past(self, steps: [Step], line: Str, step: Int, reach: Size) -> Bool {
  match self {
    :go_on(place) => place.step > step and can_be_read(steps, line, place.step, place.at)
    :field(own_step, cell) => steps.get(own_step) is some(:field(field))
      and (own_step > step or (own_step == step and reach_of(steps, own_step, cell) >= reach))
      and any end: Size {
        cell.can_end_next(field, line, end) and can_be_read(steps, line, own_step + 1, end)
      }
  }
}

// One move, from `before` with `current` in hand to `after` with `next`, which may mark the place
// at `step` and `reach`. If `current` leads to a reading, either something that it's replaced by
// does, or that place was marked already.
proof fn misses_nothing(
  before: Search,
  current: Choice,
  after: Search,
  next: Choice?,
  step: Size,
  reach: Size,
) {
  require before.has_missed_nothing(current)
  require identical(after, Search {
    ..before,
    path: after.path,
    entered: after.entered,
    tried: after.tried,
  })

  require before.path.size <= after.path.size
    and identical(before.path, after.path[..before.path.size])
  require every other: Int {
    every far: Size {
      if after.has_promise(other, far) {
        before.has_promise(other, far)
          or (other == step
            and far == reach
            and current.leads_past(before.steps, before.line, -1, 0))
      }
    }
  }

  require match current {
    :go_on(place) => place.step == step
    :field(own_step, cell) => own_step == step and reach_of(before.steps, step, cell) <= reach
  }

  require if current.leads_past(before.steps, before.line, -1, 0) {
    after.has_choice_past(next, step, reach)
      or (before.has_promise(step, reach)
        and not current.leads_past(before.steps, before.line, step, reach))
  }

  claim after.has_missed_nothing(next)
}

// Whatever reading a cell leads to, the next cell either gives or leads to.
proof fn passes_on(steps: [Step], line: Str, step: Size, cell: Cell, next: Cell) {
  require steps.get(step) is some(:field(field))
    and cell.is_offered(field, line)
    and cells.next(field, line, [], cell) is some(found)
    and identical(found, next)

  claim if Choice.field(step, cell).leads_past(steps, line, -1, 0) {
    can_be_read(steps, line, step + 1, next.end)
      or Choice.field(step, next).leads_past(steps, line, step, reach_of(steps, step, next))
  }
}

// How far the next cell reaches, if this is free text that has one.
spec fn next_reach(steps: [Step], line: Str, step: Size, cell: Cell) -> Size {
  if steps.get(step) is some(:field(field))
      and field.type is :text | :word
      and cell.is_offered(field, line)
      and cells.next(field, line, [], cell) is some(next) {
    next.end
  } else {
    reach_of(steps, step, cell)
  }
}

spec fn reach_of(steps: [Step], step: Size, cell: Cell) -> Size {
  if steps.get(step) is some(:field(field)) and field.type is :text | :word { cell.end } else { 0 }
}

spec fn going_on(place: Place?) -> Choice? { :go_on(try place) }

spec fn Search.has_entered(self, place: Place) -> Bool { is_marked(@entered, @steps.size, place) }

spec fn is_marked(marks: BitSet, step_count: Int, place: Place) -> Bool {
  key = place.at * step_count + place.step
  place.step < step_count and 0 <= key < key_count and marks.has(key)
}

spec fn is_key(step_count: Int, place: Place, key: Size) -> Bool {
  every other: Place {
    if other.step < step_count {
      (other.at * step_count + other.step == key) == (other == place)
    }
  }
}

// The search ends because each move enters a new place, or uses up a try, or passes fixed text.

const key_count = (1 << 56) + 1

spec fn Search.unentered(self) -> Int { unentered(@entered, key_count) }

spec fn unentered(entered: BitSet, below: Int) -> Int {
  claim result >= 0

  if below <= 0 {
    0
  } else {
    unentered(entered, below - 1) + Int(not entered.has(min(below - 1, key_count)))
  }
}

proof fn one_more_entered(before: BitSet, after: BitSet, key: Size, below: Int) {
  require below <= key_count,
    every other: Int { after.has(other) == (other == key or before.has(other)) }
  claim unentered(after, below)
    == unentered(before, below) - Int(key < below and not before.has(key))

  if below > 0 { one_more_entered(before, after, key, below - 1) }
}

spec fn Search.tries_left(self) -> Int {
  claim result >= 0

  @path.sum(choice => choice.tries_left(@steps, @line))
}

spec fn Choice.tries_left(self, steps: [Step], line: [u8]) -> Int {
  claim result >= 1

  if self is :field(step, cell) and steps.get(step) is some(:field(field)) {
    1 + cell.tries_left(field, line)
  } else {
    1
  }
}
