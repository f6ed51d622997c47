// Why the search in matching.stet is right. None of this is built.

part of matching

spec fn Choice.is_in(self, steps: [Step], line: Str) -> Bool {
  match self {
    :field(step, cell) => steps.get(step) is some(:field(field)) and cell.is_offered(field, line)
    :optional(without) => without.is_in(steps, line)
  }
}

// Whether the cells on the path, and fixed text, take up the line as far as this place.
spec fn Search.has_reached(self, place: Place) -> Bool {
  place.is_in(@steps, @line) and covers(@steps, @line, 0, @start, cells_of(@path), place)
}

// Whether the search has reached the place that each choice would go on from.
spec fn is_trail(steps: [Step], line: Str, start: Size, path: [Choice]) -> Bool {
  last = path.last() else return true
  earlier = path[..path.size - 1]
  place = match last {
    :field(step, cell) => Place { step, at: cell.start }
    :optional(without) => without
  }

  is_trail(steps, line, start, earlier) and covers(steps, line, 0, start, cells_of(earlier), place)
}

proof fn moves_on(search: Search, place: Place, taken: [(Size, Cell)], next: Place) {
  require search.has_reached(place),
    covers(search.steps, search.line, place.step, place.at, taken, next)
  claim covers(search.steps, search.line, 0, search.start, cells_of(search.path) + taken, next)

  covers_both(search.steps, search.line, 0, search.start, cells_of(search.path), place, taken, next)
}

spec fn cells_of(path: [Choice]) -> [(Size, Cell)] {
  claim result.size <= path.size

  last = path.last() else return []
  earlier = cells_of(path[..path.size - 1])
  if last is :field(step, cell) { earlier + [(step, cell)] } else { earlier }
}

// The search ends because each move enters a new place, or uses up a try, or passes fixed text.

const key_count = (1 << 56) + 1

spec fn Search.unentered(self) -> Int { unentered(@entered, key_count) }

spec fn unentered(entered: BitSet, below: Int) -> Int {
  claim result >= 0

  if below <= 0 {
    0
  } else {
    unentered(entered, below - 1) + Int(not entered.has(min(below - 1, key_count)))
  }
}

proof fn one_more_entered(before: BitSet, after: BitSet, key: Size, below: Int) {
  require below <= key_count,
    every other: Int { after.has(other) == (other == key or before.has(other)) }
  claim unentered(after, below)
    == unentered(before, below) - Int(key < below and not before.has(key))

  if below > 0 { one_more_entered(before, after, key, below - 1) }
}

spec fn Search.tries_left(self) -> Int {
  claim result >= 0

  @path.sum(choice => choice.tries_left(@steps, @line))
}

spec fn Choice.tries_left(self, steps: [Step], line: [u8]) -> Int {
  claim result >= 1

  if self is :field(step, cell) and steps.get(step) is some(:field(field)) {
    1 + cell.tries_left(field, line)
  } else {
    1
  }
}
