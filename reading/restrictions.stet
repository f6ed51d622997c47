// What a search may be asked for, besides a reading by the layout. By default there's nothing.

import bitset { BitSet }
import ./matching { Place }
import ./spans { Span }

pub data Restrictions {
  // The optional parts at these steps have to be taken.
  required: BitSet = BitSet(),
  // The fixed text at this step has to begin at this byte or later.
  floor: Place? = none,
  // Each of these has to be in one time.
  held: [Span] = [],
}

internal fn Restrictions.requires_part(self, step: Int) -> Bool { @required.has(step) }

internal fn Restrictions.is_below_floor(self, place: Place) -> Bool {
  @floor is some(floor) and place.step == floor.step and place.at < floor.at
}

internal spec fn Restrictions.are_none(self) -> Bool {
  (every step: Int { not @required.has(step) }) and @floor is none and @held.size == 0
}
