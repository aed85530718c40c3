// One cell of the lattice, and what happens to the particles that meet in it.

// The six ways that a particle can head, counted clockwise from east.
pub type Heading = Int where 0 <= it < 6

// Where each heading leads in one hop, in half cells to the east and in rows to the south.
pub const east_of: [Int; 6] = [2, 1, -1, -2, -1, 1]
pub const south_of: [Int; 6] = [0, 1, 1, 0, -1, -1]

// A cell has a slot for each heading. It holds 0 if it's empty, and otherwise its particle's ink.
pub type Slot = u32 where it < 16

// A particle of plain gas, which nobody has drawn on.
pub const no_ink: Slot = 1

// A cell is its six slots, of four bits each.
pub type Cell = u32 where it < 0x1000000

// The ground under a cell decides what a collision there does.
pub type Ground = smooth | clockwise | counterclockwise | wall

// The arrow of time.
pub type Arrow = forward | backward

pub table opposite(arrow: Arrow) -> Arrow {
  :forward  => :backward
  :backward => :forward
}

pub inline fn slot(cell: Cell, heading: Heading) -> Slot { (cell >> (4 * heading)) & 15 }

pub inline fn from_slots(a: Slot, b: Slot, c: Slot, d: Slot, e: Slot, f: Slot) -> Cell {
  claim slot(result, 0) == a and slot(result, 1) == b and slot(result, 2) == c
  claim slot(result, 3) == d and slot(result, 4) == e and slot(result, 5) == f

  a | (b << 4) | (c << 8) | (d << 12) | (e << 16) | (f << 20)
}

pub fn with_slot(cell: Cell, heading: Heading, content: Slot) -> Cell {
  claim every other in 0..6 {
    slot(result, other) == (if other == heading { content } else { slot(cell, other) })
  }

  (cell & ~(u32(15) << (4 * heading))) | (content << (4 * heading))
}

// This is 1 if the cell has a particle with that heading, and 0 if it hasn't.
pub inline fn occupancy(cell: Cell, heading: Heading) -> Int {
  claim result == (if slot(cell, heading) == 0 { 0 } else { 1 })

  // A processor can't predict a branch on a random gas, so arithmetic is much quicker here.
  (slot(cell, heading) + 15) >> 4
}

pub fn count(cell: Cell) -> Int {
  claim result == [0, 1, 2, 3, 4, 5].count(heading => slot(cell, heading) != 0)

  occupancy(cell, 0)
    + occupancy(cell, 1)
    + occupancy(cell, 2)
    + occupancy(cell, 3)
    + occupancy(cell, 4)
    + occupancy(cell, 5)
}

// How many of the cell's particles carry this ink.
pub spec fn count_inked(cell: Cell, ink: Slot) -> Int {
  holds(cell, 0, ink)
    + holds(cell, 1, ink)
    + holds(cell, 2, ink)
    + holds(cell, 3, ink)
    + holds(cell, 4, ink)
    + holds(cell, 5, ink)
}

// This is 1 if the cell's particle with that heading carries this ink, and otherwise 0.
pub spec fn holds(cell: Cell, heading: Heading, ink: Slot) -> Int {
  if slot(cell, heading) == ink { 1 } else { 0 }
}

// Momentum is measured in half cells to the east and in rows to the south, so it's always whole.
pub inline fn momentum_east(cell: Cell) -> Int {
  claim result == travel(cell, east_of)

  2 * (occupancy(cell, 0) - occupancy(cell, 3))
    + (occupancy(cell, 1) + occupancy(cell, 5))
    - (occupancy(cell, 2) + occupancy(cell, 4))
}

pub inline fn momentum_south(cell: Cell) -> Int {
  claim result == travel(cell, south_of)

  (occupancy(cell, 1) + occupancy(cell, 2)) - (occupancy(cell, 4) + occupancy(cell, 5))
}

// What momentum means: how far the cell's particles go in one hop, all added up.
spec fn travel(cell: Cell, distances: [Int; 6]) -> Int {
  [0, 1, 2, 3, 4, 5].sum(heading => if slot(cell, heading) == 0 { 0 } else { distances[heading] })
}

// Turns every particle clockwise by so many sixths of a circle.
inline fn turned(cell: Cell, sixths: Heading) -> Cell {
  ((cell <<% (4 * sixths)) | (cell >> (24 - 4 * sixths))) & 0xffffff
}

// The rule that `collide` has to follow: how many sixths of a circle the particles turn clockwise.
spec fn swerve(cell: Cell, ground: Ground, arrow: Arrow) -> Int {
  do_cancel = momentum_east(cell) == 0 and momentum_south(cell) == 0
  match (ground, arrow) {
    (:wall, _) => 3
    (:clockwise, :forward) | (:counterclockwise, :backward) if do_cancel => 1
    (:clockwise, :backward) | (:counterclockwise, :forward) if do_cancel => 5
    else => 0
  }
}

// A wall sends every particle back the way that it came. Anywhere else, particles whose momenta
// cancel all swerve together as the ground says, and any others pass through each other.
pub fn collide(cell: Cell, ground: Ground, arrow: Arrow) -> Cell {
  claim count(result) == count(cell)
  claim if ground != :wall { momentum_east(result) == momentum_east(cell) }
  claim if ground != :wall { momentum_south(result) == momentum_south(cell) }
  claim if ground == :wall { momentum_east(result) == -momentum_east(cell) }
  claim if ground == :wall { momentum_south(result) == -momentum_south(cell) }

  // Each particle takes its own ink to its new heading, so no ink is made or lost.
  claim every heading in 0..6 {
    slot(result, (heading + swerve(cell, ground, arrow)) % 6) == slot(cell, heading)
  }

  claim every ink: Slot { count_inked(result, ink) == count_inked(cell, ink) }

  if ground == :wall { return turned(cell, 3) }
  (east, south) = (momentum_east(cell), momentum_south(cell))
  if east * east + south * south != 0 or ground == :smooth { return cell }
  if (ground == :clockwise) == (arrow == :forward) { turned(cell, 1) } else { turned(cell, 5) }
}

// Turns one particle clockwise into an empty slot. An empty or a full cell stays as it is.
pub fn nudged(cell: Cell) -> Cell {
  claim count(result) == count(cell)
  claim every ink: Slot { count_inked(result, ink) == count_inked(cell, ink) }
  claim (result != cell) == (0 < count(cell) < 6)
  claim result == cell or any from in 0..6 {
    result == with_slot(with_slot(cell, from, 0), (from + 1) % 6, slot(cell, from))
  }

  for from in 0..6 {
    to = (from + 1) % 6
    if slot(cell, from) != 0 and slot(cell, to) == 0 {
      return with_slot(with_slot(cell, from, 0), to, slot(cell, from))
    }
  }

  cell
}

pub spec fn have_same_headings(a: Cell, b: Cell) -> Bool {
  every heading in 0..6 { (slot(a, heading) == 0) == (slot(b, heading) == 0) }
}

// Gives every particle in the cell this ink.
pub fn tinted(cell: Cell, ink: Slot) -> Cell {
  require ink != 0
  claim every heading in 0..6 {
    slot(result, heading) == (if slot(cell, heading) == 0 { 0 } else { ink })
  }

  var inked = cell
  for heading in 0..6 {
    if slot(cell, heading) != 0 { inked = with_slot(inked, heading, ink) }
  }

  inked
}

pub proof fn collision_reverses(cell: Cell, ground: Ground, arrow: Arrow) {
  claim collide(collide(cell, ground, arrow), ground, opposite(arrow)) == cell
}

pub proof fn collision_ignores_ink(a: Cell, b: Cell, ground: Ground, arrow: Arrow) {
  require have_same_headings(a, b)
  claim have_same_headings(collide(a, ground, arrow), collide(b, ground, arrow))

  prove every heading in 0..6 { occupancy(a, heading) == occupancy(b, heading) }
  prove swerve(a, ground, arrow) == swerve(b, ground, arrow)
}
