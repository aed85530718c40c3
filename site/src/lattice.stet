// The lattice of hexagonal cells, and how particles hop across it.
//
// The cells are one long thread, wound into rows of 320 and a half. That half shifts each row
// against the last, as in a honeycomb, and yet every cell finds its neighbors at the same six
// distances along the thread. The thread's ends are joined, so no cell is a special case.
import ./cell {
  Arrow, Cell, Heading, Slot, count, count_inked, east_of, from_slots, momentum_east,
  momentum_south, opposite, slot, south_of,
}

pub const columns = 320
pub const rows = 232
pub const halves_per_row = 2 * columns + 1
pub const size = halves_per_row * rows / 2

pub type Site = Int where 0 <= it < size

pub inline fn row_of(site: Site) -> Int { 2 * site / halves_per_row }

// How far a site is from the left edge, in half cells.
pub inline fn halves_of(site: Site) -> Int { 2 * site % halves_per_row }

pub fn is_on_rim(site: Site) -> Bool {
  not (0 < row_of(site) < rows - 1 and 1 < halves_of(site) < halves_per_row - 2)
}

// How many particles carry this ink.
pub spec fn total_inked(cells: [Cell], ink: Slot) -> Int {
  cells.sum(cell => count_inked(cell, ink))
}

// How far along the thread the neighbor in each heading is.
const strides: [Int; 6] = [1, columns + 1, columns, -1, -columns - 1, -columns]

// The site from which a particle with this heading arrives.
pub inline fn source(site: Site, heading: Heading, arrow: Arrow) -> Site {
  from = if arrow == :forward { site - strides[heading] } else { site + strides[heading] }
  if from < 0 { from + size } else if from >= size { from - size } else { from }
}

// Moves every particle one cell along its heading, or one cell back.
pub fn hop(cells: [Cell], arrow: Arrow) -> List<Cell> {
  require cells.size == size
  claim result.size == size
  claim every site in 0..size {
    every heading in 0..6 {
      slot(result[site], heading) == slot(cells[source(site, heading, arrow)], heading)
    }
  }

  List.filled_by(
    size,
    site => from_slots(
      slot(cells[source(site, 0, arrow)], 0),
      slot(cells[source(site, 1, arrow)], 1),
      slot(cells[source(site, 2, arrow)], 2),
      slot(cells[source(site, 3, arrow)], 3),
      slot(cells[source(site, 4, arrow)], 4),
      slot(cells[source(site, 5, arrow)], 5),
    ),
  )
}

// The claims about hops all rely on `source`, so this ties it to the honeycomb. Inside the rim, a
// particle arrives from the next cell behind it, or from the one ahead if time runs backward.
pub proof fn source_is_neighbor(site: Site, heading: Heading, arrow: Arrow) {
  require not is_on_rim(site)

  spec from = source(site, heading, arrow)
  spec sign = if arrow == :forward { 1 } else { -1 }
  claim halves_of(site) - halves_of(from) == sign * east_of[heading]
  claim row_of(site) - row_of(from) == sign * south_of[heading]
}

pub proof fn hop_reverses(cells: [Cell], arrow: Arrow) {
  require cells.size == size
  claim hop(hop(cells, arrow), opposite(arrow)) == cells

  back = hop(hop(cells, arrow), opposite(arrow))
  prove every site in 0..size { back[site] == cells[site] } by {
    prove every heading in 0..6 { slot(back[site], heading) == slot(cells[site], heading) } by {
      prove source(source(site, heading, opposite(arrow)), heading, arrow) == site
    }
  }
}

pub proof fn hop_keeps_count(cells: [Cell], arrow: Arrow) {
  require cells.size == size
  claim hop(cells, arrow).sum(count) == cells.sum(count)

  hop_keeps_total(cells, arrow, count, (content, _) => if content == 0 { 0 } else { 1 })
}

pub proof fn hop_keeps_ink(cells: [Cell], arrow: Arrow, ink: Slot) {
  require cells.size == size
  claim total_inked(hop(cells, arrow), ink) == total_inked(cells, ink)

  hop_keeps_total(
    cells,
    arrow,
    cell => count_inked(cell, ink),
    (content, _) => if content == ink { 1 } else { 0 },
  )
}

pub proof fn hop_keeps_momentum(cells: [Cell], arrow: Arrow) {
  require cells.size == size
  claim hop(cells, arrow).sum(momentum_east) == cells.sum(momentum_east)
  claim hop(cells, arrow).sum(momentum_south) == cells.sum(momentum_south)

  hop_keeps_total(cells, arrow, momentum_east, (content, heading) => if content == 0 {
    0
  } else {
    east_of[heading]
  })

  hop_keeps_total(cells, arrow, momentum_south, (content, heading) => if content == 0 {
    0
  } else {
    south_of[heading]
  })
}

// A hop keeps the total of any measure to which each slot adds its own share.
proof fn hop_keeps_total(
  cells: [Cell],
  arrow: Arrow,
  measure: fn(Cell) -> Int,
  share: fn(Slot, Heading) -> Int,
) {
  require cells.size == size
  require every cell: Cell { measure(cell) == shares(cell, share) }
  claim hop(cells, arrow).sum(measure) == cells.sum(measure)

  total_by_lanes(cells, measure, share)
  total_by_lanes(hop(cells, arrow), measure, share)
  prove every heading in 0..6 {
    lane(hop(cells, arrow), heading, share).sum() == lane(cells, heading, share).sum()
  } by {
    hop_keeps_lane(cells, heading, arrow, share)
  }
}

spec fn shares(cell: Cell, share: fn(Slot, Heading) -> Int) -> Int {
  share(slot(cell, 0), 0)
    + share(slot(cell, 1), 1)
    + share(slot(cell, 2), 2)
    + share(slot(cell, 3), 3)
    + share(slot(cell, 4), 4)
    + share(slot(cell, 5), 5)
}

// A lane has the share of each site's slot for this heading.
spec fn lane(cells: [Cell], heading: Heading, share: fn(Slot, Heading) -> Int) -> List<Int> {
  cells.map(cell => share(slot(cell, heading), heading))
}

proof fn total_by_lanes(cells: [Cell], measure: fn(Cell) -> Int, share: fn(Slot, Heading) -> Int) {
  require every cell: Cell { measure(cell) == shares(cell, share) }
  claim cells.sum(measure)
    == lane(cells, 0, share).sum()
      + lane(cells, 1, share).sum()
      + lane(cells, 2, share).sum()
      + lane(cells, 3, share).sum()
      + lane(cells, 4, share).sum()
      + lane(cells, 5, share).sum()

  if cells.size > 0 { total_by_lanes(cells[..cells.size - 1], measure, share) }
}

// A hop cuts a lane in two and swaps the pieces, like cutting a deck of cards.
proof fn hop_keeps_lane(
  cells: [Cell],
  heading: Heading,
  arrow: Arrow,
  share: fn(Slot, Heading) -> Int,
) {
  require cells.size == size
  claim lane(hop(cells, arrow), heading, share).sum() == lane(cells, heading, share).sum()

  (before, cut) = (lane(cells, heading, share), source(0, heading, arrow))
  after = lane(hop(cells, arrow), heading, share)
  prove after == before[cut..] + before[..cut]
}
