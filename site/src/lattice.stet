// The lattice of hexagonal cells, and how particles hop across it.
//
// The cells are one long thread, wound into rows of 320 and a half. That half shifts each row
// against the last, as in a honeycomb, and yet every cell finds its neighbors at the same six
// distances along the thread. The thread's ends are joined, so no cell is a special case.
import ./cell { Arrow, Cell, Heading, count, from_slots, occupancy, opposite, slot }

pub const columns = 320
pub const rows = 232
pub const halves_per_row = 2 * columns + 1
pub const size = halves_per_row * rows / 2

pub type Site = Int where 0 <= it < size

pub inline fn row_of(site: Site) -> Int { 2 * site / halves_per_row }

// How far a site is from the left edge, in half cells.
pub inline fn halves_of(site: Site) -> Int { 2 * site % halves_per_row }

pub fn is_on_rim(site: Site) -> Bool {
  not (0 < row_of(site) < rows - 1 and 1 < halves_of(site) < halves_per_row - 2)
}

// How far along the thread the neighbor in each heading is.
const strides: [Int; 6] = [1, columns + 1, columns, -1, -columns - 1, -columns]

// The site from which a particle with this heading arrives.
inline fn source(site: Site, heading: Heading, arrow: Arrow) -> Site {
  from = if arrow == :forward { site - strides[heading] } else { site + strides[heading] }
  if from < 0 { from + size } else if from >= size { from - size } else { from }
}

// Moves every particle one cell along its heading, or one cell back.
pub fn hop(cells: [Cell], arrow: Arrow) -> List<Cell> {
  require cells.size == size
  claim result.size == size
  claim every site in 0..size {
    every heading in 0..6 {
      slot(result[site], heading) == slot(cells[source(site, heading, arrow)], heading)
    }
  }

  List.filled_by(
    size,
    site => from_slots(
      slot(cells[source(site, 0, arrow)], 0),
      slot(cells[source(site, 1, arrow)], 1),
      slot(cells[source(site, 2, arrow)], 2),
      slot(cells[source(site, 3, arrow)], 3),
      slot(cells[source(site, 4, arrow)], 4),
      slot(cells[source(site, 5, arrow)], 5),
    ),
  )
}

pub proof fn hop_reverses(cells: [Cell], arrow: Arrow) {
  require cells.size == size
  claim hop(hop(cells, arrow), opposite(arrow)) == cells

  back = hop(hop(cells, arrow), opposite(arrow))
  prove every site in 0..size { back[site] == cells[site] } by {
    prove every heading in 0..6 { slot(back[site], heading) == slot(cells[site], heading) } by {
      prove source(source(site, heading, opposite(arrow)), heading, arrow) == site
    }
  }
}

pub proof fn hop_keeps_count(cells: [Cell], arrow: Arrow) {
  require cells.size == size
  claim hop(cells, arrow).sum(count) == cells.sum(count)

  count_by_lanes(cells)
  count_by_lanes(hop(cells, arrow))
  prove every heading in 0..6 {
    lane(hop(cells, arrow), heading).sum() == lane(cells, heading).sum()
  } by {
    hop_keeps_lane(cells, heading, arrow)
  }
}

// A lane has a 1 at each site where there's a particle with this heading.
spec fn lane(cells: [Cell], heading: Heading) -> List<Int> {
  cells.map(cell => occupancy(cell, heading))
}

proof fn count_by_lanes(cells: [Cell]) {
  claim cells.sum(count)
    == lane(cells, 0).sum()
      + lane(cells, 1).sum()
      + lane(cells, 2).sum()
      + lane(cells, 3).sum()
      + lane(cells, 4).sum()
      + lane(cells, 5).sum()

  if cells.size > 0 { count_by_lanes(cells[..cells.size - 1]) }
}

// A hop cuts a lane in two and swaps the pieces, like cutting a deck of cards.
proof fn hop_keeps_lane(cells: [Cell], heading: Heading, arrow: Arrow) {
  require cells.size == size
  claim lane(hop(cells, arrow), heading).sum() == lane(cells, heading).sum()

  (before, cut) = (lane(cells, heading), source(0, heading, arrow))
  after = lane(hop(cells, arrow), heading)
  prove after == before[cut..] + before[..cut]
}
