// A box of gas, which can step either way in time.
import random
import ./cell {
  Arrow, Cell, Ground, Slot, collide, count, from_slots, momentum_east, momentum_south, opposite,
  slot,
}
import ./lattice { Site, hop, size, total_inked }

// `bare_ground` is the ground as it was when the box was filled, before any wall was built on it.
pub type Gas {
  pub readonly cells: List<Cell>,
  pub readonly ground: List<Ground>,
  pub readonly bare_ground: List<Ground>,
} where cells.size == size and ground.size == size and bare_ground.size == size
  // Building only ever covers the bare ground with a wall, and the rim is always whole.
  claim every site in 0..size {
    @ground[site] == :wall or @ground[site] == @bare_ground[site]
  }
  claim every site in 0..size { (@bare_ground[site] == :wall) == lattice.is_on_rim(site) }

// A walled box in which about one slot in four holds a particle with no ink.
pub fn Gas.new(seed: u64) -> Gas {
  // Walls alone change momentum, and the rim is where the lattice wraps around.
  claim every site in 0..size { (result.ground[site] == :wall) == lattice.is_on_rim(site) }
  claim result.bare_ground == result.ground

  var rng = random.new(seed)
  var cells = List.filled(size, Cell(0)), ground = List.filled(size, Ground.wall)
  for site in 0..size {
    if lattice.is_on_rim(site) { continue }
    ground[site] = [Ground.smooth, Ground.clockwise, Ground.counterclockwise][rng.below(3)]
    for heading in 0..6 {
      if rng.below(4) == 0 {
        cells[site] = cell.with_slot(cells[site], heading, cell.no_ink)
      }
    }
  }

  Gas { cells, ground, bare_ground: ground }
}

// All that there is at one site.
pub data Spot { particles: Cell, ground: Ground }

pub fn Gas.at(self, site: Site) -> Spot { Spot { particles: @cells[site], ground: @ground[site] } }

pub fn Gas.put(edit self, site: Site, spot: Spot) {
  proved require spot.ground == :wall or spot.ground == @bare_ground[site]

  @cells[site] = spot.particles
  @ground[site] = spot.ground
}

pub fn Gas.particles(self) -> Int { @cells.sum(count) }

// The two boxes have the same ground, and particles in the same places with the same headings.
pub spec fn differ_only_in_ink(a: Gas, b: Gas) -> Bool {
  a.ground == b.ground and a.bare_ground == b.bare_ground and are_alike(a.cells, b.cells)
}

spec fn are_alike(a: [Cell], b: [Cell]) -> Bool {
  a.size == b.size and every site in 0..a.size { cell.have_same_headings(a[site], b[site]) }
}

// Going forward, the particles hop and then collide. Going backward undoes the two in turn.
pub fn Gas.stepped(take self, arrow: Arrow) -> Gas {
  // A step is one hop and one collision in each cell, and nothing else.
  claim if arrow == :forward {
    result.cells == collide_all(hop(@cells, arrow), @ground, arrow)
  }

  claim if arrow == :backward {
    result.cells == hop(collide_all(@cells, @ground, arrow), arrow)
  }

  claim result.ground == @ground and result.bare_ground == @bare_ground

  claim result.cells.sum(count) == @cells.sum(count)
  claim every ink: Slot { total_inked(result.cells, ink) == total_inked(@cells, ink) } by {
    lattice.hop_keeps_ink(@cells, arrow, ink)
    lattice.hop_keeps_ink(collide_all(@cells, @ground, arrow), arrow, ink)
  }

  cells = match arrow {
    :forward => collide_all(hop(@cells, arrow), @ground, arrow)
    :backward => hop(collide_all(@cells, @ground, arrow), arrow)
  }

  proof lattice.hop_keeps_count(@cells, arrow)
  Gas { cells, ground: @ground, bare_ground: @bare_ground }
}

fn collide_all(cells: [Cell], ground: [Ground], arrow: Arrow) -> List<Cell> {
  require cells.size == ground.size
  claim result.size == cells.size
  claim every site in 0..cells.size { result[site] == collide(cells[site], ground[site], arrow) }
  claim result.sum(count) == cells.sum(count)
  claim every ink: Slot { total_inked(result, ink) == total_inked(cells, ink) }

  List.filled_by(cells.size, site => collide(cells[site], ground[site], arrow))
}

// Turns one particle at this site. Returns false if none there can turn.
pub fn Gas.nudge(edit self, site: Site) -> Bool {
  claim result == (0 < count(old @cells[site]) < 6)
  claim @cells[site] == cell.nudged(old @cells[site])
  claim every other in 0..size { other == site or @cells[other] == old @cells[other] }
  claim @ground == old @ground and @bare_ground == old @bare_ground
  claim @cells.sum(count) == old @cells.sum(count)
  claim every ink: Slot { total_inked(@cells, ink) == total_inked(old @cells, ink) }

  turned = cell.nudged(@cells[site])
  if turned == @cells[site] { return false }
  @cells[site] = turned
  true
}

// Any particles at the site stay, and bounce about inside the wall or out of it.
pub fn Gas.build_wall(edit self, site: Site) {
  claim @ground == (old @ground).with_item_at(site, :wall) and @cells == old @cells
  claim @bare_ground == old @bare_ground

  @ground[site] = :wall
}

// The rim was there when the box was filled, so it isn't a built wall.
pub fn Gas.has_built_wall(self, site: Site) -> Bool {
  @ground[site] == :wall and @bare_ground[site] != :wall
}

pub fn Gas.open(edit self, site: Site) { @ground[site] = @bare_ground[site] }

pub spec fn Gas.opened(self, site: Site) -> Gas {
  Gas { ..self, ground: @ground.with_item_at(site, @bare_ground[site]) }
}

pub fn Gas.tint(edit self, site: Site, ink: Slot) {
  require ink != 0
  claim @cells == (old @cells).with_item_at(site, cell.tinted(old @cells[site], ink))
  claim differ_only_in_ink(self, old self)

  @cells[site] = cell.tinted(@cells[site], ink)
}

pub fn Gas.tint_all(edit self, sites: [Site], ink: Slot) {
  require ink != 0
  claim differ_only_in_ink(self, old self)
  claim is_tinted_at(old self, self, sites, ink)

  for done, site in sites {
    invariant is_tinted_at(old self, self, sites[..done], ink)

    @tint(site, ink)
  }
}

// The particles at these sites have been given this ink, and every other cell is as it was.
pub spec fn is_tinted_at(before: Gas, after: Gas, sites: [Site], ink: Slot) -> Bool {
  every site in 0..size {
    every heading in 0..6 {
      content = slot(before.cells[site], heading)
      slot(after.cells[site], heading)
        == (if content != 0 and sites.has(site) { ink } else { content })
    }
  }
}

pub proof fn step_reverses(gas: Gas, arrow: Arrow) {
  claim gas.stepped(arrow).stepped(opposite(arrow)) == gas

  // If it goes forward first, the two rounds of collisions cancel, and then the two hops do.
  collisions_reverse(hop(gas.cells, arrow), gas.ground, arrow)
  lattice.hop_reverses(gas.cells, arrow)

  // If it goes backward first, they cancel in the other order.
  lattice.hop_reverses(collide_all(gas.cells, gas.ground, arrow), arrow)
  collisions_reverse(gas.cells, gas.ground, arrow)
}

// Only walls change the box's momentum. It loses twice the momentum of the particles that bounce.
pub proof fn step_keeps_momentum_except_at_walls(gas: Gas, arrow: Arrow) {
  spec after = gas.stepped(arrow).cells
  spec meeting = if arrow == :forward { hop(gas.cells, arrow) } else { gas.cells }
  claim after.sum(momentum_east)
    == gas.cells.sum(momentum_east) - 2 * total_at_walls(meeting, gas.ground, momentum_east)
  claim after.sum(momentum_south)
    == gas.cells.sum(momentum_south) - 2 * total_at_walls(meeting, gas.ground, momentum_south)

  collided = collide_all(meeting, gas.ground, arrow)
  lattice.hop_keeps_momentum(gas.cells, arrow)
  lattice.hop_keeps_momentum(collided, arrow)
  bounces_add_up(meeting, collided, gas.ground, momentum_east)
  bounces_add_up(meeting, collided, gas.ground, momentum_south)
}

spec fn total_at_walls(cells: [Cell], ground: [Ground], measure: fn(Cell) -> Int) -> Int {
  require cells.size == ground.size

  range_list(0, cells.size)
    .sum(site => if ground[site] == :wall { measure(cells[site]) } else { 0 })
}

proof fn bounces_add_up(before: [Cell], after: [Cell], ground: [Ground], measure: fn(Cell) -> Int) {
  require before.size == ground.size and after.size == ground.size
  require every site in 0..ground.size {
    measure(after[site])
      == (if ground[site] == :wall { -measure(before[site]) } else { measure(before[site]) })
  }

  claim after.sum(measure) == before.sum(measure) - 2 * total_at_walls(before, ground, measure)
}

// Ink rides along, and never affects where a particle goes.
pub proof fn ink_never_steers(a: Gas, b: Gas, arrow: Arrow) {
  require differ_only_in_ink(a, b)
  claim differ_only_in_ink(a.stepped(arrow), b.stepped(arrow))

  // Neither half of a step looks at the ink, whichever of them comes first.
  if arrow == :forward {
    hop_ignores_ink(a.cells, b.cells, arrow)
    collisions_ignore_ink(hop(a.cells, arrow), hop(b.cells, arrow), a.ground, arrow)
  } else {
    collisions_ignore_ink(a.cells, b.cells, a.ground, arrow)
    hop_ignores_ink(
      collide_all(a.cells, a.ground, arrow),
      collide_all(b.cells, a.ground, arrow),
      arrow,
    )
  }
}

proof fn hop_ignores_ink(a: [Cell], b: [Cell], arrow: Arrow) {
  require a.size == size and are_alike(a, b)
  claim are_alike(hop(a, arrow), hop(b, arrow))
}

proof fn collisions_ignore_ink(a: [Cell], b: [Cell], ground: [Ground], arrow: Arrow) {
  require a.size == ground.size and are_alike(a, b)
  claim are_alike(collide_all(a, ground, arrow), collide_all(b, ground, arrow))

  (next_a, next_b) = (collide_all(a, ground, arrow), collide_all(b, ground, arrow))
  prove every site in 0..a.size { cell.have_same_headings(next_a[site], next_b[site]) } by {
    cell.collision_ignores_ink(a[site], b[site], ground[site], arrow)
  }
}

// Damage can't outrun a particle. If two gases agree on a cell and its six neighbors, then they
// still agree on that cell after a step.
pub proof fn step_is_local(a: Gas, b: Gas, site: Site, arrow: Arrow) {
  require a.ground[site] == b.ground[site]
  require every heading in 0..6 {
    from = lattice.source(site, heading, arrow)
    a.cells[from] == b.cells[from] and a.ground[from] == b.ground[from]
  }

  claim a.stepped(arrow).cells[site] == b.stepped(arrow).cells[site]
}

proof fn collisions_reverse(cells: [Cell], ground: [Ground], arrow: Arrow) {
  require cells.size == ground.size
  claim collide_all(collide_all(cells, ground, arrow), ground, opposite(arrow)) == cells

  back = collide_all(collide_all(cells, ground, arrow), ground, opposite(arrow))
  prove every site in 0..cells.size { back[site] == cells[site] } by {
    cell.collision_reverses(cells[site], ground[site], arrow)
  }
}
