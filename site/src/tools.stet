// The four tools that change the gas: the nudge, the wall, the eraser and the pen.
part of world

const nudge_reach = 3
const pen_radius = 5
const eraser_radius = pen_radius

// A wall this thick has no gap that a particle could hop through, whatever its slope.
const wall_radius = 1.3

// Turns a particle in the nearest cell that has one to turn, apart from those that a wall hides.
pub fn World.nudge(edit self, place: Vec2) {
  spec before = old @experiment
  spec in_reach = sites_along(place, place, nudge_reach)
  claim @experiment.time == before.time
  claim if any site in in_reach { can_nudge(before.gas, site) } {
    any site in in_reach {
      can_nudge(before.gas, site) and is_one_nudge(before.gas, @experiment.gas, site)
    }
  } else {
    @experiment.gas == before.gas and @experiment.is_touched() == before.is_touched()
  }

  claim identical(@experiment, before) or has_one_more(before, @experiment, :nudge)

  @cancel_trip()
  nearby =
    sites_along(place, place, nudge_reach).filter(site => @experiment.gas.ground[site] != :wall)
  nearest_first = nearby.sorted_by(site => (place_of(site) - place).length())
  prove every site in in_reach {
    if can_nudge(before.gas, site) { nearest_first.has(site) }
  }

  for tried, site in nearest_first {
    invariant every earlier in nearest_first[..tried] { not can_nudge(before.gas, earlier) }
    invariant identical(@experiment, before)

    if not @experiment.nudge(site) { continue }
    prove in_reach.has(site) and can_nudge(before.gas, site)
    @rings.push(Ring { center: place_of(site) })
    @log.record(@experiment)
    @count_change_and_turn_here()
    return
  }
}

spec fn can_nudge(gas: Gas, site: Site) -> Bool {
  gas.ground[site] != :wall and 0 < cell.count(gas.cells[site]) < 6
}

// Builds one piece of a stroke, which lasts until `finish_stroke`.
pub fn World.build_wall(edit self, from: Vec2, to: Vec2) {
  spec before = old @experiment
  claim @experiment.gas.cells == before.gas.cells and @experiment.time == before.time
  claim every site, ground in @experiment.gas.ground {
    ground
      == (if sites_along(from, to, wall_radius).has(site) {
        :wall
      } else {
        before.gas.ground[site]
      })
  }

  claim if @experiment.gas == before.gas and old @destination is none { identical(self, old self) }

  claim if @experiment.gas != before.gas {
    if old @is_mid_stroke and before.can_extend_last(:wall) {
      has_longer_stroke(before, @experiment, :wall)
    } else {
      has_one_more(before, @experiment, :wall)
    }
  }

  @cancel_trip()
  sites = sites_along(from, to, wall_radius)
  if not @experiment.stroke(:wall, sites, is_same_stroke: @is_mid_stroke) { return }
  @is_mid_stroke = true
  @log.record(@experiment)
  @count_change_and_turn_here()
}

// Rubs along one piece of a stroke, which lasts until `finish_stroke`. It trims what walls it can,
// and opens the rest by an erasure.
pub fn World.use_eraser(edit self, from: Vec2, to: Vec2) {
  spec before = old @experiment.gas
  spec stroke = sites_along(from, to, pen_radius)

  // It moves, turns and re-inks no particle.
  claim @experiment.gas.cells == before.cells and @experiment.time == old @experiment.time

  // It opens each wall cell under a stroke as wide as the pen's, but no other, and never the rim.
  claim every site, ground in @experiment.gas.ground {
    if stroke.has(site) and before.ground[site] == :wall and not lattice.is_on_rim(site) {
      ground == before.bare_ground[site] and ground != :wall
    } else {
      ground == before.ground[site]
    }
  }

  // Apart from an erasure, it adds no disturbance, and only trims those that there are.
  claim every made in @experiment.disturbances {
    made.kind == :erasure
      or any was in old @experiment.disturbances { is_trim_of(was, made, stroke) }
  }

  claim @lever == (if old @destination is none { old @lever } else { 0 })
  claim if @experiment.gas == before {
    identical(self, World { ..old self, lever: @lever, destination: none })
  } else {
    has_turned_here(old self, self)
  }

  @cancel_trip()
  sites = sites_along(from, to, eraser_radius).filter(site => @experiment.gas.has_built_wall(site))
  if sites.is_empty() { return }

  @experiment.trim_walls(sites)
  if @experiment.stroke(:erasure, sites, is_same_stroke: @is_mid_stroke) { @is_mid_stroke = true }
  prove @experiment.gas.ground[sites[0]] != before.ground[sites[0]]
  @log.record(@experiment)
  @count_change_and_turn_here()
}

pub fn World.finish_stroke(edit self) { @is_mid_stroke = false }

// A new drawing is a new experiment, which starts from the gas as it is now.
pub fn World.draw_line(edit self, from: Vec2, to: Vec2, ink: Ink) {
  // The pen inks the particles under it and no others, and moves or turns none.
  spec before = old @experiment.gas
  claim differ_only_in_ink(@experiment.gas, before)
  claim is_tinted_at(before, @experiment.gas, sites_along(from, to, pen_radius), ink.slot())
  claim if @experiment.gas != before {
    @experiment.start == @experiment.gas and @experiment.time == 0 and not @experiment.is_touched()
  }

  @cancel_trip()
  var gas = copy @experiment.gas
  gas.tint_all(sites_along(from, to, pen_radius), ink.slot())
  if gas == @experiment.gas { return }

  self = @next_run(gas, @picture)
  @is_hand_drawn = true
}
