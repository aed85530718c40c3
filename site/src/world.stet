// The apparatus: an experiment, and the lever that drives it through time.
import shading { Vec2 }
import ./cell { Arrow }
import ./experiment {
  Experiment, has_longer_stroke, has_one_fewer, has_one_more, is_one_nudge, is_trim_of, run,
}
import ./gas { Gas, differ_only_in_ink, is_tinted_at }
import ./ink { Ink }
import ./instruments { Logbook }
import ./lattice { Site }
import ./lever { Lever, arrives_at, stop_between, velocity }
import ./pictures { Picture }
import ./plane { place_of, sites_along }
import ./rings { Ring }
import ./turning_point { TurningPoint, TypedSteps, usual_turning_point }

const nudge_reach = 3
const pen_radius = 5
const eraser_radius = pen_radius

// A wall this thick has no gap that a particle could hop through, whatever its slope.
const wall_radius = 1.3

// `clock` counts steps too, but smoothly, so that particles can be drawn partway through a hop.
// `destination` is the step that the gas is running to, while a disturbance is being taken back.
// `changes` counts each time that the gas is disturbed, trimmed or taken back, over all runs.
pub type World {
  pub readonly picture: Picture,
  pub readonly is_hand_drawn: Bool = false,
  pub readonly experiment: Experiment,
  pub readonly log: Logbook,
  pub readonly clock: F64 = 0,
  pub readonly rings: List<Ring> = [],
  is_mid_stroke: Bool = false,
  pub readonly changes: Int = 0,
  pub readonly turning_point: TurningPoint,
  pub readonly lever: Lever = 0,
  pub readonly destination: Int? = none,
}
  // The figures and the hints read the logbook, so its counts are never out of date.
  claim @log.latest().is_true_of(@experiment)
  claim @destination is none or @destination == @experiment.disturbances.last()?.time
  // Only the pen begins a new experiment, and only a nudge, a wall or the eraser can disturb one.
  // The last three that are let off can only take a disturbance back, as their own claims say.
  claim every method except [draw_line] { @experiment.start == old @experiment.start }
  claim every method except [
    draw_line,
    nudge,
    build_wall,
    use_eraser,
    take_back,
    advance,
    end_trip,
  ] {
    identical(@experiment.disturbances, old @experiment.disturbances)
  }
  // The ground under the walls is never lost, even to a new drawing.
  claim every method {
    @experiment.gas.bare_ground == old @experiment.gas.bare_ground
  }
  // The lever, a step and every tool cancel a trip.
  claim every pub method except [take_back, advance, choose_turning_point, finish_stroke] {
    @destination is none
  }
  // The last number typed outlasts whatever else moves the turning point.
  claim every method except [choose_turning_point] {
    @turning_point.typed == old @turning_point.typed
  }
  // The trials go by this count to tell whether anything is new, so it never comes round again.
  claim every method { @changes >= old @changes }
  // A tool that leaves the gas as it was leaves the run as it was. Those let off aren't tools.
  claim every method except [
    advance,
    step,
    catch_up,
    count_change_and_turn_here,
    take_back,
    end_trip,
  ] {
    if @experiment.gas == old @experiment.gas {
      identical((@experiment, @log, @clock), old (@experiment, @log, @clock))
    }
  }

pub fn World.new(picture: Picture, turning_point: TypedSteps = usual_turning_point) -> World {
  claim result.experiment.start == picture.stamped()
  claim result.experiment.time == 0 and not result.experiment.is_touched()
  claim result.turning_point.steps == turning_point and result.turning_point.typed == turning_point

  experiment = Experiment(picture.stamped())
  World {
    picture,
    experiment,
    log: Logbook(experiment),
    turning_point: TurningPoint(turning_point),
  }
}

// A new run, in fresh gas.
pub fn World.restamped(self, picture: Picture) -> World {
  claim result.experiment.start == picture.stamped()
  claim result.experiment.time == 0 and not result.experiment.is_touched()
  claim result.turning_point == TurningPoint(@turning_point.typed) and result.changes == @changes

  @next_run(picture.stamped(), picture)
}

// All that outlasts a run is the last number typed, and the count of changes.
fn World.next_run(self, gas: Gas, picture: Picture) -> World {
  experiment = Experiment(gas)
  turning_point = TurningPoint(@turning_point.typed)
  World { picture, experiment, log: Logbook(experiment), turning_point, changes: @changes }
}

pub fn World.choose_turning_point(edit self, steps: TypedSteps) {
  @turning_point = TurningPoint(steps)
}

// The step of the last disturbance that's still in place.
pub fn World.disturbed_at(self) -> Int? { @experiment.disturbances.last()?.time }

// How far the particles are through their next hop, from 0.0 to 1.0.
pub fn World.phase(self) -> F32 { F32(@clock - @clock.floor()) }

pub fn World.set_lever(edit self, lever: Lever) { (@lever, @destination) = (lever, none) }

// The lecturer names the step at which the lever is to spring back.
pub fn World.run_until(edit self, lever: Lever, step: Int) {
  @set_lever(lever)
  @turning_point.move_to(step)
}

// The lecturer's turning point is only kept if there's a disturbance there to go back to.
pub fn World.take_from_lecturer(edit self) {
  @set_lever(0)
  if not @experiment.is_touched() { @turning_point.reset() }
}

pub fn World.advance(edit self, seconds: F64) {
  spec is_trip = old @destination is not none

  // Time only steps the gas that's there, once for each step that the clock passes, until a trip
  // ends.
  claim if @destination == old @destination {
    @experiment.gas == run(old @experiment.gas, @experiment.time - old @experiment.time)
      and identical(@experiment.disturbances, old @experiment.disturbances)
  } else {
    is_trip and has_taken_back(old self, self)
  }

  claim @experiment.time == @clock.floor().to_int_clamped()

  // Only a trip runs through the start, where the picture is. Otherwise the lever springs back
  // there.
  claim if not is_trip {
    not (old @clock < 0 < @clock) and not (@clock < 0 < old @clock)
  }

  claim if not is_trip and old @clock != 0 and @clock == 0 { @lever == 0 }

  // It springs back nowhere else, except at the turning point on either side.
  claim if not is_trip {
    @lever == old @lever or @clock == 0 or @clock.abs() == F64(@turning_point.steps)
  }

  // A trip waits at neither.
  claim if @destination is not none { @lever == old @lever }

  // A fresh stamp would equal the gas that has come back, so only a claim on calls rules one out.
  claim Experiment.step.calls.size == (@experiment.time - old @experiment.time).abs()
  claim never uses Experiment.new
  claim never uses Gas.new

  var next = @clock + velocity(@lever, @clock) * seconds
  if @stop_before(next) is some(stop) { (next, @lever) = (stop, 0) }

  @clock = next
  @catch_up()
  prove @experiment.gas == run(old @experiment.gas, @experiment.time - old @experiment.time)
  if @destination is not none and @lever == 0 { @end_trip() }

  for edit ring in @rings { ring.age += F32(seconds) }
  @rings.retain(ring => not ring.has_faded())
}

pub fn World.step(edit self, arrow: Arrow) {
  claim @experiment.gas == (old @experiment.gas).stepped(arrow) and @lever == 0
  claim @experiment.time == old @experiment.time + (if arrow == :forward { 1 } else { -1 })

  @set_lever(0)
  @experiment.step(arrow)
  @log.record(@experiment)
  @clock = F64(@experiment.time)
}

// Steps the experiment until it agrees with the clock.
fn World.catch_up(edit self) {
  behind = @clock.floor().to_int_clamped() - @experiment.time
  for done in 0..behind.abs() {
    spec steps = if behind > 0 { done } else { -done }

    invariant @experiment.time == old @experiment.time + steps
    invariant @experiment.gas == run(old @experiment.gas, steps)

    @experiment.step(if behind > 0 { :forward } else { :backward })
  }

  if behind != 0 { @log.record(@experiment) }
}

// A trip passes the lever's own stops, and only stops at its end.
fn World.stop_before(self, next: F64) -> F64? {
  end = @destination else return stop_between(@clock, next, @turning_point)
  if arrives_at(F64(end), @clock, next) { F64(end) } else { none }
}

pub fn World.can_take_back(self) -> Bool { @experiment.is_touched() and @destination is none }

// Sets off on a trip to the step of the last disturbance, or undoes it at once if that's this step.
pub fn World.take_back(edit self) {
  require @can_take_back()
  claim if old @disturbed_at() == old @experiment.time {
    has_taken_back(old self, self)
  } else {
    identical(@experiment, old @experiment)
      and @destination == @disturbed_at()
      and @lever == (if @destination is some(end) and end > @experiment.time { 3 } else { -3 })
  }

  step = @disturbed_at() else panic("one is required")
  if step == @experiment.time { return @end_trip() }
  @destination = step
  @lever = if step > @experiment.time { 3 } else { -3 }
}

fn World.end_trip(edit self) {
  claim has_taken_back(old self, self)

  @set_lever(0)
  @finish_stroke()
  @experiment.take_back()
  @log.record(@experiment)
  @count_change_and_turn_here()
}

spec fn has_taken_back(before: World, after: World) -> Bool {
  step = after.experiment.time
  has_one_fewer(before.experiment, after.experiment)
    and after.lever == 0
    and after.destination is none
    and after.turning_point.steps
      == (if step == 0 { before.turning_point.steps } else { step.abs() })
}

pub fn World.cancel_trip(edit self) {
  claim @lever == (if old @destination is none { old @lever } else { 0 })
  claim identical(self, World { ..old self, lever: @lever, destination: none })

  if @destination is not none { @set_lever(0) }
}

// Turns a particle in the nearest cell that has one to turn, apart from those that a wall hides.
pub fn World.nudge(edit self, place: Vec2) {
  spec before = old @experiment
  spec in_reach = sites_along(place, place, nudge_reach)
  claim @experiment.time == before.time
  claim if any site in in_reach { can_nudge(before.gas, site) } {
    any site in in_reach {
      can_nudge(before.gas, site) and is_one_nudge(before.gas, @experiment.gas, site)
    }
  } else {
    @experiment.gas == before.gas and @experiment.is_touched() == before.is_touched()
  }

  claim identical(@experiment, before) or has_one_more(before, @experiment, :nudge)

  @cancel_trip()
  nearby =
    sites_along(place, place, nudge_reach).filter(site => @experiment.gas.ground[site] != :wall)
  nearest_first = nearby.sorted_by(site => (place_of(site) - place).length())
  prove every site in in_reach {
    if can_nudge(before.gas, site) { nearest_first.has(site) }
  }

  for tried, site in nearest_first {
    invariant every earlier in nearest_first[..tried] { not can_nudge(before.gas, earlier) }
    invariant identical(@experiment, before)

    if not @experiment.nudge(site) { continue }
    prove in_reach.has(site) and can_nudge(before.gas, site)
    @rings.push(Ring { center: place_of(site) })
    @log.record(@experiment)
    @count_change_and_turn_here()
    return
  }
}

spec fn can_nudge(gas: Gas, site: Site) -> Bool {
  gas.ground[site] != :wall and 0 < cell.count(gas.cells[site]) < 6
}

// Builds one piece of a stroke, which lasts until `finish_stroke`.
pub fn World.build_wall(edit self, from: Vec2, to: Vec2) {
  spec before = old @experiment
  claim @experiment.gas.cells == before.gas.cells and @experiment.time == before.time
  claim every site, ground in @experiment.gas.ground {
    ground
      == (if sites_along(from, to, wall_radius).has(site) {
        :wall
      } else {
        before.gas.ground[site]
      })
  }

  claim if @experiment.gas == before.gas and old @destination is none { identical(self, old self) }

  claim if @experiment.gas != before.gas {
    if old @is_mid_stroke and before.can_extend_last(:wall) {
      has_longer_stroke(before, @experiment, :wall)
    } else {
      has_one_more(before, @experiment, :wall)
    }
  }

  @cancel_trip()
  sites = sites_along(from, to, wall_radius)
  if not @experiment.stroke(:wall, sites, is_same_stroke: @is_mid_stroke) { return }
  @is_mid_stroke = true
  @log.record(@experiment)
  @count_change_and_turn_here()
}

// Rubs along one piece of a stroke, which lasts until `finish_stroke`. It trims what walls it can,
// and opens the rest by an erasure.
pub fn World.use_eraser(edit self, from: Vec2, to: Vec2) {
  spec before = old @experiment.gas
  spec stroke = sites_along(from, to, pen_radius)

  // It moves, turns and re-inks no particle.
  claim @experiment.gas.cells == before.cells and @experiment.time == old @experiment.time

  // It opens each wall cell under a stroke as wide as the pen's, but no other, and never the rim.
  claim every site, ground in @experiment.gas.ground {
    if stroke.has(site) and before.ground[site] == :wall and not lattice.is_on_rim(site) {
      ground == before.bare_ground[site] and ground != :wall
    } else {
      ground == before.ground[site]
    }
  }

  // Apart from an erasure, it adds no disturbance, and only trims those that there are.
  claim every made in @experiment.disturbances {
    made.kind == :erasure
      or any was in old @experiment.disturbances { is_trim_of(was, made, stroke) }
  }

  claim @lever == (if old @destination is none { old @lever } else { 0 })
  claim if @experiment.gas == before {
    identical(self, World { ..old self, lever: @lever, destination: none })
  } else {
    @changes > old @changes
      and @turning_point.steps
        == (if @experiment.time == 0 { old @turning_point.steps } else { @experiment.time.abs() })
  }

  @cancel_trip()
  sites = sites_along(from, to, eraser_radius).filter(site => @experiment.gas.has_built_wall(site))
  if sites.is_empty() { return }

  @experiment.trim_walls(sites)
  if @experiment.stroke(:erasure, sites, is_same_stroke: @is_mid_stroke) { @is_mid_stroke = true }
  prove @experiment.gas.ground[sites[0]] != before.ground[sites[0]]
  @log.record(@experiment)
  @count_change_and_turn_here()
}

pub fn World.finish_stroke(edit self) { @is_mid_stroke = false }

// A disturbance has just been made, trimmed or taken back. The turning point comes here, so that a
// replay will stop just as the damage has gathered back into the place where it began.
fn World.count_change_and_turn_here(edit self) {
  @changes += 1
  @turning_point.move_to(@experiment.time)
}

// A new drawing is a new experiment, which starts from the gas as it is now.
pub fn World.draw_line(edit self, from: Vec2, to: Vec2, ink: Ink) {
  // The pen inks the particles under it and no others, and moves or turns none.
  spec before = old @experiment.gas
  claim differ_only_in_ink(@experiment.gas, before)
  claim is_tinted_at(before, @experiment.gas, sites_along(from, to, pen_radius), ink.slot())
  claim if @experiment.gas != before {
    @experiment.start == @experiment.gas and @experiment.time == 0 and not @experiment.is_touched()
  }

  @cancel_trip()
  var gas = copy @experiment.gas
  gas.tint_all(sites_along(from, to, pen_radius), ink.slot())
  if gas == @experiment.gas { return }

  self = @next_run(gas, @picture)
  @is_hand_drawn = true
}
