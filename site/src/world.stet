// The apparatus: an experiment, and the clock that the lever drives it by.
import shading { Vec2 }
import ./cell { Arrow }
import ./experiment {
  Experiment, has_longer_stroke, has_one_fewer, has_one_more, is_one_nudge, is_trim_of, run,
}
import ./gas { Gas, differ_only_in_ink, is_tinted_at }
import ./ink { Ink }
import ./instruments { Logbook }
import ./lattice { Site }
import ./lever { Lever, arrives_at, stop_between, velocity }
import ./pictures { Picture }
import ./plane { place_of, sites_along }
import ./rings { Ring }
import ./turning_point { TurningPoint, TypedSteps, usual_turning_point }

// The tools and the trips are parts of this module. As modules of their own they couldn't add
// methods to World, and the claims on every method would no longer cover them.
part tools, trips

// `clock` counts steps too, but smoothly, so that particles can be drawn partway through a hop.
// `destination` is the step that the gas is running to, while a disturbance is being taken back.
// `changes` counts each time that the gas is disturbed, trimmed or taken back, over all runs.
pub type World {
  pub readonly picture: Picture,
  pub readonly is_hand_drawn: Bool = false,
  pub readonly experiment: Experiment,
  pub readonly log: Logbook,
  pub readonly clock: F64 = 0,
  pub readonly rings: List<Ring> = [],
  is_mid_stroke: Bool = false,
  pub readonly changes: Int = 0,
  pub readonly turning_point: TurningPoint,
  pub readonly lever: Lever = 0,
  pub readonly destination: Int? = none,
}
  // The figures and the hints read the logbook, so its counts are never out of date.
  claim @log.latest().is_true_of(@experiment)
  claim @destination is none or @destination == @experiment.disturbances.last()?.time
  // The ground under the walls is never lost, even to a new drawing.
  claim every method {
    @experiment.gas.bare_ground == old @experiment.gas.bare_ground
  }
  // The trials go by this count to tell whether anything is new, so it never comes round again.
  claim every method { @changes >= old @changes }
  // Each claim below lists the only methods that may do something. Putting the claim on each of the
  // others would need no list, but then it wouldn't cover a method that's added later.
  //
  // Only typing changes the last number typed, whatever else moves the turning point.
  claim every method except [choose_turning_point] {
    @turning_point.typed == old @turning_point.typed
  }
  // Only the pen begins a new run.
  claim every method except [draw_line] { @experiment.start == old @experiment.start }
  // Only running time and a single step can move the run on, and yet leave the gas as it was.
  claim every pub method except [advance, step] {
    if @experiment.gas == old @experiment.gas {
      identical((@experiment, @log, @clock), old (@experiment, @log, @clock))
    }
  }
  // Only the four tools change the disturbances, other than by taking one back.
  claim every pub method except [nudge, build_wall, use_eraser, draw_line] {
    identical(@experiment.disturbances, old @experiment.disturbances) or Experiment.take_back called
  }
  // Only Take back does that, either at once or when running time ends its trip.
  claim every pub method except [take_back, advance] { Experiment.take_back never called }
  // A trip outlasts only those two, typing, and the end of a stroke. Anything else cancels it.
  claim every pub method except [take_back, advance, choose_turning_point, finish_stroke] {
    @destination is none
  }

pub fn World.new(picture: Picture, turning_point: TypedSteps = usual_turning_point) -> World {
  claim result.experiment.start == picture.stamped()
  claim result.experiment.time == 0 and not result.experiment.is_touched()
  claim result.turning_point.steps == turning_point and result.turning_point.typed == turning_point

  experiment = Experiment(picture.stamped())
  World {
    picture,
    experiment,
    log: Logbook(experiment),
    turning_point: TurningPoint(turning_point),
  }
}

// A new run, in fresh gas.
pub fn World.restamped(self, picture: Picture) -> World {
  claim result.experiment.start == picture.stamped()
  claim result.experiment.time == 0 and not result.experiment.is_touched()
  claim result.turning_point == TurningPoint(@turning_point.typed) and result.changes == @changes

  @next_run(picture.stamped(), picture)
}

// All that outlasts a run is the last number typed, and the count of changes.
fn World.next_run(self, gas: Gas, picture: Picture) -> World {
  experiment = Experiment(gas)
  turning_point = TurningPoint(@turning_point.typed)
  World { picture, experiment, log: Logbook(experiment), turning_point, changes: @changes }
}

pub fn World.choose_turning_point(edit self, steps: TypedSteps) {
  @turning_point = TurningPoint(steps)
}

// The step of the last disturbance that's still in place.
pub fn World.disturbed_at(self) -> Int? { @experiment.disturbances.last()?.time }

// How far the particles are through their next hop, from 0.0 to 1.0.
pub fn World.phase(self) -> F32 { F32(@clock - @clock.floor()) }

pub fn World.set_lever(edit self, lever: Lever) { (@lever, @destination) = (lever, none) }

// The lecturer names the step at which the lever is to spring back.
pub fn World.run_until(edit self, lever: Lever, step: Int) {
  @set_lever(lever)
  @turning_point.move_to(step)
}

// The lecturer's turning point is only kept if there's a disturbance there to go back to.
pub fn World.take_from_lecturer(edit self) {
  @set_lever(0)
  if not @experiment.is_touched() { @turning_point.reset() }
}

pub fn World.advance(edit self, seconds: F64) {
  spec is_trip = old @destination is not none

  // Time only steps the gas that's there, once for each step that the clock passes, until a trip
  // ends.
  claim if @destination == old @destination {
    @experiment.gas == run(old @experiment.gas, @experiment.time - old @experiment.time)
      and identical(@experiment.disturbances, old @experiment.disturbances)
  } else {
    is_trip and has_taken_back(old self, self)
  }

  claim @experiment.time == @clock.floor().to_int_clamped()

  // Only a trip runs through the start, where the picture is. Otherwise the lever springs back
  // there.
  claim if not is_trip {
    not (old @clock < 0 < @clock) and not (@clock < 0 < old @clock)
  }

  claim if not is_trip and old @clock != 0 and @clock == 0 { @lever == 0 }

  // It springs back nowhere else, except at the turning point on either side.
  claim if not is_trip {
    @lever == old @lever or @clock == 0 or @clock.abs() == F64(@turning_point.steps)
  }

  // A trip waits at neither.
  claim if @destination is not none { @lever == old @lever }

  // A fresh stamp would equal the gas that has come back, so only a claim on calls rules one out.
  claim Experiment.step.calls.size == (@experiment.time - old @experiment.time).abs()
  claim never uses Experiment.new
  claim never uses Gas.new

  var next = @clock + velocity(@lever, @clock) * seconds
  if @stop_before(next) is some(stop) { (next, @lever) = (stop, 0) }

  @clock = next
  @catch_up()
  prove @experiment.gas == run(old @experiment.gas, @experiment.time - old @experiment.time)
  if @destination is not none and @lever == 0 { @end_trip() }

  for edit ring in @rings { ring.age += F32(seconds) }
  @rings.retain(ring => not ring.has_faded())
}

pub fn World.step(edit self, arrow: Arrow) {
  claim @experiment.gas == (old @experiment.gas).stepped(arrow) and @lever == 0
  claim @experiment.time == old @experiment.time + (if arrow == :forward { 1 } else { -1 })

  @set_lever(0)
  @experiment.step(arrow)
  @log.record(@experiment)
  @clock = F64(@experiment.time)
}

// Steps the experiment until it agrees with the clock.
fn World.catch_up(edit self) {
  behind = @clock.floor().to_int_clamped() - @experiment.time
  for done in 0..behind.abs() {
    spec steps = if behind > 0 { done } else { -done }

    invariant @experiment.time == old @experiment.time + steps
    invariant @experiment.gas == run(old @experiment.gas, steps)

    @experiment.step(if behind > 0 { :forward } else { :backward })
  }

  if behind != 0 { @log.record(@experiment) }
}

// A trip passes the lever's own stops, and only stops at its end.
fn World.stop_before(self, next: F64) -> F64? {
  end = @destination else return stop_between(@clock, next, @turning_point)
  if arrives_at(F64(end), @clock, next) { F64(end) } else { none }
}

// A disturbance has just been made, trimmed or taken back. The turning point comes here, so that a
// replay will stop just as the damage has gathered back into the place where it began.
fn World.count_change_and_turn_here(edit self) {
  claim has_turned_here(old self, self)

  @changes += 1
  @turning_point.move_to(@experiment.time)
}

// A change has been counted, and this step is the turning point, unless it's step 0.
spec fn has_turned_here(before: World, after: World) -> Bool {
  step = after.experiment.time
  after.changes > before.changes
    and after.turning_point.steps
      == (if step == 0 { before.turning_point.steps } else { step.abs() })
}
