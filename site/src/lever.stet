// The lever: how fast it runs time, where it springs back, and how it follows its handle. A clock
// here counts steps smoothly, so it may be partway between two.
import ./turning_point { TurningPoint }

// The lever's notches. Those below 0 run time backward.
pub type Lever = Int where -3 <= it <= 3

const steps_per_second: [F64; 4] = [0, 3, 14, 60]

// Time slows down near the start, since a picture comes into focus in just its last few steps.
pub fn velocity(lever: Lever, clock: F64) -> F64 {
  speed = min(steps_per_second[lever.abs()], steps_per_second[1] + clock.abs())
  if lever < 0 { -speed } else { speed }
}

// The lever springs back at the start, and at the turning point on the way out to either side.
pub fn stop_between(clock: F64, next: F64, turning_point: TurningPoint) -> F64? {
  if arrives_at(0, clock, next) { return 0.0 }

  // This goes by steps, since on the way into the past the gas is up to a step ahead of the clock.
  turn = F64(turning_point.steps)
  if not (clock.floor().abs() < turn <= next.floor().abs()) { return none }
  if next > 0 { turn } else { -turn }
}

// A clock that sets off from a stop doesn't arrive there.
pub fn arrives_at(stop: F64, clock: F64, next: F64) -> Bool {
  clock < stop <= next or next <= stop < clock
}

// The lever's notch once its handle has been moved. A handle that's held stays out when the lever
// springs back, so the two may have parted.
pub fn notch_after_slide(lever: Lever, from: Lever, to: Lever) -> Lever {
  spec is_toward_hold = to * from >= 0 and to.abs() <= from.abs()

  // Easing off never starts time, speeds it up or turns it around.
  claim if is_toward_hold { result.abs() <= lever.abs() and result * lever >= 0 }

  // The lever follows a push, and follows any move until it has parted from the handle.
  claim if not is_toward_hold or lever == from { result == to }

  if min(from, 0) <= to <= max(from, 0) { to.clamp(min(lever, 0), max(lever, 0)) } else { to }
}
