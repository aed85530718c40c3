import shading { vec2 }

// Sets the lever, and lets time pass in frames that don't line up with the steps.
fn World.run(edit self, lever: Lever, seconds: Int) {
  @lever = lever
  for _ in 0..seconds * 16 { @advance(1.0 / 16.0) }
}

// Runs fast to the start, or away from it to some other time.
fn World.run_to(edit self, time: Int) {
  @turning_point.move_to(time)
  @run(if time > @experiment.time { 3 } else { -3 }, 5)
}

fn World.take_back_and_wait(edit self) {
  @take_back()
  while @lever != 0 { @advance(1.0 / 16.0) }
}

test "each notch of the lever has its own speed and direction" {
  (lever, steps) = each((0, 0), (1, 3), (2, 14), (3, 60), (-1, -3), (-3, -60))
  var world = World(:butterfly)
  world.run_to(120)
  world.run(lever, 1)
  expect world.experiment.time == 120 + steps
}

test "even the fastest notch sets off slowly" {
  var world = World(:butterfly)
  world.run(3, 1)
  expect world.experiment.time == 4
}

test "the lever stops at the turning point, and then at the very start" {
  var world = World(:butterfly)
  world.run(3, 4)
  expect (world.experiment.time, world.lever) == (80, 0)

  world.run(2, 1)
  expect world.experiment.time == 94

  world.run(-3, 5)
  expect world.clock == 0 and world.lever == 0
  expect world.experiment.gas == Picture.butterfly.stamped()
}

test "a drawing that no stamp could make again comes back bit for bit, from either side" {
  var world = World(:cat)
  world.run_to(7)
  world.nudge(vec2(100, 60))
  world.build_wall(vec2(50, 90), vec2(90, 130))
  world.draw_line(vec2(20, 100), vec2(140, 100), :lime)
  drawn = world.experiment.gas
  for time in [12, -12] {
    world.run_to(time)
    expect world.experiment.time == time and world.experiment.gas != drawn
    world.run_to(0)
    expect world.experiment.gas == drawn
  }
}

test "the lever stops at the start when it comes from the past" {
  var world = World(:butterfly)
  world.run(-2, 1)
  world.run(3, 2)
  expect world.clock == 0 and world.lever == 0
}

test "the lever pushes on into the past from a nudge that's made between two steps" {
  var world = World(:blank)
  world.run(-2, 1)
  nudged_at = world.experiment.time
  world.nudge(vec2(100, 60))
  world.run(-1, 1)
  expect world.experiment.time == nudged_at - 3
}

type Frames = Int where 1 <= it <= 20

fn expect_to_run_on_and_replay(lever: Lever, frames: Frames, disturb: fn(edit World)) {
  var world = World(:blank)
  world.lever = lever
  for _ in 0..frames { world.advance(1.0 / 16.0) }

  var left_alone = copy world
  disturbed_at = world.experiment.time
  disturb(edit world)
  world.run(lever, 1)
  left_alone.run(lever, 1)
  expect (world.clock, world.lever) == (left_alone.clock, left_alone.lever)

  if disturbed_at == 0 { return }
  world.run_to(0)
  world.run(lever, 2)
  expect (world.experiment.time, world.lever) == (disturbed_at, 0)
}

test "time runs on from any disturbance, and a replay stops at it" (lever: Lever, frames: Frames) {
  set_time_limit(5m)
  expect_to_run_on_and_replay(lever, frames, (edit world) => world.nudge(vec2(100, 60)))
  expect_to_run_on_and_replay(
    lever,
    frames,
    (edit world) => world.build_wall(vec2(9, 9), vec2(20, 9)),
  )
}

test "the lever stops at a chosen turning point, on either side" {
  (steps, side) = (each(1, 2, 17), each(1, -1))
  var world = World(:blank)
  world.choose_turning_point(steps)
  world.run(3 * side, 3)
  expect (world.experiment.time, world.lever) == (steps * side, 0)
}

test "a single step holds the lever and goes exactly one step, even from partway through a hop" {
  (arrow, steps) = each((Arrow.forward, 1), (Arrow.backward, -1))
  var world = World(:blank)
  world.run(each(3, -3), 1)
  expected = world.experiment.time + steps
  expect world.phase() != 0
  world.step(arrow)
  world.advance(1)
  expect (world.experiment.time, world.lever, world.phase()) == (expected, 0, 0)
}
