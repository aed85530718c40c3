import shading { vec2 }

test "a trip runs through the lever's stops, and ends with the gas as it was before the nudge" {
  (nudged_at, from) = each((9, -9), (-9, 9), (3, 9), (-3, -9), (0, 9), (0, -9), (9, 9))
  var world = World(:blank)
  if nudged_at != 0 { world.run_to(nudged_at) }
  before = copy world.experiment.gas
  world.nudge(vec2(100, 60))
  while world.experiment.time != from {
    world.step(if from > nudged_at { :forward } else { :backward })
  }

  world.choose_turning_point(5)
  steps_taken = world.log.latest().steps_taken
  world.take_back_and_wait()
  expect world.experiment.gas == before and not world.experiment.is_touched()
  expect world.clock == F64(nudged_at) and world.destination is none
  expect world.log.latest().steps_taken - steps_taken == (from - nudged_at).abs()
  expect world.turning_point.steps == (if nudged_at == 0 { 5 } else { nudged_at.abs() })
}

test "a trip keeps pace with the fastest notch" {
  var world = World(:blank)
  world.nudge(vec2(100, 60))
  world.run_to(each(20, -20))
  var by_lever = copy world
  by_lever.run(if world.clock > 0 { -3 } else { 3 }, 1)
  world.take_back()
  for _ in 0..16 { world.advance(1.0 / 16.0) }
  expect world.clock == by_lever.clock and not world.can_take_back()
}

test "the lever, a step or a tool cancels a trip, even if the tool changes nothing" {
  var world = World(:blank)
  world.nudge(vec2(100, 60))
  world.run_to(5)
  world.take_back()
  outside = vec2(-50, 60)
  match each(0..6) {
    0 => world.set_lever(0)
    1 => world.step(:forward)
    2 => world.nudge(outside)
    3 => world.build_wall(outside, outside)
    4 => world.use_eraser(outside, outside)
    else => world.draw_line(outside, outside, :lime)
  }

  world.advance(5)
  expect world.experiment.time >= 5 and world.lever == 0 and world.can_take_back()
}

test "a stroke that goes on after it's taken back doesn't join the wall before it" {
  var world = World(:blank)
  world.build_wall(vec2(50, 60), vec2(60, 60))
  world.finish_stroke()
  first = copy world.experiment.gas
  for x in [F32(50), 60] {
    world.build_wall(vec2(x, 90), vec2(x + 10, 90))
    world.take_back()
    expect world.experiment.gas == first
  }
}

test "a new drawing has nothing to take back, and keeps the walls that it inherits" {
  var world = World(:blank)
  world.build_wall(vec2(50, 60), vec2(70, 60))
  world.draw_line(vec2(20, 100), vec2(40, 100), :lime)
  expect not world.can_take_back()
  drawn = copy world.experiment.gas
  world.build_wall(vec2(60, 50), vec2(60, 70))
  world.take_back()
  expect world.experiment.gas == drawn and not world.can_take_back()
}
