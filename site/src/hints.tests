import shading { vec2 }
import ./world { Lever }

fn run_to_stop(edit world: World, lever: Lever) {
  world.set_lever(lever)
  while world.lever != 0 { world.advance(0.5) }
}

test "the hints follow a clean round trip, and then a nudged one" {
  var world = World(:apple)
  expect hint(world).starts_with("The picture is only ink")
  world.set_lever(1)
  expect hint(world).starts_with("The particles hop")
  run_to_stop(edit world, 3)
  expect hint(world).ends_with("Then run time backward.")
  world.set_lever(-1)
  expect hint(world).starts_with("Each collision is being undone")
  run_to_stop(edit world, -3)
  expect hint(world).ends_with("bit for bit.")

  run_to_stop(edit world, -3)
  world.nudge(vec2(100, 100))
  expect hint(world).starts_with("You've disturbed the gas. Run time forward")
  run_to_stop(edit world, 3)
  expect hint(world)
    .starts_with("{world.experiment.damaged_cells().with_commas()} cells came back wrong")
}

test "a late nudge loses the whole picture, and the hint says why" {
  var world = World(:cat)
  world.turning_point = 260
  run_to_stop(edit world, 3)
  world.nudge(vec2(160, 100))
  run_to_stop(edit world, -3)
  expect hint(world).ends_with("turn around sooner.")
}

test "damage that's done at the start isn't said to have come back" {
  var world = World(:cat)
  run_to_stop(edit world, 3)
  run_to_stop(edit world, -3)
  world.nudge(vec2(160, 100))
  expect hint(world).starts_with("You've disturbed the start itself.")
}

test "a wall along the rim builds nothing, so the gas isn't said to be disturbed" {
  var world = World(:cat)
  world.build_wall(vec2(50, -1), vec2(150, -1))
  expect not world.experiment.is_touched() and hint(world).starts_with("The picture is only ink")
}

test "a step is called the turning point only if it is" {
  lever = each(3, -3)
  var world = World(:cat, turning_point: 20)
  run_to_stop(edit world, lever)
  expect hint(world).contains("your turning point")
  world.choose_turning_point(21)
  expect not hint(world).contains("turning point")

  world.nudge(vec2(160, 100))
  run_to_stop(edit world, -lever)
  expect hint(world).contains("Return to the turning point")
  world.choose_turning_point(21)
  expect hint(world).contains("Return to step {20 * lever / 3} ")
}
