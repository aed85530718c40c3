import shading { Vec2, vec2 }
import ./lever { Lever }

fn run_to_stop(edit world: World, lever: Lever) {
  world.set_lever(lever)
  while world.lever != 0 { world.advance(0.5) }
}

test "the hints follow a clean round trip, and then a nudged one" {
  var world = World(:apple)
  expect hint(world).starts_with("The picture is only ink")
  world.set_lever(1)
  expect hint(world).starts_with("The particles hop")
  run_to_stop(edit world, 3)
  expect hint(world).ends_with("Then run time backward.")
  world.set_lever(-1)
  expect hint(world).starts_with("Each collision is being undone")
  run_to_stop(edit world, -3)
  expect hint(world).ends_with("bit for bit.")

  run_to_stop(edit world, -3)
  world.nudge(vec2(100, 100))
  expect hint(world).starts_with("You've disturbed the gas. Run time forward")
  run_to_stop(edit world, 3)
  expect hint(world)
    .starts_with("{world.experiment.damaged_cells().with_commas()} cells came back wrong")
}

test "a late nudge loses the whole picture, and the hint says why" {
  var world = World(:cat, turning_point: 260)
  run_to_stop(edit world, 3)
  world.nudge(vec2(160, 100))
  run_to_stop(edit world, -3)
  expect hint(world).ends_with("turn around sooner.")
}

test "damage that's done at the start isn't said to have come back" {
  var world = World(:cat)
  run_to_stop(edit world, 3)
  run_to_stop(edit world, -3)
  world.nudge(vec2(160, 100))
  expect hint(world).starts_with("You've disturbed the start itself.")
}

test "a wall along the rim builds nothing, so the gas isn't said to be disturbed" {
  var world = World(:cat)
  world.build_wall(vec2(50, -1), vec2(150, -1))
  expect not world.experiment.is_touched() and hint(world).starts_with("The picture is only ink")
}

test "a step is called the turning point only if it is" {
  lever = each(3, -3)
  var world = World(:cat, turning_point: 20)
  run_to_stop(edit world, lever)
  expect hint(world).contains("your turning point")
  world.choose_turning_point(21)
  expect not hint(world).contains("turning point")

  world.nudge(vec2(160, 100))
  run_to_stop(edit world, -lever)
  expect hint(world).contains("Return to the turning point")
  world.choose_turning_point(21)
  expect hint(world).contains("Return to step {20 * lever / 3} ")
}

// There are two places for a wall, which are too far apart to touch. An outing is one step out and
// one back, and `wander` is a nudge at step 1, after which the gas comes back.
type Move = draw | nudge | wall(Bool) | erase(Bool) | take_back | outing | wander

// A disturbance that's in place, in the model. `place` is where it is, if it's a wall.
data Made { is_at_start: Bool = true, place: Bool? = none, has_run: Bool = false }

fn spot(is_left: Bool) -> Vec2 {
  vec2(if is_left { 80 } else { 240 }, 60)
}

test "whatever has been done, the hint at step 0 fits it" (is_blank: Bool, moves: List<Move>) {
  set_time_limit(30m)
  var world = World(if is_blank { :blank } else { :cat })
  var is_empty = is_blank, has_run = false, made = List<Made>()
  for number, move in moves {
    (count, gas) = (world.experiment.disturbances.size, copy world.experiment.gas)
    is_outing =
      move is :outing | :wander or (move is :take_back and made.last()?.is_at_start == false)
    match move {
      :draw =>
        world.draw_line(vec2(160, 150), vec2(160, 150), if number % 2 == 0 { :lime } else { :pink })
      :nudge => world.nudge(vec2(160, 100))
      :wall(place) => world.build_wall(spot(place), spot(place))
      :erase(place) => world.use_eraser(spot(place), spot(place))
      :take_back => if world.can_take_back() { world.take_back() }
      :outing | :wander => world.step(:forward)
    }

    if move is :wander { world.nudge(vec2(160, 100)) }
    world.finish_stroke()
    while world.lever != 0 { world.advance(1) }
    if world.experiment.time == 1 { world.step(:backward) }

    is_added = world.experiment.disturbances.size > count
    match move {
      :draw => if world.experiment.gas != gas { (is_empty, has_run, made) = (false, false, []) }
      :nudge => made.push(Made {})
      :wander => made.push(Made { is_at_start: false })
      :wall(place) => if is_added { made.push(Made { place }) }
      :erase(place) => if is_added {
        made.push(Made {})
      } else if world.experiment.gas != gas {
        _ = made.remove(made.find_last_where(one => one.place == place) else panic("no wall"))
      }
      :take_back => _ = made.pop()
      :outing => {}
    }

    if is_outing {
      has_run = true
      for edit one in made { one.has_run = true }
    }

    is_whole = world.experiment.gas.cells == world.experiment.undisturbed.cells
    expected = if made.last() is some(last)
        and last.is_at_start
        and not (last.has_run and is_whole) {
      "You've disturbed the start itself"
    } else if not has_run {
      if is_empty { "Draw something" } else { "The picture is only ink" }
    } else if is_whole {
      "are back where they began"
    } else {
      "came back wrong"
    }

    expect hint(world).contains(expected)
  }
}

test "however much of a drawing is damaged, the hint advises nothing that would lose it" {
  set_time_limit(5m)
  var world = World(:blank, turning_point: each(1, 40, 260))
  world.draw_line(vec2(100, 97), vec2(200, 97), :lime)
  run_to_stop(edit world, 3)
  world.nudge(vec2(160, 100))
  run_to_stop(edit world, -3)
  for word in ["stamp", "lecture", "draw", "pen", "reload"] {
    expect (word, hint(world).lower_ascii().contains(word)) == (word, false)
  }
}

test "an inherited wall that's erased at the start has all back, once time has run" {
  var world = World(:cat)
  world.build_wall(vec2(50, 60), vec2(90, 60))
  world.draw_line(vec2(20, 100), vec2(40, 100), :lime)
  world.use_eraser(vec2(50, 60), vec2(90, 60))
  expect hint(world).starts_with("You've disturbed the start itself.")
  for lever in [3, -3] { run_to_stop(edit world, lever) }
  expect hint(world).ends_with("bit for bit.")
}

test "a wall that grows after an outing disturbs the start afresh" {
  var world = World(:cat)
  world.build_wall(vec2(50, 60), vec2(60, 60))
  world.step(:forward)
  world.step(:backward)
  expect hint(world).ends_with("bit for bit.")
  world.build_wall(vec2(60, 60), vec2(70, 60))
  expect world.experiment.disturbances.size == 1
  expect hint(world).starts_with("You've disturbed the start itself.")
}
