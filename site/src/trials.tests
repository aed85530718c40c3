import shading { vec2 }

// Goes by single steps, and adds rows as the page does.
fn Trials.walk(edit self, edit world: World, time: Int) {
  while world.experiment.time != time {
    from = world.experiment.time
    world.step(if time > from { :forward } else { :backward })
    if @is_row_due(world, from, :person) { @record(world) }
  }
}

test "a row counts the nudges, the walls, the steps to the farthest, and the damage" {
  var world = World(:apple), trials = Trials()
  trials.walk(edit world, -6)
  world.nudge(vec2(100, 60))
  trials.walk(edit world, -2)
  world.nudge(vec2(200, 60))
  world.build_wall(vec2(50, 90), vec2(60, 90))
  trials.walk(edit world, 0)

  (cells, start) = (world.experiment.gas.cells, world.picture.stamped().cells)
  damaged_cells = List.filled_by(cells.size, site => cells[site] != start[site]).count(it => it)
  expect damaged_cells > 10
  expect trials.rows
    == [Trial { number: 1, picture: "Apple", nudges: 2, walls: 1, steps: 6, damaged_cells }]
}

test "an arrival adds a row only if a disturbance is in place, and one was made or taken back" {
  var world = World(:blank), trials = Trials(), counts = List<Int>()
  for change in ["none", "nudge", "none", "nudge", "take back", "none", "take back"] {
    if change == "nudge" { world.nudge(vec2(100, 60)) }
    if change == "take back" { world.take_back() }
    expect not trials.is_row_due(world, 0, :person)
    for time in [1, -1, 0] { trials.walk(edit world, time) }
    counts.push(trials.rows.size)
  }

  expect counts == [0, 1, 1, 2, 3, 3, 3]
  expect trials.rows.map(row => row.nudges) == [1, 2, 1]
}

test "neither the lecturer nor a trip adds a row" {
  var world = World(:blank)
  world.nudge(vec2(100, 60))
  expect Driver.all.filter(driver => Trials().is_row_due(world, 1, driver)) == [:person]
}

test "a cleared row doesn't come due again, but the same trial in a new run does" {
  var world = World(:blank), trials = Trials()
  world.nudge(vec2(100, 60))
  for time in [1, 0] { trials.walk(edit world, time) }
  trials.clear()
  for time in [1, 0] { trials.walk(edit world, time) }
  expect trials.rows.is_empty()

  if each(true, false) {
    world = world.restamped(:blank)
  } else {
    world.draw_line(vec2(20, 100), vec2(40, 100), :lime)
  }

  world.nudge(vec2(100, 60))
  for time in [1, 0] { trials.walk(edit world, time) }
  expect trials.rows.map(row => row.number) == [1]
}

test "a wall is counted while it has a cell left, and again when its erasure is taken back" {
  var world = World(:blank), trials = Trials(), in_place = List<Int>()
  (left, middle, right) = (vec2(50, 90), vec2(70, 90), vec2(90, 90))
  trials.walk(edit world, 3)
  world.build_wall(left, right)
  for change in ["left", "right", "rebuild", "take back", "take back"] {
    trials.walk(edit world, 1)
    world.finish_stroke()
    match change {
      "left" => world.use_eraser(left, middle)
      "right" => world.use_eraser(middle, right)
      "rebuild" => world.build_wall(left, right)
      else => world.take_back()
    }

    in_place.push(world.experiment.count_in_place())
    trials.walk(edit world, 0)
  }

  expect in_place == [2, 2, 3, 2, 2]
  expect trials.rows.map(row => row.walls) == [1, 0, 1, 0, 1]
  expect trials.rows.all(row => row.nudges == 0 and row.steps == 3 and row.damaged_cells > 0)
}

test "the newest 20 rows are kept, with their numbers" {
  var world = World(:blank), trials = Trials()
  for _ in 0..23 {
    world.nudge(vec2(100, 60))
    for time in [1, 0] { trials.walk(edit world, time) }
  }

  expect trials.rows.map(row => (row.number, row.nudges)) == List.filled_by(20, k => (k + 4, k + 4))
}

test "the CSV has a header, and plain digits" {
  row = Trial {
    number: 1,
    picture: "Drawing",
    nudges: 2,
    walls: 3,
    steps: 2000,
    damaged_cells: 50_809,
  }

  expect Trials { rows: [row], count: 1 }.to_csv()
    == "Trial,Picture,Nudges,Walls,Steps,Damaged cells\r\n1,Drawing,2,3,2000,50809\r\n"
}
