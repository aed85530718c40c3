import shading { vec2 }

test "a nudge turns one particle near the pointer, and a replay stops at that moment" {
  var world = World(:butterfly)
  world.run(2, 2)
  nudged_at = world.experiment.time
  world.nudge(vec2(100, 60))
  expect world.experiment.damaged_cells() == 1
  expect world.experiment.is_damaged(plane.site_at(world.rings[0].center))
  expect (world.rings[0].center - vec2(100, 60)).length() < 1.2

  world.run_to(0)
  world.run(3, 6)
  expect world.experiment.time == nudged_at and world.experiment.damaged_cells() == 1
  expect world.rings.is_empty()
}

test "a nudge outside the box does nothing" {
  var world = World(:butterfly)
  world.nudge(each(vec2(-50, 60), vec2(100, 900)))
  expect not world.experiment.is_touched() and world.rings.is_empty()
}

test "a nudge on a wall turns a particle beside it" {
  var world = World(:blank)
  world.build_wall(vec2(50, 60), vec2(150, 60))
  world.nudge(vec2(100, 60))
  expect (world.rings[0].center.y - 60).abs() > wall_radius
}

test "a wall that's only dragged over walls, or outside the box, isn't a disturbance" {
  place = each(vec2(100, 60), vec2(100, -1), vec2(-50, 60))
  var world = World(:blank)
  world.run_to(5)
  world.build_wall(vec2(100, 60), vec2(100, 60))
  world.run_to(0)
  world.build_wall(place, place)
  expect world.disturbed_at() == 5

  world.run(1, 1)
  world.build_wall(place, place)
  expect world.disturbed_at() == 5 and world.turning_point.steps == 5
}

test "no ink gets past a wall, at any slope" {
  (top, bottom) = (vec2(each(60, 100, 163.7), 0), vec2(100, 200))
  var world = World(:blank)
  world.build_wall(top, bottom)
  world.draw_line(top - vec2(9, 0), bottom - vec2(9, 0), :pink)
  world.run_to(60)

  var inked_cells = 0
  for site, particles in world.experiment.gas.cells {
    if particles == cell.tinted(particles, cell.no_ink) { continue }
    expect (bottom - top).cross(place_of(site) - top) > 0
    inked_cells += 1
  }

  expect inked_cells > 2000
}

type Tenths = Int where 0 <= it <= 3200

test "no two open cells are neighbors across a wall" (ends: [Tenths; 2], is_level: Bool) {
  set_time_limit(5m)
  (near, far) = (F32(ends[0]) / 3200, F32(ends[1]) / 3200)
  from = (if is_level { vec2(0, near) } else { vec2(near, 0) }) * plane.extent
  to = (if is_level { vec2(1, far) } else { vec2(far, 1) }) * plane.extent
  var world = World(:blank)
  world.build_wall(from, to)

  ground = world.experiment.gas.ground
  for site in 0..lattice.size {
    if ground[site] == :wall or (to - from).cross(place_of(site) - from) < 0 { continue }
    for heading in 0..6 {
      neighbor = lattice.source(site, heading, :forward)
      expect ground[neighbor] == :wall or (to - from).cross(place_of(neighbor) - from) > 0
    }
  }
}

test "drawing on the haze starts afresh, and the old picture is then in the past" {
  var world = World(:butterfly)
  world.run_to(60)
  world.draw_line(vec2(20, 100), vec2(40, 100), :lime)
  expect world.experiment.time == 0 and not world.experiment.is_touched()

  world.run_to(-60)
  start = Picture.butterfly.stamped()
  for site in sites_along(vec2(160, 0), vec2(160, 200), 30) {
    expect world.experiment.gas.cells[site] == start.cells[site]
  }
}

test "a stroke of the pen that inks nothing leaves the run and its damage as they were" {
  (place, ink) = each((vec2(20, 100), Ink.plain), (vec2(-50, 60), Ink.lime))
  var world = World(:blank)
  world.run_to(10)
  world.nudge(vec2(100, 60))
  world.draw_line(place, place, ink)
  expect (world.experiment.time, world.experiment.damaged_cells()) == (10, 1)
}

test "a stroke is one wall for each step at which it grew" {
  var world = World(:blank)
  for x in [F32(50), 60] { world.build_wall(vec2(x, 60), vec2(x + 10, 60)) }
  world.step(:forward)
  world.build_wall(vec2(70, 60), vec2(60, 60))
  world.step(:forward)
  for x in [F32(70), 80] { world.build_wall(vec2(x, 60), vec2(x + 10, 60)) }
  expect world.experiment.disturbances.map(wall => wall.time) == [0, 2]

  // The next stroke begins on that wall, where it changes nothing.
  world.finish_stroke()
  for y in [F32(60), 70] { world.build_wall(vec2(80, 60), vec2(80, y)) }
  expect world.experiment.disturbances.map(wall => wall.time) == [0, 2, 2]
}

test "a nudge in the middle of a stroke parts it into two walls" {
  var world = World(:blank)
  world.build_wall(vec2(50, 60), vec2(60, 60))
  world.nudge(vec2(65, 60))
  world.build_wall(vec2(60, 60), vec2(70, 60))
  expect world.experiment.disturbances.map(made => made.kind) == [:wall, :nudge, :wall]
}

// Each of these is a whole stroke, along a level line.
fn World.drag_wall(edit self, left: F32, right: F32, y: F32) {
  @build_wall(vec2(left, y), vec2(right, y))
  @finish_stroke()
}

fn World.drag_eraser(edit self, left: F32, right: F32, y: F32) {
  @use_eraser(vec2(left, y), vec2(right, y))
  @finish_stroke()
}

fn World.history(self) -> Text {
  @experiment.disturbances.map(made => "{made.kind.name} {made.time}").join(", ")
}

test "a wall that particles have bounced off is opened by an erasure, which is taken back first" {
  var world = World(:blank)
  world.run_to(9)
  world.drag_wall(50, 90, 60)
  for _ in 0..5 { world.step(:backward) }
  walled = copy world.experiment.gas
  world.choose_turning_point(7)
  world.drag_eraser(each(50, 70), 90, 60)
  expect world.history() == "wall 9, erasure 4" and world.turning_point.steps == 4
  expect world.experiment.gas.cells == walled.cells and world.experiment.gas.ground != walled.ground

  world.run_to(0)
  world.take_back_and_wait()
  expect world.experiment.gas == walled
  world.take_back_and_wait()
  world.run_to(0)
  expect world.experiment.gas == Picture.blank.stamped()
}

test "an inherited wall opens onto the ground that it was built on, and comes back" {
  var world = World(:cat)
  world.drag_wall(50, 90, 60)
  world.draw_line(vec2(20, 100), vec2(40, 100), :lime)
  drawn = copy world.experiment.gas
  world.run_to(5)
  world.drag_eraser(50, 90, 60)
  expect world.experiment.gas.ground == Picture.cat.stamped().ground
  expect world.history() == "erasure 5"

  world.run_to(0)
  expect world.experiment.damaged_cells() > 0
  world.take_back_and_wait()
  world.run_to(0)
  expect world.experiment.gas == drawn
}

test "a stroke is one erasure for each step at which it opened a cell" {
  var world = World(:blank)
  world.drag_wall(50, 150, 60)
  for pieces in [[F32(50), 60], [F32(60), 50], [F32(70), 80]] {
    world.step(:forward)
    for x in pieces { world.use_eraser(vec2(x, 60), vec2(x + 10, 60)) }
  }

  world.finish_stroke()
  world.drag_eraser(120, 120, 60)
  expect world.history() == "wall 0, erasure 1, erasure 3, erasure 3"
}

test "the eraser leaves the rim whole, and a stroke that opens nothing isn't a disturbance" {
  var world = World(:blank)
  world.step(:forward)
  before = copy world.experiment.gas
  corners = [vec2(0, 0), vec2(plane.extent.x, 0), plane.extent, vec2(0, plane.extent.y)]
  for from in corners {
    for to in corners { world.use_eraser(from, to) }
  }

  world.drag_eraser(-90, -50, 900)
  expect world.experiment.gas == before and not world.experiment.is_touched()
  expect world.turning_point.steps == 80 and world.changes == 0
}

test "a wall that's trimmed at its own step is still one wall, until none of it is left" {
  var world = World(:blank)
  world.run_to(5)
  before = copy world.experiment.gas
  world.drag_wall(50, 90, 60)

  // A round trip undoes every bounce.
  for time in [0, 5] { world.run_to(time) }
  changes = world.changes
  world.choose_turning_point(7)
  world.drag_eraser(70, 70, 60)
  expect world.history() == "wall 5" and world.turning_point.steps == 5 and world.changes > changes

  if each(true, false) { world.take_back() } else { world.drag_eraser(50, 90, 60) }
  expect world.experiment.gas == before and not world.experiment.is_touched()
}

test "a wall can be trimmed under later disturbances of the same step, which keep their turns" {
  var world = World(:blank), expected = World(:blank)
  world.drag_wall(50, 90, 60)
  expected.drag_wall(50, 90, 60)
  expected.drag_eraser(68, 72, 60)
  world.drag_wall(68, 72, 63)
  world.nudge(vec2(200, 60))
  world.drag_wall(50, 90, 57)
  world.drag_eraser(68, 72, 60)
  expect world.history() == "wall 0, nudge 0, wall 0"

  for _ in 0..2 { world.take_back() }
  expect world.experiment.gas == expected.experiment.gas
  world.take_back()
  expect world.experiment.gas == Picture.blank.stamped()
}

test "a wall isn't trimmed at its own step once a disturbance at another has come between" {
  var world = World(:blank)
  world.drag_wall(50, 90, 60)
  world.step(:forward)
  world.nudge(vec2(70, 60))
  world.step(:backward)
  world.drag_eraser(50, 90, 60)
  expect world.history() == "wall 0, nudge 1, erasure 0"

  for _ in 0..3 { world.take_back_and_wait() }
  expect world.experiment.gas == Picture.blank.stamped()
}

test "a stroke that trims a new wall and then opens an old one makes an erasure of its own" {
  var world = World(:blank)
  world.drag_wall(50, 150, 60)
  world.step(:forward)
  world.drag_wall(50, 60, 90)
  world.drag_eraser(150, 150, 60)
  world.use_eraser(vec2(50, 90), vec2(60, 90))
  world.use_eraser(vec2(60, 90), vec2(60, 60))
  expect world.history() == "wall 0, erasure 1, erasure 1"
}

test "the eraser's stroke is as wide as the pen's" {
  (right, opened) = each((F32(150.5), 28), (F32(210), 166))
  var world = World(:butterfly)
  rim = world.experiment.gas.ground.count(ground => ground == :wall)
  world.drag_wall(100, 200, 97)
  expect world.experiment.gas.ground.count(ground => ground == :wall) - rim == 307
  world.drag_eraser(150.5, right, 97)
  expect world.experiment.gas.ground.count(ground => ground == :wall) - rim == 307 - opened
}
