test "two particles that meet head on swerve as the ground says, and keep their inks" {
  pair = from_slots(7, 0, 0, 2, 0, 0)
  expect collide(pair, :clockwise, :forward) == from_slots(0, 7, 0, 0, 2, 0)
  expect collide(pair, :counterclockwise, :forward) == from_slots(0, 0, 2, 0, 0, 7)
  expect collide(pair, :smooth, :forward) == pair
}

test "three particles that meet evenly swerve too" {
  trio = from_slots(1, 0, 2, 0, 3, 0)
  expect collide(trio, :clockwise, :forward) == from_slots(0, 1, 0, 2, 0, 3)
}

test "particles whose momenta don't cancel pass through each other" {
  glancing = from_slots(0, 4, 0, 0, 0, 5)
  expect (count(glancing), momentum_east(glancing), momentum_south(glancing)) == (2, 2, 0)
  expect collide(glancing, :clockwise, :forward) == glancing
}

test "a wall sends particles back, whichever way time runs" (arrow: Arrow) {
  expect collide(from_slots(9, 4, 0, 0, 0, 0), :wall, arrow) == from_slots(0, 0, 0, 9, 4, 0)
}

fn inks(cell: Cell) -> List<u32> {
  List.filled_by(6, heading => u32(slot(cell, heading))).sorted()
}

test "a collision changes no particle's ink" (cell: Cell, ground: Ground, arrow: Arrow) {
  expect inks(collide(cell, ground, arrow)) == inks(cell)
}
