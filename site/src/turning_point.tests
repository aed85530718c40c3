test "a turning point is a whole number from 1 to 2,000" {
  for (typed, steps) in [("1", 1), (" 40 ", 40), ("2000", 2000), ("2,000", 2000)] {
    expect parse_turning_point(typed) == steps
  }

  for typed in ["0", "2001", "2,001", "-5", "4.5", "4,5", "1e3", "4 0", "abc", "", " "] {
    expect parse_turning_point(typed) is none
  }

  expect parse_turning_point("9".repeat(30)) is none
}

test "it moves to a step on either side, but not to the start, and goes back to what was typed" {
  var point = TurningPoint(30)
  for step in [-2500, 0] {
    point.move_to(step)
    expect point.steps == 2500 and point.is_at(2500) and point.is_at(-2500) and not point.is_at(30)
  }

  point.reset()
  expect point.steps == 30
}
