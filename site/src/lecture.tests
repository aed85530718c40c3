import ./pictures { Picture }

// The damage at the moment when each line is spoken, until the script has started again.
fn damage_by_line() -> List<(Text, Int)> {
  var world = World(:blank)
  var lecture = Lecture.begin(edit world), lines = List<(Text, Int)>()
  opening = lecture.words
  while lines.last()?.0 != opening {
    before = lecture.words
    world.advance(1)
    lecture.advance(edit world, 1)
    if lecture.words != before {
      lines.push((lecture.words, world.experiment.damaged_cells()))
    }
  }

  lines
}

fn damage_at(lines: [(Text, Int)], phrase: Str) -> Int {
  (_, damage) = lines.first_where(((words, _)) => words.contains(phrase)) else panic("never said")
  damage
}

test "what the lecturer says about the damage is so" {
  set_time_limit(5m)
  lines = damage_by_line()
  expect damage_at(lines, "bit for bit") == 0
  expect damage_at(lines, "we nudge one particle") == 1
  expect 5000 < damage_at(lines, "a bite out of the apple") < 15_000
  expect 5000 < damage_at(lines, "news of the wall") < 15_000
  expect damage_at(lines, "the rest of the cat") > 5000
  expect damage_at(lines, "back into the two cells") == 2
  expect damage_at(lines, "never see smoke") > 50_000
}

test "the butterfly that the lecturer says has come back has really made the trip" {
  set_time_limit(5m)
  var world = World(:blank)
  var lecture = Lecture.begin(edit world)
  while not lecture.words.contains("bit for bit") {
    world.advance(1)
    lecture.advance(edit world, 1)
  }

  expect world.experiment.gas == Picture.butterfly.stamped()
  expect world.experiment.time == 0 and world.log.latest().steps_taken == 2 * 360
}
