import ./gas { Gas }

test "inks that are apart aren't mixed at all, and an even blend is wholly mixed" {
  apart = List.filled_by(lattice.size, site => Cell(if lattice.row_of(site) < 120 { 2 } else { 3 }))
  blended = List.filled(lattice.size, cell.from_slots(2, 0, 3, 0, 0, 3))
  expect mixing(apart) == 0
  expect (mixing(blended) - 1).abs() < 1e-9
  expect mixing(Gas.new(1).cells) == 1
}

test "one nudge changes the fingerprint, and replaces the reading for that step" {
  var experiment = Experiment(Gas.new(1))
  var log = Logbook(experiment), site = 1000
  while not experiment.nudge(site) { site += 1 }
  log.record(experiment)
  expect log.recent.size == 1 and log.latest().damaged_cells == 1
  expect log.latest().fingerprint != log.first.fingerprint
}

test "the logbook forgets old readings" {
  set_time_limit(5m)
  var experiment = Experiment(Gas.new(1))
  var log = Logbook(experiment)
  for _ in 0..4 {
    for _ in 0..300 { experiment.step(:forward) }
    log.record(experiment)
  }

  expect log.recent.map(reading => reading.steps_taken) == [600, 900, 1200]
}
