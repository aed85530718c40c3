const middle = size / 2 + lattice.columns / 2

fn Experiment.run_to(edit self, time: Int) {
  while @time != time {
    @step(if @time < time { :forward } else { :backward })
  }
}

fn stirred(steps: Int) -> Experiment {
  var experiment = Experiment(Gas.new(1))
  experiment.run_to(steps)
  experiment
}

// Nudges the first particle that can turn, from the middle of the box on, and returns its site.
fn Experiment.nudge_middle(edit self) -> Site {
  var site = middle
  while not @nudge(site) { site += 1 }
  site
}

fn row_from(first: Site) -> List<Site> { List.filled_by(20, k => Site(first + k)) }

fn hops_between(a: Site, b: Site) -> Int {
  rows = (lattice.row_of(a) - lattice.row_of(b)).abs()
  rows + max((lattice.halves_of(a) - lattice.halves_of(b)).abs() - rows, 0) / 2
}

test "an untouched run comes back after wandering to both sides of its start" {
  var experiment = stirred(20)
  for time in [5, 12, -9, 0] { experiment.run_to(time) }
  expect experiment.gas == Gas.new(1) and experiment.damaged_cells() == 0
}

test "a nudge damages one cell, and the damage spreads no faster than a particle" {
  var experiment = stirred(50)
  nudged = experiment.nudge_middle()
  expect experiment.damaged_cells() == 1

  experiment.run_to(0)
  expect experiment.damaged_cells() > 500
  start = Gas.new(1)
  for site in 0..size {
    expect experiment.is_damaged(site) == (experiment.gas.cells[site] != start.cells[site])
    if experiment.is_damaged(site) { expect hops_between(site, nudged) <= 50 }
  }
}

test "running forward again gathers the damage back into the cell that was nudged" {
  var experiment = stirred(30)
  nudged = experiment.nudge_middle()
  for time in [0, 30] { experiment.run_to(time) }
  expect experiment.damaged_cells() == 1 and experiment.is_damaged(nudged)
}

test "a wall does no damage until particles bounce off it" {
  var experiment = stirred(10)
  expect experiment.stroke(:wall, row_from(middle))
  expect experiment.is_touched() and experiment.damaged_cells() == 0

  experiment.run_to(0)
  expect experiment.damaged_cells() > 100 and experiment.undisturbed == Gas.new(1)
}

test "a nudge with nothing to turn, or a wall where there is one, isn't a touch" {
  var experiment = stirred(0)
  expect not experiment.nudge(0)
  expect not experiment.stroke(:wall, [0])
  expect not experiment.is_touched()
}

type Nearby = Int where -6 <= it <= 6
data Meddling { time: Nearby, offset: Nearby, kind: Kind, detour: Nearby }

// They're all close together, so walls overlap and cells are nudged twice.
test "each take-back gives the gas that was saved just before" (meddlings: [Meddling; 4]) {
  set_time_limit(5m)
  var experiment = stirred(0), saved = List<Gas>()
  for meddling in meddlings {
    experiment.run_to(meddling.time)
    before = copy experiment.gas
    is_made = match meddling.kind {
      :nudge => experiment.nudge(middle + meddling.offset)
      :wall => experiment.stroke(:wall, row_from(middle + meddling.offset))
      :erasure => experiment.stroke(:erasure, row_from(middle + 3 * meddling.offset))
    }

    if is_made { saved.push(before) }
  }

  for made, before in reverse saved {
    experiment.run_to(meddlings[made].detour)
    experiment.run_to(experiment.disturbances[made].time)
    experiment.take_back()
    expect experiment.gas == before
  }

  experiment.run_to(0)
  expect experiment.gas == Gas.new(1) and not experiment.is_touched()
}

type Soon = Int where 0 <= it <= 1
data Stroke { time: Soon, offset: Nearby, kind: Kind }

// The model notes who built each wall cell, and knows nothing of trimming or of erasures.
test "any mix of strokes is counted as a plain model says, and can all be taken back" (
  strokes: [Stroke; 8],
) {
  set_time_limit(5m)
  bare = Gas.new(1)
  var start = copy bare, builders = Map<Site, Int?>()
  for site in row_from(middle - 15) {
    start.build_wall(site)
    builders[site] = none
  }

  var experiment = Experiment(start)
  for number, stroke in strokes {
    experiment.run_to(stroke.time)
    sites = row_from(middle + 5 * stroke.offset)
    match stroke.kind {
      :nudge => if not builders.has(sites[0]) { _ = experiment.nudge(sites[0]) }
      :wall => {
        _ = experiment.stroke(:wall, sites)
        for site in sites { _ = builders.get_or_insert(site, number) }
      }
      :erasure => {
        experiment.trim_walls(sites)
        _ = experiment.stroke(:erasure, sites)
        for site in sites { builders.swap_remove(site) }
      }
    }

    for site in middle - 30..middle + 50 {
      expect experiment.gas.ground[site]
        == (if builders.has(site) { :wall } else { bare.ground[site] })
    }

    standing = Set.of(builders.filter_map((_, builder) => builder))
    expect count_standing_walls(experiment.disturbances) == standing.size
  }

  while experiment.count_in_place() > 0 {
    experiment.run_to(experiment.disturbances.last()?.time else 0)
    experiment.take_back()
  }

  experiment.run_to(0)
  expect experiment.gas == start
}
