// An experiment runs two boxes side by side: the one that people see and may disturb, and a twin
// that nobody touches. Each keeps only its present state, so the past has to be worked out.
import ./cell { Arrow, Slot, count, opposite }
import ./gas { Gas, step_reverses }
import ./lattice { Site, size, total_inked }

// `start` exists only in the proofs. A build leaves it out, so no code could restore it.
pub type Experiment {
  pub readonly gas: Gas,
  pub readonly undisturbed: Gas,
  pub readonly time: Int = 0,
  pub readonly is_touched: Bool = false,
  pub readonly start: ProofOnly<Gas>,
}
  // The twin depends on the time alone, however the lever was worked and whatever was disturbed.
  claim @undisturbed == run(@start, @time)
  claim @is_touched or @gas == @undisturbed
  // An untouched run comes back bit for bit.
  claim if @time == 0 and not @is_touched { @gas == @start }
  // Nothing that anyone does can make or destroy a particle, or change how many have each ink.
  claim @gas.cells.sum(count) == @start.cells.sum(count)
  claim every ink: Slot {
    total_inked(@gas.cells, ink) == total_inked(@start.cells, ink)
  }

// The gas that many steps after the start, or before it if the time is negative.
pub spec fn run(start: Gas, time: Int) -> Gas {
  decreases time.abs()

  if time == 0 { return start }
  if time > 0 {
    run(start, time - 1).stepped(:forward)
  } else {
    run(start, time + 1).stepped(:backward)
  }
}

pub fn Experiment.new(start: Gas) -> Experiment {
  claim result.start == start and result.time == 0 and not result.is_touched

  Experiment { gas: start, undisturbed: start, start: proof_only(start) }
}

pub fn Experiment.step(edit self, arrow: Arrow) {
  claim @gas == (old @gas).stepped(arrow)
  claim Gas.stepped called
  claim @time == old @time + (if arrow == :forward { 1 } else { -1 })
  claim @start == old @start and @is_touched == old @is_touched

  @time += if arrow == :forward { 1 } else { -1 }
  proof step_reverses(run(@start, @time), opposite(arrow))
  @gas = @gas.stepped(arrow)
  @undisturbed = if @is_touched { @undisturbed.stepped(arrow) } else { @gas }
}

// Turns one particle at this site. Returns false, and does nothing, if none there can turn.
pub fn Experiment.nudge(edit self, site: Site) -> Bool {
  claim @start == old @start and @time == old @time
  claim result == (0 < count(old @gas.cells[site]) < 6)
  claim is_one_nudge(old @gas, @gas, site)
  claim @is_touched == (old @is_touched or result)
  claim if result and not old @is_touched {
    every other in 0..size { @is_damaged(other) == (other == site) }
  }

  if not @gas.nudge(site) { return false }
  @is_touched = true
  true
}

pub spec fn is_one_nudge(before: Gas, after: Gas, site: Site) -> Bool {
  after.cells == before.cells.with_item_at(site, cell.nudged(before.cells[site]))
    and after.ground == before.ground
}

pub fn Experiment.build_wall(edit self, site: Site) {
  claim @start == old @start and @time == old @time
  claim @gas.ground[site] == :wall and @gas.cells == old @gas.cells
  claim every other in 0..size {
    other == site or @gas.ground[other] == old @gas.ground[other]
  }

  claim @is_touched == (old @is_touched or old @gas.ground[site] != :wall)

  if @gas.ground[site] == :wall { return }
  @gas.build_wall(site)
  @is_touched = true
}

pub fn Experiment.is_damaged(self, site: Site) -> Bool {
  claim result == (@gas.cells[site] != run(@start, @time).cells[site])
  claim if not @is_touched { not result }

  @gas.cells[site] != @undisturbed.cells[site]
}

pub fn Experiment.damaged_cells(self) -> Int {
  claim result == range_list(0, size).count(site => @gas.cells[site] != @undisturbed.cells[site])

  var damaged = 0
  for site in 0..size {
    if @is_damaged(site) { damaged += 1 }
  }

  damaged
}
