// An experiment runs two boxes side by side: the one that people see and may disturb, and a twin
// that nobody touches. Each keeps only its present state, so the past has to be worked out.
import ./cell { Arrow, Slot, count, opposite }
import ./disturbance {
  Disturbance, Kind, StrokeKind, count_standing_walls, is_stroked_at, would_change,
}
import ./gas { Gas, step_reverses }
import ./lattice { Site, size, total_inked }

part trimming

// `steps_taken` counts forward and backward steps alike.
// `start` exists only in the proofs. A build leaves it out, so no code could restore it.
pub type Experiment {
  pub readonly gas: Gas,
  pub readonly undisturbed: Gas,
  pub readonly time: Int = 0,
  pub readonly steps_taken: Int = 0,
  pub readonly disturbances: List<Disturbance> = [],
  pub readonly start: ProofOnly<Gas>,
}
  // The twin depends on the time alone, however the lever was worked and whatever was disturbed.
  claim @undisturbed == run(@start, @time)
  claim @is_touched() or @gas == @undisturbed
  // Nothing but time has passed between one disturbance and the next, or since the last.
  claim every made, next in @disturbances {
    next.before == course(@start, @disturbances[..made], next.time)
  }
  claim @gas == course(@start, @disturbances, @time)
  // Each changed something, so a wall that has been trimmed to nothing isn't among them.
  claim every made in @disturbances { made.after != made.before }
  // An untouched run comes back bit for bit.
  claim if @time == 0 and not @is_touched() { @gas == @start }
  // Nothing that anyone does can make or destroy a particle, or change how many have each ink.
  claim @gas.cells.sum(count) == @start.cells.sum(count)
  claim every ink: Slot {
    total_inked(@gas.cells, ink) == total_inked(@start.cells, ink)
  }
  // Nor will taking a disturbance back.
  claim every made in @disturbances {
    made.before.cells.sum(count) == @start.cells.sum(count) and every ink: Slot {
      total_inked(made.before.cells, ink) == total_inked(@start.cells, ink)
    }
  }

// The gas that many steps after the start, or before it if the time is negative.
pub spec fn run(start: Gas, time: Int) -> Gas {
  decreases time.abs()

  if time == 0 { return start }
  if time > 0 {
    run(start, time - 1).stepped(:forward)
  } else {
    run(start, time + 1).stepped(:backward)
  }
}

// The gas at some time, if it's left alone after these disturbances.
spec fn course(start: Gas, disturbances: [Disturbance], time: Int) -> Gas {
  last = disturbances.last() else return run(start, time)
  run(last.after, time - last.time)
}

pub fn Experiment.new(start: Gas) -> Experiment {
  claim result.start == start and result.time == 0 and not result.is_touched()

  Experiment { gas: start, undisturbed: start, start: proof_only(start) }
}

pub fn Experiment.is_touched(self) -> Bool { not @disturbances.is_empty() }

// Whether the gas has been stepped since the last disturbance that's in place was made.
pub fn Experiment.has_run_since_disturbed(self) -> Bool {
  @disturbances.last() is some(last) and last.steps_taken < @steps_taken
}

// A wall that erasures have removed isn't counted, though it's kept until they're taken back.
pub fn Experiment.count_in_place(self) -> Int {
  // A disturbed run is never shown as having none in place.
  claim (result == 0) == not @is_touched()

  @disturbances.count(made => made.kind != :wall) + count_standing_walls(@disturbances)
}

pub fn Experiment.step(edit self, arrow: Arrow) {
  claim @gas == (old @gas).stepped(arrow)
  claim Gas.stepped called
  claim @time == old @time + (if arrow == :forward { 1 } else { -1 })
  claim @start == old @start and identical(@disturbances, old @disturbances)

  @time += if arrow == :forward { 1 } else { -1 }
  proof step_reverses(run(@start, @time), opposite(arrow))
  proof step_reverses(course(@start, @disturbances, @time), opposite(arrow))
  @steps_taken += 1
  @gas = @gas.stepped(arrow)
  @undisturbed = if @disturbances.is_empty() { @gas } else { @undisturbed.stepped(arrow) }
}

// Turns one particle at this site. Returns false, and does nothing, if none there can turn.
pub fn Experiment.nudge(edit self, site: Site) -> Bool {
  claim @start == old @start and @time == old @time
  claim result == (0 < count(old @gas.cells[site]) < 6)
  claim is_one_nudge(old @gas, @gas, site)
  claim if result { has_one_more(old self, self, :nudge) } else { identical(self, old self) }
  claim if result and not old @is_touched() {
    every other in 0..size { @is_damaged(other) == (other == site) }
  }

  var nudge = Disturbance(:nudge, @time, @steps_taken, @gas)
  if not nudge.nudge(edit @gas, site) { return false }
  @disturbances.push(nudge)
  true
}

// One disturbance has been made at this step, from the gas as it was, and the others have stayed.
pub spec fn has_one_more(before: Experiment, after: Experiment, kind: Kind) -> Bool {
  last = after.disturbances.last() else return false
  identical(after.disturbances, before.disturbances + [last])
    and last.kind == kind
    and last.time == before.time
    and last.before == before.gas
}

pub spec fn is_one_nudge(before: Gas, after: Gas, site: Site) -> Bool {
  after.cells == before.cells.with_item_at(site, cell.nudged(before.cells[site]))
    and after.ground == before.ground
}

// Makes a wall or an erasure at these sites. Returns false, and does nothing, if that would change
// none of them.
pub fn Experiment.stroke(
  edit self,
  kind: StrokeKind,
  sites: [Site],
  is_same_stroke: Bool = false,
) -> Bool {
  claim @start == old @start and @time == old @time
  claim is_stroked_at(old @gas, @gas, kind, sites)
  claim result == (@gas != old @gas)
  claim if not result {
    identical(self, old self)
  } else if is_same_stroke and old @can_extend_last(kind) {
    has_longer_stroke(old self, self, kind)
  } else {
    has_one_more(old self, self, kind)
  }

  if not sites.any(site => would_change(kind, @gas, site)) { return false }
  growing = if is_same_stroke and @can_extend_last(kind) { @disturbances.pop() } else { none }
  var made = growing else Disturbance(kind, @time, @steps_taken, @gas)
  made.extend(edit @gas, sites, @steps_taken)
  @disturbances.push(made)
  true
}

// More of a stroke joins the last disturbance only if that's of its kind, and was made at this
// step.
pub fn Experiment.can_extend_last(self, kind: Kind) -> Bool {
  @disturbances.last() is some(last) and last.kind == kind and last.time == @time
}

// There are no more disturbances, and the last still goes back to the gas before its stroke began.
pub spec fn has_longer_stroke(before: Experiment, after: Experiment, kind: Kind) -> Bool {
  (some(short), some(long)) =
    (before.disturbances.last(), after.disturbances.last()) else return false
  identical(after.disturbances, before.disturbances[..before.disturbances.size - 1] + [long])
    and (long.kind, long.time) == (kind, after.time)
    and long.before == short.before
}

// Undoes the last disturbance, at the step where it was made.
pub fn Experiment.take_back(edit self) {
  require @disturbances.last()?.time == @time
  claim has_one_fewer(old self, self) and @start == old @start

  // A copy of the twin could equal the gas that's wanted, so only a claim on calls asks for an
  // undo.
  claim Disturbance.undo called

  last = @disturbances.pop() else panic("one is required")
  last.undo(edit @gas)
}

// The last disturbance has gone, and every particle and cell is as it was just before it was made.
pub spec fn has_one_fewer(before: Experiment, after: Experiment) -> Bool {
  last = before.disturbances.last() else return false
  identical(before.disturbances, after.disturbances + [last])
    and after.time == last.time
    and after.gas == last.before
}

pub fn Experiment.is_damaged(self, site: Site) -> Bool {
  claim result == (@gas.cells[site] != run(@start, @time).cells[site])
  claim if not @is_touched() { not result }

  @gas.cells[site] != @undisturbed.cells[site]
}

pub fn Experiment.damaged_cells(self) -> Int {
  claim result == range_list(0, size).count(site => @gas.cells[site] != @undisturbed.cells[site])

  var damaged = 0
  for site in 0..size {
    if @is_damaged(site) { damaged += 1 }
  }

  damaged
}
