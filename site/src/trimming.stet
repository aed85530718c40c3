// Trimming a wall at the step where it was built, which rewrites the disturbances that are in
// place.
part of experiment

// Takes these sites out of any walls that no particle has bounced off yet. That leaves no trace, so
// it isn't a disturbance, and a wall that loses its last cell is gone.
pub fn Experiment.trim_walls(edit self, sites: [Site]) {
  claim @start == old @start and @time == old @time
  claim is_trimmed_within(old @gas, @gas, sites)
  claim are_trimmed_within(old @disturbances, @disturbances, sites)

  for site in sites {
    invariant are_trimmed_within(old @disturbances, @disturbances, sites)

    @trim_at(site)
  }
}

fn Experiment.trim_at(edit self, site: Site) {
  claim @start == old @start and @time == old @time
  claim is_trimmed_within(old @gas, @gas, [site])
  claim are_trimmed_within(old @disturbances, @disturbances, [site])

  wall = @find_trimmable_wall(site) else return
  forget_wall_from(edit @disturbances, wall, site)
  proof forgetting_keeps_course(old self, @disturbances, wall, site)
  @gas.open(site)
  if @disturbances[wall].is_empty() { _ = @disturbances.remove(wall) }
}

// The gas has been stepped with any wall that's older than a disturbance at another step.
fn Experiment.find_trimmable_wall(self, site: Site) -> Int? {
  claim if result is some(wall) { @can_trim(wall, site) }

  at = try @disturbances.find_last_where(made => made.time != @time or made.has_changed(site))
  if @disturbances[at].time == @time and @disturbances[at].kind == :wall { at } else { none }
}

// Has a wall, and each disturbance since, forget that this site was walled.
fn forget_wall_from(edit disturbances: List<Disturbance>, wall: Int, site: Site) {
  proved require 0 <= wall < disturbances.size and disturbances[wall].kind == :wall
  proved require every at in wall + 1..disturbances.size { not disturbances[at].has_changed(site) }
  claim has_forgotten(old disturbances, disturbances, wall, disturbances.size, site)

  for at in wall..disturbances.size { disturbances[at].forget_wall_at(site) }
}

// The rest of this file is only for the proofs.

// Some of these sites may have been opened, and nothing else has changed.
pub spec fn is_trimmed_within(before: Gas, after: Gas, sites: [Site]) -> Bool {
  after.cells == before.cells
    and after.bare_ground == before.bare_ground
    and every site in 0..size {
      after.ground[site] == before.ground[site] or (sites.has(site) and after.ground[site] != :wall)
    }
}

// None is new, and each still goes back to the gas before it was made, apart from the trimming.
pub spec fn are_trimmed_within(before: [Disturbance], after: [Disturbance], sites: [Site]) -> Bool {
  after.size <= before.size and every made in after {
    any was in before { is_trim_of(was, made, sites) }
  }
}

pub spec fn is_trim_of(was: Disturbance, made: Disturbance, sites: [Site]) -> Bool {
  made.kind == was.kind
    and made.time == was.time
    and is_trimmed_within(was.before, made.before, sites)
}

// This wall was the last to change the site, and it and all since were made at this step.
spec fn Experiment.can_trim(self, wall: Int, site: Site) -> Bool {
  0 <= wall < @disturbances.size
    and @disturbances[wall].kind == :wall
    and every at in wall..@disturbances.size {
      @disturbances[at].time == @time and @disturbances[at].has_changed(site) == (at == wall)
    }
}

// Those in `from..to` have lost the wall at this site, and the others are as they were.
spec fn has_forgotten(
  before: [Disturbance],
  after: [Disturbance],
  from: Int,
  to: Int,
  site: Site,
) -> Bool {
  after.size == before.size and every at, made in after {
    if from <= at < to {
      made.is_without_wall_at(before[at], site)
    } else {
      identical(made, before[at])
    }
  }
}

// The trimmed disturbances still lead from the start to the gas, once that has the site opened too.
proof fn forgetting_keeps_course(was: Experiment, trimmed: [Disturbance], wall: Int, site: Site) {
  spec untrimmed = was.disturbances

  require was.can_trim(wall, site)
  require has_forgotten(untrimmed, trimmed, wall, untrimmed.size, site)

  claim are_trimmed_within(untrimmed, trimmed, [site])
  claim every at, next in trimmed { next.before == course(was.start, trimmed[..at], next.time) }
  claim every at in wall + 1..trimmed.size { trimmed[at].before == trimmed[at - 1].after }
  claim trimmed[trimmed.size - 1].after == was.gas.opened(site)

  // No time has passed since the wall was built, so each disturbance began where the last ended.
  prove every at in wall + 1..untrimmed.size { untrimmed[at].before == untrimmed[at - 1].after }
  prove was.gas == untrimmed[untrimmed.size - 1].after
  prove untrimmed[wall].before.ground[site] != :wall
  prove untrimmed[wall].before.opened(site) == untrimmed[wall].before
  prove every at, made in trimmed { is_trim_of(untrimmed[at], made, [site]) }

  // They've all lost the same cell, so they still join up, and the wall begins where it did.
  prove every at in wall + 1..trimmed.size { trimmed[at].before == trimmed[at - 1].after }
  prove every at in 0..=wall { trimmed[at].before == untrimmed[at].before }
  prove every at in 0..=wall {
    course(was.start, trimmed[..at], untrimmed[at].time)
      == course(was.start, untrimmed[..at], untrimmed[at].time)
  }
}
