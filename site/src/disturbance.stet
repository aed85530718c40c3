// A nudge, a wall or an erasure, with just enough remembered to undo it.
import ./cell { Ground, count }
import ./gas { Gas, Spot }
import ./lattice { Site, size }

pub table Kind | phrase: Str {
  nudge        | "a nudge"
  wall         | "a wall"
  erasure      | "an erasure"
}

// A wall and an erasure are made alike, by a stroke, and differ only in the ground that they leave.
pub type StrokeKind = Kind where it != :nudge

pub fn would_change(kind: StrokeKind, gas: Gas, site: Site) -> Bool {
  if kind == :wall { gas.ground[site] != :wall } else { gas.has_built_wall(site) }
}

// `steps_taken` is the experiment's own count, as it stood when this was made or last grew.
// `before` and `after` are the whole gas on either side of it, and exist only in the proofs.
pub type Disturbance {
  pub readonly kind: Kind,
  pub readonly time: Int,
  pub readonly steps_taken: Int,
  replaced: Map<Site, Spot> = Map(),
  pub readonly before: ProofOnly<Gas>,
  pub readonly after: ProofOnly<Gas>,
}
  // It remembers what was in each cell that it changed, and nothing of any other.
  claim every site: Site {
    @replaced.get(site)
      == (if @after.at(site) == @before.at(site) { none } else { some(@before.at(site)) })
  }
  claim @after.bare_ground == @before.bare_ground
  claim @kind == :nudge or @after.cells == @before.cells
  // A stroke that grows never changes a cell twice.
  claim @kind == :nudge
    or every site, _ in @replaced { (@after.ground[site] == :wall) == (@kind == :wall) }

// One that hasn't changed anything yet.
pub fn Disturbance.new(kind: Kind, time: Int, steps_taken: Int, gas: Gas) -> Disturbance {
  Disturbance { kind, time, steps_taken, before: proof_only(gas), after: proof_only(gas) }
}

pub fn Disturbance.has_changed(self, site: Site) -> Bool { @replaced.has(site) }

pub fn Disturbance.is_empty(self) -> Bool {
  claim result == (@after == @before)

  @replaced.is_empty()
}

// Returns false, and does nothing, if no particle at this site can turn.
pub fn Disturbance.nudge(edit self, edit gas: Gas, site: Site) -> Bool {
  proved require @kind == :nudge and gas == @before and gas == @after

  was = gas.at(site)
  if not gas.nudge(site) { return false }
  @replaced[site] = was
  @after = proof_only(gas)
  true
}

// Makes a wall or an erasure cover these sites too.
pub fn Disturbance.extend(edit self, edit gas: Gas, sites: [Site], steps_taken: Int) {
  proved require @kind != :nudge and gas == @after
  claim gas == @after and (@kind, @time, @before) == old (@kind, @time, @before)
  claim is_stroked_at(old gas, gas, @kind, sites)

  @steps_taken = steps_taken
  for site in sites {
    if not would_change(@kind, gas, site) { continue }
    @replaced[site] = gas.at(site)
    if @kind == :wall { gas.build_wall(site) } else { gas.open(site) }
    @after = proof_only(gas)
  }
}

// These sites have become walls, or for an erasure have their bare ground. Every particle and all
// the other ground is as it was.
pub spec fn is_stroked_at(before: Gas, after: Gas, kind: Kind, sites: [Site]) -> Bool {
  after.cells == before.cells
    and after.bare_ground == before.bare_ground
    and every site in 0..size {
      stroked = if kind == :wall { Ground.wall } else { before.bare_ground[site] }
      after.ground[site] == (if sites.has(site) { stroked } else { before.ground[site] })
    }
}

// Makes it as if the wall at this site had never been built, either by this or just before it.
pub fn Disturbance.forget_wall_at(edit self, site: Site) {
  proved require @kind == :wall or not @has_changed(site)
  claim @is_without_wall_at(old self, site)

  if @replaced.swap_remove(site) is none { @before = proof_only(@before.opened(site)) }
  @after = proof_only(@after.opened(site))
}

pub spec fn Disturbance.is_without_wall_at(self, was: Disturbance, site: Site) -> Bool {
  (@kind, @time) == (was.kind, was.time)
    and @before == was.before.opened(site)
    and @after == was.after.opened(site)
    and (was.has_changed(site) or @is_empty() == was.is_empty())
}

// The gas has to have been stepped back to just how this left it.
pub fn Disturbance.undo(self, edit gas: Gas) {
  proved require gas == @after
  claim gas == @before

  for site, spot in @replaced { gas.put(site, spot) }
}

// How many of these are walls with a cell that no later erasure has opened.
pub fn count_standing_walls(disturbances: [Disturbance]) -> Int {
  claim result == standing_walls(disturbances)

  var is_erased = List.filled(size, false), standing = 0
  for at, made in reverse disturbances {
    invariant standing == standing_walls(disturbances[at..])
    invariant is_erased.size == size
    invariant every site: Site { is_erased[site] == is_erased_by(disturbances[at..], site) }

    if made.kind == :erasure {
      for site, _ in made.replaced { is_erased[site] = true }
    } else if made.kind == :wall and made.replaced.any((site, _) => not is_erased[site]) {
      standing += 1
    }
  }

  standing
}

pub spec fn standing_walls(disturbances: [Disturbance]) -> Int {
  claim result >= 0
  claim if disturbances.last() is some(last) and last.kind == :wall and last.after != last.before {
    result > 0
  }

  first = disturbances.first() else return 0
  later = disturbances[1..]
  has_cell_left = any site: Site { first.has_changed(site) and not is_erased_by(later, site) }
  standing_walls(later) + (if first.kind == :wall and has_cell_left { 1 } else { 0 })
}

spec fn is_erased_by(disturbances: [Disturbance], site: Site) -> Bool {
  any made in disturbances { made.kind == :erasure and made.has_changed(site) }
}
