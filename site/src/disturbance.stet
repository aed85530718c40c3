// A nudge, a wall or an erasure, with just enough remembered to undo it.
import ./cell { count }
import ./gas { Gas, Spot }
import ./lattice { Site, size }

pub table Kind | phrase: Str {
  nudge        | "a nudge"
  wall         | "a wall"
  erasure      | "an erasure"
}

// `before` and `after` are the whole gas on either side of it, and exist only in the proofs.
pub type Disturbance {
  pub readonly kind: Kind,
  pub readonly time: Int,
  replaced: Map<Site, Spot> = Map(),
  pub readonly before: ProofOnly<Gas>,
  pub readonly after: ProofOnly<Gas>,
}
  // It remembers what was in each cell that it changed, and nothing of any other.
  claim every site: Site {
    @replaced.get(site)
      == (if @after.at(site) == @before.at(site) { none } else { some(@before.at(site)) })
  }
  // A stroke that grows never changes a cell twice.
  claim @kind == :nudge
    or every site, _ in @replaced { (@after.ground[site] == :wall) == (@kind == :wall) }

// One that hasn't changed anything yet.
pub fn Disturbance.new(kind: Kind, time: Int, gas: Gas) -> Disturbance {
  Disturbance { kind, time, before: proof_only(gas), after: proof_only(gas) }
}

pub fn Disturbance.has_changed(self, site: Site) -> Bool { @replaced.has(site) }

pub fn Disturbance.is_empty(self) -> Bool { @replaced.is_empty() }

// Returns false, and does nothing, if no particle at this site can turn.
pub fn Disturbance.nudge(edit self, edit gas: Gas, site: Site) -> Bool {
  proved require @kind == :nudge and gas == @before and gas == @after

  was = gas.at(site)
  if not gas.nudge(site) { return false }
  @replaced[site] = was
  @after = proof_only(gas)
  true
}

pub fn Disturbance.build_wall(edit self, edit gas: Gas, sites: [Site]) {
  proved require @kind == :wall and gas == @after
  claim gas == @after and (@kind, @time, @before) == old (@kind, @time, @before)
  claim is_walled_at(old gas, gas, sites)

  for site in sites {
    if gas.ground[site] == :wall { continue }
    @replaced[site] = gas.at(site)
    gas.build_wall(site)
    @after = proof_only(gas)
  }
}

// These sites have become walls, and every particle and all the other ground is as it was.
pub spec fn is_walled_at(before: Gas, after: Gas, sites: [Site]) -> Bool {
  after.cells == before.cells and every site in 0..size {
    after.ground[site] == (if sites.has(site) { :wall } else { before.ground[site] })
  }
}

pub fn Disturbance.erase(edit self, edit gas: Gas, sites: [Site]) {
  proved require @kind == :erasure and gas == @after

  for site in sites {
    if not gas.has_built_wall(site) { continue }
    @replaced[site] = gas.at(site)
    gas.open(site)
    @after = proof_only(gas)
  }
}

// Makes it as if the wall at this site had never been built, either by this or just before it.
pub fn Disturbance.forget_wall_at(edit self, site: Site) {
  proved require @kind == :wall or not @has_changed(site)

  if @replaced.swap_remove(site) is none { @before = proof_only(@before.opened(site)) }
  @after = proof_only(@after.opened(site))
}

// The gas has to have been stepped back to just how this left it.
pub fn Disturbance.undo(self, edit gas: Gas) {
  proved require gas == @after
  claim gas == @before

  for site, spot in @replaced { gas.put(site, spot) }
}

// How many of these are walls with a cell that no later erasure has opened.
pub fn count_standing_walls(disturbances: [Disturbance]) -> Int {
  var is_erased = List.filled(size, false), standing = 0
  for made in reverse disturbances {
    if made.kind == :erasure {
      for site, _ in made.replaced { is_erased[site] = true }
    } else if made.kind == :wall and made.replaced.any((site, _) => not is_erased[site]) {
      standing += 1
    }
  }

  standing
}
