// Measurements of the gas, for the readouts and the chart. Nothing here affects how it moves.
import ./cell { Cell, slot }
import ./experiment { Experiment }
import ./lattice

// Mixing is judged in patches of this many columns and rows.
const patch_size = 12
const patches_across = lattice.columns / patch_size + 1
const patches = patches_across * (lattice.rows / patch_size + 1)
const slot_values = 16

// The logbook forgets what's more than this many steps old.
const logged_steps = 720

// `steps_taken` is the experiment's own count, as it stood when this was read.
pub data Reading {
  steps_taken: Int,
  particles: Int,
  damaged_cells: Int,
  mixing: F64,
  fingerprint: u32,
}

fn Reading.new(experiment: Experiment) -> Reading {
  claim result.is_true_of(experiment)

  Reading {
    steps_taken: experiment.steps_taken,
    particles: experiment.gas.particles(),
    damaged_cells: experiment.damaged_cells(),
    mixing: mixing(experiment.gas.cells),
    fingerprint: fingerprint(experiment.gas.cells),
  }
}

pub spec fn Reading.is_true_of(self, experiment: Experiment) -> Bool {
  (cells, undisturbed) = (experiment.gas.cells, experiment.undisturbed.cells)
  @steps_taken == experiment.steps_taken
    and @particles == cells.sum(cell.count)
    and @damaged_cells
      == range_list(0, lattice.size).count(site => cells[site] != undisturbed[site])
    and @fingerprint == fingerprint(cells)
}

pub fn Reading.damaged_share(self) -> F64 { F64(@damaged_cells) / F64(lattice.size) }

pub type Logbook { pub readonly first: Reading, pub readonly recent: List<Reading> }

pub fn Logbook.new(experiment: Experiment) -> Logbook {
  claim result.latest().is_true_of(experiment)

  first = Reading(experiment)
  Logbook { first, recent: [first] }
}

pub fn Logbook.latest(self) -> Reading { @recent.last() else @first }

// Takes a reading, which replaces the last one if no step has been taken since.
pub fn Logbook.record(edit self, experiment: Experiment) {
  claim @latest().is_true_of(experiment)

  now = experiment.steps_taken
  @recent.retain(reading => now - logged_steps <= reading.steps_taken < now)
  @recent.push(Reading(experiment))
}

// A checksum that any change to a single cell is sure to alter.
fn fingerprint(cells: [Cell]) -> u32 {
  var hash: u32 = 0
  for particles in cells { hash = (hash ^ (hash >> 15) ^ particles) *% 0x2c1b3c6d }
  hash
}

// The entropy of the inks within each patch, over their entropy in the whole box. It's 0.0 if every
// patch has just one ink, and 1.0 if they all have the same blend.
fn mixing(cells: [Cell]) -> F64 {
  var whole_box = [0; slot_values], within_patches = 0.0
  for patch in tally_patches(cells).chunks(slot_values) {
    within_patches += entropy(patch[cell.no_ink..])
    for ink, tally in patch { whole_box[ink] += tally }
  }

  overall = entropy(whole_box[cell.no_ink..])
  if overall == 0 { 1 } else { within_patches / overall }
}

// For each patch in turn, how many of its slots hold each value.
fn tally_patches(cells: [Cell]) -> List<Int> {
  var tallies = List.filled(patches * slot_values, 0)
  for site in 0..lattice.size {
    (row, column) = (lattice.row_of(site), lattice.halves_of(site) / 2)
    patch = row / patch_size * patches_across + column / patch_size
    for heading in 0..6 {
      tallies[patch * slot_values + slot(cells[site], heading)] += 1
    }
  }

  tallies
}

fn entropy(tallies: [Int]) -> F64 {
  total = F64(tallies.sum())
  var sum = 0.0
  for tally in tallies {
    if tally > 0 { sum += F64(tally) * (total / F64(tally)).ln() }
  }

  sum
}
