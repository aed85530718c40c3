// The results of the trials so far, which outlast any one run.
import csv
import fields
import ./disturbance { count_standing_walls, standing_walls }
import ./lattice
import ./world { World }

const kept_rows = 20

// `steps` is how far from the start the farthest disturbance was.
pub data Trial {
  number: Int,
  picture: Text,
  nudges: Int,
  walls: Int,
  steps: Int,
  damaged_cells: Int,
}

pub Trial is fields.Fields

fn Trial.new(number: Int, world: World) -> Trial {
  proved require world.experiment.time == 0 and world.experiment.is_touched()
  claim result.number == number and result.is_true_of(world)

  made = world.experiment.disturbances
  Trial {
    number,
    picture: if world.is_hand_drawn { "Drawing" } else { world.picture.label },
    nudges: made.count(one => one.kind == :nudge),
    walls: count_standing_walls(made),
    steps: made.map(one => one.time.abs()).max() else panic("one is required"),
    damaged_cells: world.log.latest().damaged_cells,
  }
}

// The damage is counted against the gas that the run began with, and not by the twin or the
// logbook.
spec fn Trial.is_true_of(self, world: World) -> Bool {
  (cells, start) = (world.experiment.gas.cells, world.experiment.start.cells)
  made = world.experiment.disturbances
  @damaged_cells == range_list(0, lattice.size).count(site => cells[site] != start[site])
    and @nudges == made.count(one => one.kind == :nudge)
    and @walls == standing_walls(made)
    and (every one in made { one.time.abs() <= @steps })
    and (any one in made { one.time.abs() == @steps })
}

// `count` includes the rows that have been dropped for being too old.
// `changes_recorded` is the world's count of changes, as it stood when the last row was added.
pub type Trials {
  pub readonly rows: List<Trial> = [],
  pub readonly count: Int = 0,
  changes_recorded: Int = 0,
}
  // The rows are the newest 20, numbered in order.
  claim @rows.size == min(@count, 20)
  claim every place, row in @rows { row.number == @count - @rows.size + place + 1 }
  // No row ever changes.
  claim every method {
    every row in @rows { row.number > old @count or (old @rows).has(row) }
  }

pub fn Trials.new() -> Trials { Trials {} }

// Who or what is moving time.
pub type Driver = person | lecturer | trip

// Which arrivals add a row. The driver has just moved time on from step `from`.
pub fn Trials.is_row_due(self, world: World, from: Int, driver: Driver) -> Bool {
  has_arrived = from != 0 and world.experiment.time == 0
  is_new = world.changes != @changes_recorded
  driver == :person and has_arrived and world.experiment.is_touched() and is_new
}

// Adds a row for a disturbed gas that has arrived at the start.
pub fn Trials.record(edit self, world: World) {
  proved require world.experiment.time == 0 and world.experiment.is_touched()
  claim @count == old @count + 1 and @rows.last() is some(row) and row.is_true_of(world)

  // The same trial can't get a second row.
  claim every from: Int { not @is_row_due(world, from, :person) }

  @count += 1
  @rows.push(Trial(@count, world))
  if @rows.size > kept_rows { _ = @rows.remove(0) }
  @changes_recorded = world.changes
}

// A row that's been cleared doesn't come due again.
pub fn Trials.clear(edit self) { (@rows, @count) = ([], 0) }

pub fn Trials.to_csv(self) -> Text {
  var writer = csv.Writer.for_people(',')
  writer.write_row(["Trial", "Picture", "Nudges", "Walls", "Steps", "Damaged cells"])
  for row in @rows {
    writer.write_row([
      "{row.number}",
      row.picture,
      "{row.nudges}",
      "{row.walls}",
      "{row.steps}",
      "{row.damaged_cells}",
    ])
  }

  writer.take_text()
}
