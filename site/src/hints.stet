// What to tell someone who's working the apparatus for themselves.
import ./world { World }

pub fn hint(world: World) -> Text {
  if world.destination is some(step) {
    return "The gas is running to step {step.with_commas()} by its own rules, to undo what was done there."
  }

  if world.lever != 0 { return while_running(world) }
  if world.experiment.time == 0 { at_start(world) } else { away_from_start(world) }
}

fn while_running(world: World) -> Text {
  if world.log.latest().damaged_cells > 0 {
    "A cell is damaged wherever it differs from a twin box that nobody has touched."
  } else if world.clock * F64(world.lever) < 0 {
    "Each collision is being undone in turn. Nothing was recorded."
  } else {
    "The particles hop and collide, and carry the ink away with them."
  }
}

fn away_from_start(world: World) -> Text {
  way = if world.clock > 0 { "backward" } else { "forward" }
  if world.experiment.is_touched() {
    "You've disturbed the gas. Run time {way}, and see how much of the picture returns."
  } else if world.turning_point.is_at(world.experiment.time) {
    "This is your turning point. Nudge a particle, build a wall, or leave it be. Then run time {way}."
  } else {
    "Time is standing still. Nudge a particle, build a wall, or leave it be. Then run time {way}."
  }
}

fn at_start(world: World) -> Text {
  now = world.log.latest()
  particles = now.particles.with_commas()
  has_run = world.experiment.steps_taken > 0
  has_come_back = world.experiment.has_run_since_disturbed() and now.damaged_cells == 0
  if world.disturbed_at() == 0 and not has_come_back {
    "You've disturbed the start itself. Run time either way to watch the damage grow."
  } else if not has_run and world.picture == :blank and not world.is_hand_drawn {
    "Draw something with the pen, and then run time forward."
  } else if not has_run {
    "The picture is only ink on {particles} particles. Run time forward to let them go."
  } else if now.damaged_cells == 0 {
    "All {particles} particles are back where they began, bit for bit."
  } else if now.damaged_share() > 0.85 {
    "The damage had time to reach nearly everything. Press Take back, and turn around sooner."
  } else {
    "{now.damaged_cells.with_noun("cell", "cells")} came back wrong. Return to {source_of_damage(world)} to watch the damage shrink."
  }
}

// Another turning point may have been typed since the gas was disturbed.
fn source_of_damage(world: World) -> Text {
  match world.disturbed_at() {
    some(step) if not world.turning_point.is_at(step) => "step {step.with_commas()}"
    else => "the turning point"
  }
}
