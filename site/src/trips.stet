// Taking a disturbance back, and the trip to the step where it was made.
part of world

pub fn World.can_take_back(self) -> Bool { @experiment.is_touched() and @destination is none }

// Sets off on a trip to the step of the last disturbance, or undoes it at once if that's this step.
pub fn World.take_back(edit self) {
  require @can_take_back()
  claim if old @disturbed_at() == old @experiment.time {
    has_taken_back(old self, self)
  } else {
    identical(@experiment, old @experiment)
      and @destination == @disturbed_at()
      and @lever == (if @destination is some(end) and end > @experiment.time { 3 } else { -3 })
  }

  step = @disturbed_at() else panic("one is required")
  if step == @experiment.time { return @end_trip() }
  @destination = step
  @lever = if step > @experiment.time { 3 } else { -3 }
}

fn World.end_trip(edit self) {
  claim has_taken_back(old self, self)

  @set_lever(0)
  @finish_stroke()
  @experiment.take_back()
  @log.record(@experiment)
  @count_change_and_turn_here()
}

spec fn has_taken_back(before: World, after: World) -> Bool {
  has_one_fewer(before.experiment, after.experiment)
    and after.lever == 0
    and after.destination is none
    and has_turned_here(before, after)
}

pub fn World.cancel_trip(edit self) {
  claim @lever == (if old @destination is none { old @lever } else { 0 })
  claim identical(self, World { ..old self, lever: @lever, destination: none })

  if @destination is not none { @set_lever(0) }
}
