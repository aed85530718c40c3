// The turning point: how far from the start the lever springs back, on either side.

// What can be typed as a turning point. A disturbance may still move it farther out.
pub type TypedSteps = Int where 1 <= it <= 2000

// By this step a picture is haze, yet a nudge won't have time to spoil all of it on the way back.
pub const usual_turning_point = 80

// `typed` is the last number that was typed, which a new run goes back to.
pub type TurningPoint { pub readonly steps: Int, pub readonly typed: TypedSteps }
  // It's never at the start.
  claim @steps > 0

pub fn TurningPoint.new(typed: TypedSteps) -> TurningPoint { TurningPoint { steps: typed, typed } }

pub fn TurningPoint.is_at(self, step: Int) -> Bool { step.abs() == @steps }

// The lever stops at the start anyway, so step 0 leaves it where it is.
pub fn TurningPoint.move_to(edit self, step: Int) {
  if step != 0 { @steps = step.abs() }
}

pub fn TurningPoint.reset(edit self) { @steps = @typed }

// The page writes 2,000 with a comma, so one is allowed, but only in its proper place.
pub fn parse_turning_point(typed: Str) -> TypedSteps? {
  text = typed.trim()
  steps = try text.replace(",", "").to_int()
  if text.has(',') and text != steps.with_commas() { return none }
  TypedSteps.of(steps)
}
