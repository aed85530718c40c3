// A butterfly, for the effect that bears its name.
import shading { Vec2, abs, cos, vec2 }
import ../ink { Ink }
import ../shapes { distance_to_line, oval }

pub fn ink_at(point: Vec2) -> Ink? {
  at = vec2(abs(point.x), point.y)
  if oval(at, vec2(0, 0.14), vec2(0.075, 0.46)) < 1 { return :lemon }
  if oval(at, vec2(0, -0.39), vec2(0.09, 0.09)) < 1 { return :white }
  if oval(at, vec2(0.24, -0.82), vec2(0.045, 0.045)) < 1 { return :lemon }
  if distance_to_line(at, vec2(0.03, -0.45), vec2(0.24, -0.82)) < 0.014 { return :white }
  forewing(at) else hindwing(at)
}

fn forewing(at: Vec2) -> Ink? {
  angle = at.y.atan2(at.x)
  edge = oval(at, vec2(0.78, -0.38), vec2(0.76, 0.4), tilt: -0.48) + cos(angle * 22) * 0.015
  if edge > 1.07 { return none }
  if edge > 1 { return :plain }
  if edge > 0.93 { return :white }

  spot = (at - vec2(1.08, -0.55)).length()
  if spot < 0.07 { return :pink }
  if spot < 0.14 { return :lemon }
  is_vein = cos(angle * 22) > 0.95
  if spot < 0.18 or is_vein { return :plain }
  if at.length() < 0.62 { :cyan } else if at.length() < 1.05 { :blue } else { :violet }
}

fn hindwing(at: Vec2) -> Ink? {
  angle = at.y.atan2(at.x)
  edge = oval(at, vec2(0.58, 0.42), vec2(0.58, 0.39), tilt: 0.65) + cos(angle * 18) * 0.035
  if edge > 1 { return none }
  if edge > 0.92 { return :white }

  spot = (at - vec2(0.72, 0.54)).length()
  if spot < 0.1 { return :cyan }
  is_vein = cos(angle * 18) > 0.95
  if spot < 0.14 or is_vein { return :plain }
  if at.length() < 0.6 { :violet } else { :pink }
}
