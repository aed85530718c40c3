// A cat, in a box as usual.
import shading { Vec2, abs, cos, vec2 }
import ../ink { Ink }
import ../shapes { distance_to_line, oval }

const whisker_tips: List<Vec2> = [vec2(1.46, 0.14), vec2(1.5, 0.46), vec2(1.38, 0.78)]

pub fn ink_at(point: Vec2) -> Ink? {
  at = vec2(abs(point.x), point.y)
  eye(at) else muzzle(at) else head(at) else ear(at)
}

fn eye(at: Vec2) -> Ink? {
  center = vec2(0.42, 0.02)
  edge = oval(at, center, vec2(0.24, 0.17), tilt: -0.25)
  if edge > 1.18 { return none }
  if edge > 1 or oval(at, center, vec2(0.055, 0.16)) < 1 { return :plain }
  if edge > 0.7 { :lime } else { :lemon }
}

fn muzzle(at: Vec2) -> Ink? {
  if 0.26 < at.y < 0.4 - at.x { return :pink }

  is_mouth = at.y > 0.38 and abs((at - vec2(0.15, 0.4)).length() - 0.15) < 0.018
  if is_mouth { return :plain }
  is_whisker =
    whisker_tips.any(tip => distance_to_line(at, vec2(0.44, 0.36 + tip.y * 0.2), tip) < 0.013)
  if is_whisker or oval(at, vec2(0.08, 0.48), vec2(0.3, 0.22)) < 1 { :white } else { none }
}

fn head(at: Vec2) -> Ink? {
  edge = oval(at, vec2(0, 0.18), vec2(1.02, 0.73))
  if edge > 1 { return none }

  is_stripe = cos(at.x.atan2(0.18 - at.y) * 15) > 2.5 - edge * 2.6
  if is_stripe { :cyan } else { :blue }
}

fn ear(at: Vec2) -> Ink? {
  from_tip = at - vec2(0.86, -0.94)
  depth = min(from_tip.dot(vec2(-0.99, 0.08)), from_tip.dot(vec2(0.6, 0.8)))
  if depth < 0 or at.y > 0 { return none }
  if depth < 0.09 { :violet } else { :pink }
}
