// Newton's apple, among blossoms.
import shading { Vec2, abs, cos, exp, vec2 }
import ../ink { Ink }
import ../shapes { distance_to_line, oval }

pub fn ink_at(at: Vec2) -> Ink? {
  left = blossom(at, vec2(-1.22, -0.5), 0.3) else blossom(at, vec2(-1.2, 0.56), 0.21)
  right = blossom(at, vec2(1.26, -0.62), 0.2) else blossom(at, vec2(1.22, 0.6), 0.28)
  fruit(at) else stalk(at) else left else right
}

// The fruit is an oval that narrows toward its base, with a dimple at each end.
fn fruit(at: Vec2) -> Ink? {
  dimple = exp(abs(at.x) * -7) * (if at.y < 0.15 { 0.26 } else { 0.11 })
  edge = oval(at, vec2(0, 0.15), vec2(0.87 - at.y * 0.13, 0.79)) + dimple
  if edge > 1 { return none }

  is_shine = 0.72 < edge < 0.84 and (at - vec2(-0.56, -0.16)).length() < 0.25
  if is_shine { return :white }
  from_light = (at - vec2(-0.36, -0.1)).length()
  if from_light < 0.42 { :lemon } else if from_light < 0.98 { :lime } else { :green }
}

fn stalk(at: Vec2) -> Ink? {
  if distance_to_line(at, vec2(0, -0.42), vec2(-0.08, -0.84)) < 0.035 { return :violet }

  // The leaf is where two circles overlap.
  is_leaf = max((at - vec2(0.42, -0.47)).length(), (at - vec2(0.22, -1.07)).length()) < 0.45
  is_vein = distance_to_line(at, vec2(0.02, -0.67), vec2(0.5, -0.83)) < 0.012
  if is_vein { :lemon } else if is_leaf { :green } else { none }
}

fn blossom(at: Vec2, center: Vec2, radius: F32) -> Ink? {
  offset = (at - center) / radius
  petal = 0.5 + 0.5 * abs(cos(offset.y.atan2(offset.x) * 2.5 + center.y))
  if offset.length() > petal { return none }
  if offset.length() < 0.2 {
    :lemon
  } else if offset.length() < petal * 0.52 {
    :white
  } else {
    :pink
  }
}
