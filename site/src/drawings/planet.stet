// A ringed planet, with a moon and some stars.
import shading { Vec2, abs, direction, sin, sqrt, vec2 }
import ../ink { Ink }
import ../shapes { oval }

const tilt = -0.3

const bands: List<Ink> = [
  :violet, :blue, :cyan, :blue, :white, :cyan, :green, :cyan, :blue, :violet,
]

const stars: List<Vec2> = [
  vec2(-0.68, -0.8), vec2(-1.42, -0.1), vec2(1.36, 0.3), vec2(0.98, 0.68), vec2(0.82, -0.82),
  vec2(-0.72, 0.82),
]

pub fn ink_at(at: Vec2) -> Ink? {
  level = at.rotate(direction(-tilt))

  // The rings pass in front of the globe below its equator, and behind it above.
  planet = if level.y > 0 { rings(level) else globe(level) } else { globe(level) else rings(level) }
  planet else sky(at)
}

fn globe(at: Vec2) -> Ink? {
  if at.length() > 0.76 { return none }
  if at.length() > 0.73 { return :plain }

  latitude = at.y + at.x * at.x * 0.22 + sin(at.x * 9 + at.y * 7) * 0.014
  bands.get(((latitude + 0.73) * 6.8).to_int_clamped(0, 9))
}

fn rings(at: Vec2) -> Ink? {
  reach = oval(at, Vec2.zero(), vec2(1.56, 0.44))
  if not (0.6 < reach < 1.04) { return none }
  if 0.64 < reach < 0.8 { :pink } else if 0.85 < reach < 1 { :lemon } else { :plain }
}

fn sky(at: Vec2) -> Ink? {
  is_moon = (at - vec2(-1.16, -0.6)).length() < 0.24 and (at - vec2(-1.05, -0.66)).length() > 0.2
  is_star = stars.any(star => sqrt(abs(at.x - star.x)) + sqrt(abs(at.y - star.y)) < 0.36)
  if is_moon or is_star { :white } else { none }
}
