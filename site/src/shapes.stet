// Simple shapes, each of which says how far a point is from it.
import shading { Vec2, direction, saturate }

// This is 0.0 at the oval's center and 1.0 on its outline. `tilt` turns it clockwise, in radians.
pub fn oval(at: Vec2, center: Vec2, radii: Vec2, tilt: F32 = 0) -> F32 {
  ((at - center).rotate(direction(-tilt)) / radii).length()
}

pub fn distance_to_line(at: Vec2, from: Vec2, to: Vec2) -> F32 {
  along = saturate((at - from).dot(to - from) / max((to - from).length_squared(), 1e-9))
  (at - from.mix(to, along)).length()
}
