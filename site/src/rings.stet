// One particle in a hundred thousand is hard to spot, so a ring closes in on each that's nudged.
import gpu
import graphics { RenderPass }
import shading { Quad, Vec2, abs, exp, gray, smoothstep }

const lifetime: F32 = 6

// `age` is in seconds.
pub data Ring { center: Vec2, age: F32 = 0 }

pub fn Ring.has_faded(self) -> Bool { @age > lifetime }

fn Ring.radius(self) -> F32 { 4 + 30 * exp(@age * -5) }

pub fn draw(edit pass: RenderPass, rings: [Ring]) {
  pass.draw_quads(
    gpu.Buffer.of(rings),
    :alpha,
    ring => Quad.square(ring.center, ring.radius() + 3),
    (pixel, ring) => {
      // The line is white with a dark border, so that it shows against any gas.
      off_line = abs((pixel.position_2d() - ring.center).length() - ring.radius())
      opacity = smoothstep(3, 0.8, off_line) * smoothstep(lifetime, lifetime - 2, ring.age)
      gray(smoothstep(0.6, 0.25, off_line)).with_alpha(opacity)
    },
  )
}
