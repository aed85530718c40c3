// A magnifying glass, which shows single cells and the way that each particle is heading.
import gpu
import graphics { RenderPass }
import shading { Quad, Rgb, Vec2, abs, black, rgb, smoothstep }
import ./plane { extent, nearest_center, row_height, site_of }
import ./snapshot { Snapshot, wall_color }

const radius: F32 = 34
const shadow_width: F32 = 6
const zoom: F32 = 8

const brass = rgb(0.75, 0.52, 0.18)
const floor_color = rgb(0.006, 0.009, 0.022)
const damaged_floor_color = rgb(0.3, 0.04, 0.003)
const grid_color = rgb(0.025, 0.035, 0.075)

// Even plain gas is at least this bright under the glass.
const dimmest_particle = rgb(0.12, 0.15, 0.26)

pub fn draw(edit pass: RenderPass, gas: Snapshot, place: Vec2) {
  pass.draw_quads(
    gpu.Buffer.of([place]),
    :alpha,
    middle => Quad.square(middle, radius + shadow_width),
    (pixel, middle) => {
      offset = pixel.position_2d() - middle
      outside = offset.length() - radius
      rim = brass * (0.7 - 0.4 * (offset.x + offset.y) / radius)
      color = magnified(gas, middle + offset / zoom).mix(rim, smoothstep(-1.3, -0.9, outside))
      shadow = smoothstep(shadow_width, 0, outside).powi(2)
      color.mix(black, smoothstep(-0.4, 0, outside)).with_alpha(shadow)
    },
  )
}

fn magnified(gas: Snapshot, place: Vec2) -> Rgb {
  if not (0 < place.x < extent.x and 0 < place.y < extent.y) { return wall_color * 0.5 }

  center = nearest_center(place)
  var floor = floor_color
  if gas.is_marked(site_of(center)) { floor = damaged_floor_color }
  if gas.is_wall(site_of(center)) { floor = wall_color * 0.5 }

  grid = smoothstep(0.45, 0.49, hexagon_size(place - center))
  particles = gas.light(place, (color, offset) => color.max(dimmest_particle) * dart(offset))
  floor.mix(grid_color, grid) + particles
}

// Half the width of the hexagon that passes through this offset from its center.
fn hexagon_size(offset: Vec2) -> F32 {
  max(abs(offset.x), abs(offset.x) / 2 + abs(offset.y) * row_height)
}

// This is 1.0 inside an arrowhead that points along x, and 0.0 outside it.
fn dart(offset: Vec2) -> F32 {
  beyond_side = abs(offset.y) - (0.27 - offset.x) * 0.34
  beyond_tail = -0.08 - offset.x - abs(offset.y) * 0.5
  smoothstep(0.025, -0.025, max(beyond_side, beyond_tail))
}
