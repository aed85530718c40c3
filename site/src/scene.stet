// Draws the box: its particles, the haze of light around them, and its walls.
import browser
import graphics { Fragment, Frame, Texture }
import shading { Camera2d, Rgb, Rgba, Vec2, black, exp, mix, rgb, smoothstep, transparent, vec2 }
import ./plane { extent, nearest_center }
import ./snapshot { Snapshot }
import ./world { World }

const backdrop = rgb(0.002, 0.003, 0.008)
const rim_color = rgb(0.05, 0.065, 0.13)
const wall_color = rgb(0.42, 0.47, 0.6)

pub fn draw(world: World, canvas: HTMLCanvasElement) {
  var frame = Frame.new(canvas)
  gas = Snapshot(world)
  haze = draw_haze(edit frame, gas)

  // Dots that are smaller than a pixel would make moiré, so in a small window they're spread out.
  sharpness = smoothstep(1.5, 4.5, F32(frame.width) / extent.x)
  frame.render_to_screen(black, (edit pass) => pass.fill(pixel => {
    place = pixel.uv * extent
    if is_on_rim(place) { return rim_color }
    if gas.is_wall(nearest_center(place)) { return wall_color }

    dots =
      gas.light(place, distance => mix(0.45, smoothstep(0.52, 0.12, distance) * 1.15, sharpness))
    expose(backdrop + dots + haze.sample(pixel.uv).rgb() * 0.13)
  }))
}

// The rim's cells have a ragged edge, so a straight frame covers them.
fn is_on_rim(place: Vec2) -> Bool {
  min(min(place.x, place.y), min(extent.x - place.x, extent.y - place.y)) < 1.05
}

// The gas's light, blurred over a few cells.
fn draw_haze(edit frame: Frame, gas: Snapshot) -> Texture {
  flat = frame.render_to_texture(320, 232, transparent, (edit pass) => {
    pass.fill(pixel => gas.light(pixel.uv * extent, _ => 1))
  })

  across = blur(edit frame, flat, vec2(1, 0))
  blur(edit frame, across, vec2(0, 1))
}

fn blur(edit frame: Frame, source: Texture, along: Vec2) -> Texture {
  frame.render_to_texture(source.width, source.height, transparent, (edit pass) => {
    pass.fill_with_alpha(:replace, pixel => {
      var sum = transparent, weights: F32 = 0
      for tap in -6..=6 {
        weight = exp(F32(tap * tap) / -14)
        sum += source.sample(pixel.uv + along * F32(tap) / extent) * weight
        weights += weight
      }

      sum / weights
    })
  })
}

// Lets bright light level off gently, as it does on film.
fn expose(light: Rgb) -> Rgb { light.map(amount => 1 - exp(-amount)) }
