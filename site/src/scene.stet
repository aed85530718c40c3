// Draws the box: its particles, the haze of light around them, its walls and its damage.
import browser
import graphics { Fragment, Frame, Texture }
import shading { Camera2d, Rgb, Rgba, Vec2, black, exp, mix, rgb, smoothstep, transparent, vec2 }
import ./damage
import ./lens
import ./plane { extent, nearest_center, site_at, site_of }
import ./rings
import ./snapshot { Snapshot, wall_color }
import ./world { World }

const backdrop = rgb(0.002, 0.003, 0.008)
const rim_color = rgb(0.05, 0.065, 0.13)

pub fn draw(world: World, marks_damage: Bool, lens_place: Vec2?, canvas: HTMLCanvasElement) {
  var frame = Frame.new(canvas)
  gas = Snapshot(world, marks_damage)
  haze = draw_haze(edit frame, gas)
  pixels_per_cell = F32(frame.width) / extent.x
  frame.render_to_screen(black, (edit pass) => {
    pass.camera = Camera2d { top_left: Vec2.zero(), size: extent }
    pass.fill(pixel => color_at(pixel.position_2d(), gas, haze.sample(pixel.uv), pixels_per_cell))
    rings.draw(edit pass, world.rings)
    if lens_place is some(place) { lens.draw(edit pass, gas, place) }
  })
}

fn color_at(place: Vec2, gas: Snapshot, haze: Rgba, pixels_per_cell: F32) -> Rgb {
  center = nearest_center(place)
  if is_on_rim(place) { return rim_color }
  if gas.is_wall(site_of(center)) { return wall_color }

  dots = gas.light(place, (color, offset) => color * dot(offset, pixels_per_cell))
  var light = backdrop + dots + haze.rgb() * 0.13
  if gas.is_marked(site_of(center)) {
    light = damage.marked(light, haze.a, (place - center).length())
  }

  expose(light)
}

// Dots that are smaller than a pixel would make moiré, so in a small window they're spread out.
fn dot(offset: Vec2, pixels_per_cell: F32) -> F32 {
  mix(0.45, smoothstep(0.52, 0.12, offset.length()) * 1.15, smoothstep(1.5, 4.5, pixels_per_cell))
}

// The rim's cells have a ragged edge, so a straight frame covers them.
fn is_on_rim(place: Vec2) -> Bool {
  min(min(place.x, place.y), min(extent.x - place.x, extent.y - place.y)) < 1.05
}

// The gas's light, blurred over a few cells. Its alpha is the share of those that are marked.
fn draw_haze(edit frame: Frame, gas: Snapshot) -> Texture {
  flat = frame.render_to_texture(320, 232, transparent, (edit pass) => {
    pass.fill_with_alpha(:replace, pixel => {
      place = pixel.uv * extent
      gas
        .light(place, (color, _) => color)
        .with_alpha(if gas.is_marked(site_at(place)) { 1 } else { 0 })
    })
  })

  across = blur(edit frame, flat, vec2(1, 0))
  blur(edit frame, across, vec2(0, 1))
}

fn blur(edit frame: Frame, source: Texture, along: Vec2) -> Texture {
  frame.render_to_texture(source.width, source.height, transparent, (edit pass) => {
    pass.fill_with_alpha(:replace, pixel => {
      var sum = transparent, weights: F32 = 0
      for tap in -6..=6 {
        weight = exp(F32(tap * tap) / -14)
        sum += source.sample(pixel.uv + along * F32(tap) / extent) * weight
        weights += weight
      }

      sum / weights
    })
  })
}

// Lets bright light level off gently, as it does on film.
fn expose(light: Rgb) -> Rgb { light.map(amount => 1 - exp(-amount)) }
