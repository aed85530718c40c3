// How damage looks: a ring of fire that leaves embers behind it.
//
// `share` is the fraction of the nearby cells that are damaged. It's near 0.0 ahead of the front
// and near 1.0 behind it, so the front is found without knowing which way time is running.
import shading { Rgb, rgb, smoothstep }

const spark = rgb(9, 2.6, 0.4)
const flame = rgb(2.8, 0.36, 0.015)
const ember = rgb(0.028, 0.002, 0.001)

// The mark on a cell that differs from the undisturbed run. It dims the gas's own light there.
pub fn marked(gas_light: Rgb, share: F32, from_center: F32) -> Rgb {
  heat = smoothstep(0.95, 0.3, share).powi(3)
  fire = ember.mix(flame.mix(spark, smoothstep(0.45, 0.1, share)), heat)
  gas_light * 0.1 + fire * smoothstep(0.75, 0.2, from_center) + glow(share)
}

// On the front, a mark's light fills its whole cell. None may fall on a sound cell beside it.
fn glow(share: F32) -> Rgb { flame * smoothstep(0.97, 0.65, share).powi(2) }
