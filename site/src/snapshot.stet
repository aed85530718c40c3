// What the shaders know of the gas. One is sent to the GPU for each frame, and then thrown away.
import gpu
import math { tau }
import shading { Rgb, Vec2, black, direction, rgb, srgb, vec2 }
import ./cell { Cell }
import ./experiment { run }
import ./ink { Ink }
import ./lattice { Site }
import ./plane { nearest_center, site_of }
import ./world { World }

// A cell only fills the low 24 bits of its word, so these share the word with it.
const wall_bit: u32 = 1 << 24
const damage_bit: u32 = 1 << 25

pub const wall_color: Rgb = rgb(0.42, 0.47, 0.6)
const ink_colors: List<Rgb> = Ink.all.map(ink => srgb(ink.hex))

const headings: List<Vec2> = List.filled_by(6, heading => direction(F32(heading) * tau / 6))

// Particles keep to the right of their paths, so that those in one cell don't hide each other.
const lane_offset: F32 = 0.24

pub type Snapshot { words: gpu.Buffer<u32>, phase: F32 } where words.size == lattice.size

pub fn Snapshot.new(world: World, marks_damage: Bool) -> Snapshot {
  spec shown = world.experiment.gas
  spec undisturbed = run(world.experiment.start, world.experiment.time)

  // A cell is marked exactly where it differs from the undisturbed run, if the marks are on.
  claim every site in 0..lattice.size {
    result.is_marked(site) == (marks_damage and shown.cells[site] != undisturbed.cells[site])
  }

  // Nobody is shown damage that they didn't do.
  claim if not world.experiment.is_touched() {
    every site in 0..lattice.size { not result.is_marked(site) }
  }

  // The shaders read the particles and the walls as they are, marked or not.
  claim every site in 0..lattice.size {
    result.cell_at(site) == shown.cells[site]
      and result.is_wall(site) == (shown.ground[site] == :wall)
  }

  gas = world.experiment.gas
  words = List.filled_by(lattice.size, site => {
    wall = if gas.ground[site] == :wall { wall_bit } else { 0 }
    damage = if marks_damage and world.experiment.is_damaged(site) { damage_bit } else { 0 }
    gas.cells[site] | wall | damage
  })

  Snapshot { words: gpu.Buffer.of(words), phase: world.phase() }
}

fn Snapshot.cell_at(self, site: Site) -> Cell { @words.items()[site] & 0xffffff }

pub fn Snapshot.is_wall(self, site: Site) -> Bool { @words.items()[site] & wall_bit != 0 }

pub fn Snapshot.is_marked(self, site: Site) -> Bool { @words.items()[site] & damage_bit != 0 }

// The light at a place, from the nearest particle of each heading. `paint` is given a particle's
// color, and how far the place is ahead of that particle and to its side.
pub fn Snapshot.light(self, place: Vec2, paint: pure fn(Rgb, Vec2) -> Rgb) -> Rgb {
  var sum = black
  for heading in 0..6 {
    (ahead, aside) = (headings[heading], headings[heading].perpendicular())
    origin = place - ahead * @phase - aside * lane_offset
    center = nearest_center(origin)
    ink = cell.slot(@cell_at(site_of(center)), heading)
    color = ink_colors.get(Int(ink) - cell.no_ink) else continue
    sum += paint(color, vec2((origin - center).dot(ahead), (origin - center).dot(aside)))
  }

  sum
}
