// Where the lattice's sites lie in the plane. Neighbors are 1.0 apart, and y runs down.
import shading { Vec2, round, vec2 }
import ./lattice { Site, columns, halves_per_row, rows }
import ./shapes { distance_to_line }

pub const row_height: F32 = 0.8660254
pub const extent: Vec2 = vec2(F32(columns), F32(rows - 1) * row_height)

pub fn place_of(site: Site) -> Vec2 {
  vec2(F32(lattice.halves_of(site)) / 2, F32(lattice.row_of(site)) * row_height)
}

// The center of the hexagonal cell that holds this place. The even rows' centers form a grid of
// rectangles, and the odd rows' form another, so it's the nearer of two candidates.
pub fn nearest_center(place: Vec2) -> Vec2 {
  tile = vec2(1, 2 * row_height)
  even = (place / tile).map(round) * tile
  odd = ((place / tile - 0.5).map(round) + 0.5) * tile
  if (place - even).length_squared() < (place - odd).length_squared() { even } else { odd }
}

// The site whose center this is. Beyond the box, it's one on the rim.
pub fn site_of(center: Vec2) -> Site {
  row = round(center.y / row_height).to_int_clamped(0, rows - 1)
  halves = round(center.x * 2).to_int_clamped(0, halves_per_row - 1)
  (row * halves_per_row + halves) / 2
}

pub fn site_at(place: Vec2) -> Site { site_of(nearest_center(place)) }

// The sites within `radius` of the line between two places.
pub fn sites_along(from: Vec2, to: Vec2, radius: F32) -> List<Site> {
  first = site_of(vec2(0, min(from.y, to.y) - radius))
  last = site_of(vec2(extent.x, max(from.y, to.y) + radius))
  var sites = List<Site>()
  for site in first..=last {
    if distance_to_line(place_of(site), from, to) <= radius { sites.push(site) }
  }

  sites
}
