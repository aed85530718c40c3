test "any place within a cell belongs to its site" (site: Site, angle: u8) {
  expect site_at(place_of(site) + shading.direction(F32(angle)) * 0.49) == site
}

test "a place beyond the box belongs to the rim" {
  outside = each(vec2(-9, 50), vec2(-9, 51), vec2(400, 50), vec2(50, -9), vec2(400, 300))
  expect lattice.is_on_rim(site_at(outside))
}

test "a dab just over a cell wide covers a site and its six neighbors" {
  place = place_of(1000)
  expect sites_along(place, place, 1.1) == [679, 680, 999, 1000, 1001, 1320, 1321]
}

// The claims about the pen and walls take `sites_along` on trust. A drag may leave the box.
type Tenths = Int where -300 <= it <= 3500

fn covers_right_sites(from: Vec2, to: Vec2, radius: F32) -> Bool {
  var is_covered = List.filled(lattice.size, false)
  for site in sites_along(from, to, radius) { is_covered[site] = true }

  for site in 0..lattice.size {
    (past_from, past_to, line) = (place_of(site) - from, place_of(site) - to, to - from)
    is_beside = past_from.dot(line) > 0 and past_to.dot(line) < 0
    distance = if is_beside {
      line.cross(past_from).abs() / line.length()
    } else {
      min(past_from.length(), past_to.length())
    }

    // Rounding may put a site that's right on the edge on either side of it.
    if (distance - radius).abs() > 0.001 and is_covered[site] != (distance < radius) {
      return false
    }
  }

  true
}

test "a stroke covers all the sites near it, and no others" (ends: [Tenths; 4]) {
  (from, to) = (vec2(F32(ends[0]), F32(ends[1])) / 10, vec2(F32(ends[2]), F32(ends[3])) / 10)
  expect covers_right_sites(from, to, 1.3) and covers_right_sites(from, to, 5)
}

test "a stroke reaches the sites at each corner and edge of the box" {
  corners = [Vec2.zero(), vec2(extent.x, 0), vec2(0, extent.y), extent]
  expect covers_right_sites(corners[each(0..4)], corners[each(0..4)], 5)
}
