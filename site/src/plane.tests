test "any place within a cell belongs to its site" (site: Site, angle: u8) {
  expect site_at(place_of(site) + shading.direction(F32(angle)) * 0.49) == site
}

test "a place beyond the box belongs to the rim" {
  outside = each(vec2(-9, 50), vec2(-9, 51), vec2(400, 50), vec2(50, -9), vec2(400, 300))
  expect lattice.is_on_rim(site_at(outside))
}

test "a dab just over a cell wide covers a site and its six neighbors" {
  place = place_of(1000)
  expect sites_along(place, place, 1.1) == [679, 680, 999, 1000, 1001, 1320, 1321]
}
