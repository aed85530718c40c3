import shading { vec2 }
import ./cell

test "a stamp inks the particles under it, and moves none" {
  (plain, stamped) = (Gas.new(0), Picture.butterfly.stamped())
  for site in 0..lattice.size {
    expect cell.tinted(stamped.cells[site], cell.no_ink) == plain.cells[site]
  }

  for y in 100..120 {
    body = plane.site_at(vec2(160, F32(y)))
    expect stamped.cells[body] == plain.cells[body] * Ink.lemon.slot()
  }
}
