fn lone_particle(site: Site, heading: Heading) -> List<Cell> {
  var cells = List.filled(size, Cell(0))
  cells[site] = u32(9) << (4 * heading)
  cells
}

test "a particle hops to the neighbor that its momentum points at, from odd rows and even" {
  (start, heading) = (each(1000, 1320), each(0..6))
  after = hop(lone_particle(start, heading), :forward)
  end = after.find_where(cell => cell != 0) else panic("the particle vanished")
  expect after == lone_particle(end, heading)

  moved = (halves_of(end) - halves_of(start), row_of(end) - row_of(start))
  expect moved == [(2, 0), (1, 1), (-1, 1), (-2, 0), (-1, -1), (1, -1)][heading]
  expect moved == (cell.momentum_east(after[end]), cell.momentum_south(after[end]))
}

test "the rim has no gap, so nothing inside it hops across an edge of the lattice" {
  for site in 0..size {
    if is_on_rim(site) { continue }
    for heading in 0..6 {
      neighbor = source(site, heading, :forward)
      expect (halves_of(neighbor) - halves_of(site)).abs() <= 2
      expect (row_of(neighbor) - row_of(site)).abs() <= 1
    }
  }
}
