fn after(steps: Int, arrow: Arrow, take gas: Gas) -> Gas {
  for _ in 0..steps { gas = gas.stepped(arrow) }
  gas
}

test "a new box is about a quarter full" {
  expect 108_000 < Gas.new(each(1, 2)).particles() < 112_000
}

test "the gas is stirred all through, and comes back bit for bit" {
  (start, arrow) = (Gas.new(1), each(Arrow.forward, Arrow.backward))
  stirred = after(40, arrow, start)
  changed = List.filled_by(size, site => stirred.cells[site] != start.cells[site])
  expect changed.count(has_changed => has_changed) > size * 9 / 10
  expect after(40, opposite(arrow), stirred) == start
}

test "opening a wall gives each cell its own ground again, and leaves the rim whole" {
  var gas = Gas.new(1)
  for site in 0..size { gas.build_wall(site) }
  gas = after(2, :forward, gas)
  particles = copy gas.cells
  for site in 0..size {
    expect gas.has_built_wall(site) != lattice.is_on_rim(site)
    gas.open(site)
  }

  expect gas.ground == Gas.new(1).ground and gas.cells == particles
}
