fn after(steps: Int, arrow: Arrow, take gas: Gas) -> Gas {
  for _ in 0..steps { gas = gas.stepped(arrow) }
  gas
}

test "a new box is about a quarter full" {
  expect 108_000 < Gas.new(each(1, 2)).particles() < 112_000
}

test "the gas is stirred all through, and comes back bit for bit" {
  (start, arrow) = (Gas.new(1), each(Arrow.forward, Arrow.backward))
  stirred = after(40, arrow, start)
  changed = List.filled_by(size, site => stirred.cells[site] != start.cells[site])
  expect changed.count(has_changed => has_changed) > size * 9 / 10
  expect after(40, opposite(arrow), stirred) == start
}
