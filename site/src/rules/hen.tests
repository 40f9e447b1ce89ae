import ./builder { Address }
import ./sketch { at }

test "the hen keeps to open space, and lands under the hole that she left by" (address: Address) {
  town = builder.build(address)
  all_runs = runs(town.floors)
  expect all_runs.size == address.depth
  for level, run in all_runs {
    expect run.all(cell => town.floors[level].is_open(cell))
    for step in 1..run.size { expect are_neighbors(run[step - 1], run[step]) }
    if level > 0 { expect all_runs[level - 1].last() == run[0] }
  }
}

test "she moves smoothly from cell to cell, and faces the way that she's going" {
  run = [at("C1"), at("B1"), at("B2")]
  expect position(run, 0.25) == Position { x: 1.5, y: 0.0, faces_left: true }
  expect position(run, 0.75) == Position { x: 1.0, y: 0.5, faces_left: true }
  expect position(run.reversed(), 1.0) == Position { x: 2.0, y: 0.0, faces_left: false }
  expect position([at("B2")], 0.5) == Position { x: 1.0, y: 1.0, faces_left: false }
}
