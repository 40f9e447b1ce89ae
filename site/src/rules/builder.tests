import ./patch { patches }

test "the same address gives the same town, and another gives a different one" {
  town = build(Address { number: 7, depth: 4 })
  expect build(Address { number: 7, depth: 4 }) == town
  expect build(Address { number: 8, depth: 4 }) != town
}

test "a town has the depth that was asked for, and all four landmarks" (address: Address) {
  town = build(address)
  expect town.floors.size == address.depth
  expect town.landmarks.map(landmark => landmark.kind.name).sorted()
    == ["oak", "tower", "well", "windmill"]
}

test "on each floor, streets join all the rooms, and no two rooms touch" (address: Address) {
  for floor in build(address).floors {
    expect patches(floor.open_cells()).size == 1
    expect patches(floor.rooms.flat_map(room => room.block.cells())).size == floor.rooms.size
  }
}

test "the true patch is big enough to aim at, and too small to hit by luck" (address: Address) {
  expect 4 <= build(address).true_patch.size <= 12
}

test "the true patch may be anywhere" {
  var quarters = Set<(Int, Int)>()
  for number in 1..=20 {
    cell = build(Address { number, depth: 3 }).true_patch[0]
    quarters.add((cell.column / 6, cell.row / 6))
  }

  expect quarters.size == 4
}

// `build` panics if it finds no fair town, and there are few enough addresses to try them all.
test "every address has a town" {
  set_time_limit(5m)
  depth: Depth = each(3, 4, 5, 6, 7)
  for number in 1..=last_number { expect build(Address { number, depth }).depth() == depth }
}
