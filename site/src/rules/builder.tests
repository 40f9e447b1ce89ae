import codec
import sha256 { Sha256 }
import ./hen
import ./patch { patches }
import ./sketch { names }

test "the same address gives the same town, and another gives a different one" {
  town = build(Address { number: 7, depth: 4 })
  expect build(Address { number: 7, depth: 4 }) == town
  expect build(Address { number: 8, depth: 4 }) != town
}

test "a town has the depth that was asked for, and all four landmarks" (address: Address) {
  town = build(address)
  expect town.floors.size == address.depth
  expect town.landmarks.map(landmark => landmark.kind.name).sorted()
    == ["oak", "tower", "well", "windmill"]
}

test "on each floor, streets join all the rooms, and no two rooms touch" (address: Address) {
  for floor in build(address).floors {
    expect patches(floor.open_cells()).size == 1
    expect patches(floor.rooms.flat_map(room => room.block.cells())).size == floor.rooms.size
  }
}

test "the true patch is big enough to aim at, and too small to hit by luck" (address: Address) {
  expect 4 <= build(address).true_patch.size <= 12
}

test "the true patch may be anywhere" {
  var quarters = Set<(Int, Int)>()
  for number in 1..=20 {
    cell = build(Address { number, depth: 3 }).true_patch[0]
    quarters.add((cell.column / 6, cell.row / 6))
  }

  expect quarters.size == 4
}

// All that a player can see of a town. It doesn't depend on the order of any list but the floors.
fn portrait(town: Town) -> Text {
  landmarks = town.landmarks.map(landmark => "{landmark.kind.name} {landmark.cell.name()}")
  floors = town.floors.map(floor => {
    rooms = floor.rooms.map(room => "{room.purpose.name} {names(room.block.cells())}")
    "{rooms.sorted().join(", ")}, streets {names(floor.streets)}\n"
  })

  "{landmarks.sorted().join(", ")}\n{floors.join("")}"
}

// Links that have been sent, and the addresses in players' journals, rely on these. If one changes,
// those now lead to other towns, so don't paste in the new value unless that's what you want.
table fingerprint(depth: Depth) -> Str {
  3 => "95116b2fc4a6a031"
  4 => "864c2139172d3046"
  5 => "99199288b24bc459"
  6 => "9a391cd00779cbbe"
  7 => "f0bc2621132554a9"
}

// `build` panics if it finds no fair town, and there are few enough addresses to try them all.
test "every address has a town, and it's the same one as ever" {
  set_time_limit(5m)
  depth: Depth = each(3, 4, 5, 6, 7)
  var hash = Sha256()
  for number in 1..=last_number {
    town = build(Address { number, depth })
    expect town.depth() == depth
    hash.add(portrait(town))

    // The hen panics if she finds no way down, and the page tells rooms apart by their purposes.
    expect hen.runs(town.floors).size == depth
    for floor in town.floors {
      expect Set.of(floor.rooms.map(room => room.purpose)).size == floor.rooms.size
    }
  }

  expect codec.hex(hash.digest()[..8]) == fingerprint(depth)
}
