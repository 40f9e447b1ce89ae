import ./builder { Address }
import ./floor { Floor }
import ./sketch { at, drawn_floor, names }

fn small_town() -> Town {
  floors = ["oo....o.o", "ooo.+...o", "ooo.o.o..\no"].map(drawing => drawn_floor(drawing))
  Town.of(floors, []) else panic("it was refused")
}

test "a shaft anywhere in the true patch is clear" {
  expect outcome(small_town(), at(each("A1", "B1"))) == :clear
}

test "a shaft in a false patch names the floor that was forgotten" {
  expect outcome(small_town(), at("E1")) == :fooled(0)
  expect outcome(small_town(), at("G1")) == :fooled(1)
  expect outcome(small_town(), at("I1")) == :fooled(2)
}

test "a shaft that clips one wall beside the true patch is close" {
  expect outcome(small_town(), at("C1")) == :close(0)
}

test "a shaft that a street joins to the true patch is close at its corner, and wide beyond" {
  floors =
    ["oo....o.o", "ooo.+...o\n..+\n..+", "ooo.o.o..\n..+\n..+"].map(drawing => drawn_floor(drawing))
  town = Town.of(floors, []) else panic("it was refused")
  expect outcome(town, at("C2")) == :close(0)
  expect outcome(town, at("C3")) == :wide(0)
}

test "a shaft that meets rock more than once is lost" {
  expect outcome(small_town(), at("A2")) == :lost
  expect rock_levels(small_town(), at("A2")) == [0, 1]
  expect rock_levels(small_town(), at("L12")) == [0, 1, 2]
}

// The model below is written from the brief. It uses none of the rules' own functions, since the
// claims and the code share those.
fn is_dug_out(floor: Floor, cell: Cell) -> Bool {
  floor.streets.has(cell) or floor.rooms.any(room => {
    (room.block.left <= cell.column and cell.column <= room.block.right)
      and (room.block.top <= cell.row and cell.row <= room.block.bottom)
  })
}

// Gives each cell that's open on these levels the lowest index in its patch.
fn model_labels(town: Town, levels: [Int]) -> List<Int?> {
  var labels: List<Int?> = List.filled_by(144, i => {
    cell = Cell { column: i % 12, row: i / 12 }
    if levels.all(level => is_dug_out(town.floors[level], cell)) { some(i) } else { none }
  })

  loop {
    before = copy labels
    for i in 0..144 {
      for j in [if i % 12 < 11 { i + 1 } else { i }, if i < 132 { i + 12 } else { i }] {
        (some(a), some(b)) = (labels[i], labels[j]) else continue
        labels[i] = min(a, b)
        labels[j] = min(a, b)
      }
    }

    if labels == before { return labels }
  }
}

fn model_patches(town: Town, levels: [Int]) -> List<List<Cell>> {
  var found = Map<Int, List<Cell>>()
  for i, label in model_labels(town, levels) {
    if label is some(first) {
      found.get_or_insert(first, []).push(Cell { column: i % 12, row: i / 12 })
    }
  }

  found.values()
}

test "a plain model agrees on the true patch, and on the verdict at every cell" (address: Address) {
  town = builder.build(address)
  levels = List.filled_by(address.depth, level => level)
  expect model_patches(town, levels).map(patch => names(patch)) == [names(town.true_patch)]

  false_cells = levels.map(forgotten => {
    model_patches(town, levels.filter(level => level != forgotten))
      .filter(patch => not patch.has(town.true_patch[0]))
      .flat_map(patch => patch)
  })

  around = [(-1, -1), (0, -1), (1, -1), (-1, 0), (1, 0), (-1, 1), (0, 1), (1, 1)]
  near_cells =
    town.true_patch.flat_map(cell => around.filter_map(((right, down)) => cell.step(right, down)))

  expect false_cells.all(cells => not cells.is_empty())
  for cell in grid.all_cells() {
    expected: Outcome = match levels.filter(level => not is_dug_out(town.floors[level], cell)) {
      [] => :clear
      [level] if false_cells[level].has(cell) => :fooled(level)
      [level] => if near_cells.has(cell) { :close(level) } else { :wide(level) }
      else => :lost
    }

    expect outcome(town, cell) == expected
  }
}

test "the model agrees on the false patches of any pile of sheets" (address: Address, sheets: u8) {
  town = builder.build(address)
  levels = List.filled_by(address.depth, level => level).filter(level => (sheets >> level) & 1 == 1)
  expected = model_patches(town, levels).filter(patch => not patch.has(town.true_patch[0]))
  expect town.false_patches_on(levels).map(patch => names(patch))
    == expected.map(patch => names(patch))
}
