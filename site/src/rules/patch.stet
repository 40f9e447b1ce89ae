// What a connected patch of cells is, and how to find one.
import ./grid { Cell, are_neighbors }

// Each cell but the first is beside an earlier one, so all of them can be reached from the first.
pub spec fn is_connected(cells: [Cell]) -> Bool {
  every later in 1..cells.size {
    any earlier in 0..later { are_neighbors(cells[earlier], cells[later]) }
  }
}

// A patch is a connected part of an area that no other cell of the area touches.
pub spec fn is_patch(patch: [Cell], area: [Cell]) -> Bool {
  patch.size > 0
    and is_connected(patch)
    and (every cell in patch { area.has(cell) })
    and (every cell in patch {
      every other in area {
        if are_neighbors(cell, other) { patch.has(other) }
      }
    })
}

// The patch that `start` is in, with the cells that are fewest steps from it first.
pub fn patch_at(area: [Cell], start: Cell) -> List<Cell> {
  require area.has(start)
  claim is_patch(result, area) and result[0] == start

  var patch: List<Cell> = [start], done = 0
  while done < patch.size {
    cell = patch[done]
    for other in area {
      if are_neighbors(cell, other) and not patch.has(other) { patch.push(other) }
    }

    done += 1
  }

  patch
}

pub fn patches(area: [Cell]) -> List<List<Cell>> {
  claim every patch in result { is_patch(patch, area) }
  claim every cell in area { result.any(patch => patch.has(cell)) }

  var found = List<List<Cell>>()
  for cell in area {
    if not found.any(patch => patch.has(cell)) { found.push(patch_at(area, cell)) }
  }

  found
}
