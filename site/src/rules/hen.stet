// Where the hen runs. All the floors together settle the true patch, but no two of them do. So to
// keep her from giving it away, each run is chosen from just her floor and the one below.
import ./floor { Floor }
import ./grid { Cell, are_neighbors }
import ./patch { patch_at }

// A run of about this many cells is easy to follow, even in the shortest glance.
const usual_run = 11

spec fn is_walk(cells: [Cell]) -> Bool {
  cells.size > 0 and every step in 1..cells.size { are_neighbors(cells[step - 1], cells[step]) }
}

// A run for each floor, cell by cell. She drops through a hole at its end, and the next begins
// there.
pub fn runs(floors: [Floor]) -> List<List<Cell>> {
  claim result.size == floors.size
  claim every level, run in result {
    is_walk(run) and every cell in run { floors[level].is_open(cell) }
  }

  // Nothing has a say in a run but her floor, the one below it, and where she landed.
  claim every level, run in result {
    run == run_across(floors[level], floors[min(level + 1, floors.size - 1)], run[0])
  }

  // The top floor alone says where she starts, and after that she lands under her last hole.
  claim result[0][0] == floors[0].open_cells()[0]
  claim every level in 1..result.size { result[level - 1].last() == result[level][0] }

  var found = List<List<Cell>>()
  var landing = floors[0].open_cells()[0]
  for level, floor in floors {
    invariant if level == 0 {
      landing == floors[0].open_cells()[0]
    } else {
      found[0][0] == floors[0].open_cells()[0] and found[level - 1].last() == landing
    }

    run = run_across(floor, floors.get(level + 1) else floor, landing)
    landing = run[run.size - 1]
    found.push(run)
  }

  found
}

fn run_across(floor: Floor, below: Floor, landing: Cell) -> List<Cell> {
  claim is_walk(result) and result[0] == landing
  claim every cell in result { floor.is_open(cell) }

  reachable = patch_at(floor.open_cells(), landing)
  choices = reachable.filter(cell => below.is_open(cell)).map(hole => way_to(hole, reachable))
  choices.min_by(way => (way.size - usual_run).abs()) else panic("there's no way down")
}

// A patch lists its nearest cells first, so a cell's earliest neighbor is a step toward the start.
fn way_to(end: Cell, patch: [Cell]) -> List<Cell> {
  claim is_walk(result) and result[0] == patch[0]
  claim every cell in result { cell == end or patch.has(cell) }

  var way: List<Cell> = [end]
  while way[0] != patch[0] {
    way.insert(0, patch.first_where(cell => are_neighbors(cell, way[0])) else panic("it's cut off"))
  }

  way
}

// Where she is, in cells from the top left one.
pub data Position { x: F64, y: F64, faces_left: Bool }

// `progress` goes from 0 at the start of her run to 1 at its end.
pub fn position(run: [Cell], progress: F64) -> Position {
  along = progress * F64(run.size - 1)
  step = along.floor().to_int_clamped(0, run.size - 1)
  (from, to) = (run[step], run[min(step + 1, run.size - 1)])
  part = along - F64(step)

  // While she goes up or down the plan, she faces the way that she last went across it.
  came_from = run[..=step].last_where(cell => cell.column != to.column)
  Position {
    x: F64(from.column) + part * F64(to.column - from.column),
    y: F64(from.row) + part * F64(to.row - from.row),
    faces_left: came_from is some(cell) and cell.column > to.column,
  }
}
