// Where the hen runs. She's given only the floors, so she can't give the true patch away.
import ./floor { Floor }
import ./grid { Cell, are_neighbors }
import ./patch { patch_at }

// A run of about this many cells is easy to follow, even in the shortest glance.
const usual_run = 11

// A run for each floor, cell by cell. She drops through a hole at its end, and the next begins
// there.
pub fn runs(floors: [Floor]) -> List<List<Cell>> {
  var found = List<List<Cell>>()
  var landing = floors[0].open_cells()[0]
  for level, floor in floors {
    reachable = patch_at(floor.open_cells(), landing)
    below = floors.get(level + 1) else floor
    choices = reachable.filter(cell => below.is_open(cell)).map(hole => way_to(hole, reachable))
    run = choices.min_by(way => (way.size - usual_run).abs()) else panic("there's no way down")
    landing = run[run.size - 1]
    found.push(run)
  }

  found
}

// A patch lists its nearest cells first, so a cell's earliest neighbor is a step toward the start.
fn way_to(end: Cell, patch: [Cell]) -> List<Cell> {
  var way: List<Cell> = [end]
  while way[0] != patch[0] {
    way.insert(0, patch.first_where(cell => are_neighbors(cell, way[0])) else panic("it's cut off"))
  }

  way
}

// Where she is, in cells from the top left one.
pub data Position { x: F64, y: F64, faces_left: Bool }

// `progress` goes from 0 at the start of her run to 1 at its end.
pub fn position(run: [Cell], progress: F64) -> Position {
  along = progress * F64(run.size - 1)
  step = along.floor().to_int_clamped(0, run.size - 1)
  (from, to) = (run[step], run[min(step + 1, run.size - 1)])
  part = along - F64(step)

  // While she goes up or down the plan, she faces the way that she last went across it.
  came_from = run[..=step].last_where(cell => cell.column != to.column)
  Position {
    x: F64(from.column) + part * F64(to.column - from.column),
    y: F64(from.row) + part * F64(to.row - from.row),
    faces_left: came_from is some(cell) and cell.column > to.column,
  }
}
