// Turns cells into SVG. Everything on the board is measured here, so it's all at one scale.
import ../rules/grid { Cell }

pub const cell_size = 40
pub const board_size = grid.size * cell_size

// Where the middle of a column or a row is.
pub fn middle(line: Int) -> Int { line * cell_size + cell_size / 2 }

pub fn centered_on(cell: Cell) -> Text { "translate({middle(cell.column)} {middle(cell.row)})" }

// A path that fills these cells.
pub fn area(cells: [Cell]) -> Text {
  cells.map(cell => "{corner(cell, 0, 0)}h{cell_size}v{cell_size}h-{cell_size}z").join("")
}

// A path along each edge that has one of these cells on just one side.
pub fn outline(cells: [Cell]) -> Text {
  var path = ""
  for cell in cells {
    if is_edge(cells, cell, 0, -1) { path.add("{corner(cell, 0, 0)}h{cell_size}") }
    if is_edge(cells, cell, 0, 1) { path.add("{corner(cell, 0, 1)}h{cell_size}") }
    if is_edge(cells, cell, -1, 0) { path.add("{corner(cell, 0, 0)}v{cell_size}") }
    if is_edge(cells, cell, 1, 0) { path.add("{corner(cell, 1, 0)}v{cell_size}") }
  }

  path
}

pub fn grid_lines() -> Text {
  var path = ""
  for line in 1..grid.size {
    path.add("M{line * cell_size} 0v{board_size}M0 {line * cell_size}h{board_size}")
  }

  path
}

fn corner(cell: Cell, right: Int, down: Int) -> Text {
  "M{(cell.column + right) * cell_size} {(cell.row + down) * cell_size}"
}

fn is_edge(cells: [Cell], cell: Cell, right: Int, down: Int) -> Bool {
  beyond = cell.step(right, down) else return true
  not cells.has(beyond)
}

test "an outline leaves out the edge between two of its cells" {
  pair = [Cell { column: 0, row: 0 }, Cell { column: 1, row: 0 }]
  expect outline(pair) == "M0 0h40M0 40h40M0 0v40M40 0h40M40 40h40M80 0v40"
}
