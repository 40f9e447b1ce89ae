// The one grid on which the surface and every floor of every town are laid out.

pub const size = 12

pub type Line = Int where 0 <= it < size

pub data Cell { column: Line, row: Line }

// Cells that only meet at a corner aren't neighbors.
pub fn are_neighbors(a: Cell, b: Cell) -> Bool {
  claim result
    == ((a.row == b.row and (a.column - b.column is -1 | 1))
      or (a.column == b.column and (a.row - b.row is -1 | 1)))

  (a.column - b.column).abs() + (a.row - b.row).abs() == 1
}

// Cells touch if they meet at a side or a corner.
pub fn are_touching(a: Cell, b: Cell) -> Bool {
  max((a.column - b.column).abs(), (a.row - b.row).abs()) == 1
}

// The cell's place in reading order.
pub fn Cell.index(self) -> Int { @row * size + @column }

// The name that the edges of a plan give the cell, such as "C7".
pub fn Cell.name(self) -> Text { "{column_name(@column)}{@row + 1}" }

pub fn column_name(column: Line) -> Text { "{Char(u8(65 + column))}" }

// This is none beyond the edge of the grid.
pub fn Cell.step(self, right: Int, down: Int) -> Cell? {
  Cell { column: try Line.of(@column + right), row: try Line.of(@row + down) }
}

// Every cell, in reading order.
pub fn all_cells() -> List<Cell> {
  claim every cell: Cell { result.has(cell) }

  cells = List.filled_by(size * size, index => Cell { column: index % size, row: index / size })
  prove every cell: Cell { cells[cell.index()] == cell }
  cells
}
