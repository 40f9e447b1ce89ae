// One floor of a town, on which a cell is either open space or solid rock.
import ./grid { Cell, Line }

// A rectangle of cells, which includes its last column and its last row.
pub data Block { left: Line, top: Line, right: Line, bottom: Line }

pub fn Block.has(self, cell: Cell) -> Bool {
  @left <= cell.column <= @right and @top <= cell.row <= @bottom
}

pub fn Block.width(self) -> Int { @right - @left + 1 }
pub fn Block.height(self) -> Int { @bottom - @top + 1 }

pub fn Block.cells(self) -> List<Cell> {
  var cells = List<Cell>()
  for row in @top..=@bottom {
    for column in @left..=@right { cells.push(Cell { column, row }) }
  }

  cells
}

// How many cells lie between the blocks. It's 0 if they touch, and less if they overlap.
pub fn Block.gap_to(self, other: Block) -> Int {
  across = max(@left - other.right, other.left - @right)
  down = max(@top - other.bottom, other.top - @bottom)
  max(across, down) - 1
}

pub type Purpose =
  | bakery
  | bathhouse
  | chapel
  | fishmonger
  | forge
  | granary
  | library
  | market
  | music_hall
  | tailor
  | tavern
  | theater

pub data Room { block: Block, purpose: Purpose }

pub data Floor { rooms: List<Room>, streets: List<Cell> }

pub fn Floor.has_room_at(self, cell: Cell) -> Bool { @rooms.any(room => room.block.has(cell)) }

pub fn Floor.room_at(self, cell: Cell) -> Room? { @rooms.first_where(room => room.block.has(cell)) }

pub fn Floor.is_open(self, cell: Cell) -> Bool { @has_room_at(cell) or @streets.has(cell) }

pub fn Floor.open_cells(self) -> List<Cell> {
  claim every cell: Cell { result.has(cell) == @is_open(cell) }

  grid.all_cells().filter(cell => @is_open(cell))
}

// The cells that are open on every one of these floors.
pub fn overlay(floors: [Floor]) -> List<Cell> {
  claim every cell: Cell {
    result.has(cell) == every floor in floors { floor.is_open(cell) }
  }

  grid.all_cells().filter(cell => floors.all(floor => floor.is_open(cell)))
}
