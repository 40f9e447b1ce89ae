// Helpers that let a test draw its cells, or list its digs.
import ./builder { Address }
import ./floor { Block, Floor, Room }
import ./grid { Cell }
import ./journal { Dig, Journal }
import ./town { Depth }

// The cells at which a drawing has one of these marks.
pub fn drawn(drawing: Str, marks: Str = "o") -> List<Cell> {
  var cells = List<Cell>()
  for row, line in drawing.lines() {
    for column, mark in line.bytes {
      if marks.bytes.has(mark) { cells.push(Cell { column, row }) }
    }
  }

  cells
}

// The cells' names in reading order, as in "A1 B1 A2".
pub fn names(cells: [Cell]) -> Text {
  cells.sorted_by(cell => cell.index()).map(cell => cell.name()).join(" ")
}

pub fn at(name: Str) -> Cell {
  Cell { column: Int(name[0]) - 65, row: (name[1..].to_int() else panic("not a cell")) - 1 }
}

// In this drawing, each "o" is a room of one cell, and each "+" is a street.
pub fn drawn_floor(drawing: Str) -> Floor {
  rooms = drawn(drawing).map(cell => Room {
    block: Block { left: cell.column, top: cell.row, right: cell.column, bottom: cell.row },
    purpose: :bakery,
  })

  Floor { rooms, streets: drawn(drawing, marks: "+") }
}

// Each pair is a town's depth and the levels that slipped in it.
pub fn journal_of(digs: [(Depth, List<Int>)]) -> Journal {
  var journal = Journal {}
  for i, (depth, slipped_levels) in digs {
    address = Address { number: 1000 + i, depth }
    journal.record(Dig { address, slipped_levels }, has_started_over: false)
  }

  journal
}

// This many digs in towns of one depth, in each of which the same levels slipped.
pub fn alike(count: Size, depth: Depth, slipped_levels: [Int]) -> List<(Depth, List<Int>)> {
  List.filled(count, (depth, slipped_levels))
}

// A clear dig in every town of one depth that can be dealt, but for these.
pub fn journal_of_all_but(left: [Address]) -> Journal {
  digs = List.filled_by(9000, i => Dig {
    address: Address { number: 1000 + i, depth: left[0].depth },
    slipped_levels: [],
  })

  Journal { digs: digs.filter(dug => not left.has(dug.address)) }
}
