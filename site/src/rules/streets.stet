// Joins a floor's rooms with streets.
import random { Rng }
import ./floor { Block, Floor, Room }
import ./grid { Cell, are_neighbors }

const tries_for_each_room = 20

data Proposal { to: Int, cells: List<Cell>, cost: Int }

// Gives none if some room couldn't be reached without digging one of the `kept_solid` cells.
pub fn join_rooms(edit rng: Rng, rooms: [Room], kept_solid: [Cell], others: [Floor]) -> Floor? {
  var floor = Floor { rooms: [try rooms.first()], streets: [] }
  var waiting: List<Room> = rooms[1..]
  while not waiting.is_empty() {
    var proposals = List<Proposal>()
    for _ in 0..tries_for_each_room {
      to = rng.below(waiting.size)
      from = floor.rooms[rng.below(floor.rooms.size)]
      cells = street_between(edit rng, from.block, waiting[to].block)
        .filter(cell => not rooms.any(room => room.block.has(cell)))
      if not cells.any(cell => kept_solid.has(cell)) {
        proposals.push(Proposal { to, cells, cost: cost_of(cells, rooms, floor.streets, others) })
      }
    }

    best = try proposals.min_by(proposal => proposal.cost)
    floor.rooms.push(waiting.remove(best.to))
    for cell in best.cells {
      if not floor.streets.has(cell) { floor.streets.push(cell) }
    }
  }

  floor
}

// A street has at most one bend, which makes it easy to picture.
fn street_between(edit rng: Rng, a: Block, b: Block) -> List<Cell> {
  (from, to) = (any_cell(edit rng, a), any_cell(edit rng, b))
  bend = if rng.float() < 0.5 {
    Cell { column: to.column, row: from.row }
  } else {
    Cell { column: from.column, row: to.row }
  }

  block_between(from, bend).cells() + block_between(bend, to).cells().filter(cell => cell != bend)
}

fn any_cell(edit rng: Rng, block: Block) -> Cell {
  Cell { column: block.left + rng.below(block.width()), row: block.top + rng.below(block.height()) }
}

fn block_between(a: Cell, b: Cell) -> Block {
  Block {
    left: min(a.column, b.column),
    top: min(a.row, b.row),
    right: max(a.column, b.column),
    bottom: max(a.row, b.row),
  }
}

// A street that runs along a wall would blur the shape of the room. One that lies over the open
// space of other floors might make a second way through, or join a false patch to the true one.
fn cost_of(cells: [Cell], rooms: [Room], streets: [Cell], others: [Floor]) -> Int {
  cells.sum(cell => {
    spot = block_between(cell, cell)
    walls = rooms.count(room => room.block.gap_to(spot) == 0)
      + streets.count(street => are_neighbors(street, cell))
    1 + 3 * walls + 2 * others.count(other => other.is_open(cell))
  })
}
