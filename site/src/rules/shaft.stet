// What a shaft meets on its way down.
import ./grid { Cell, are_touching }
import ./town { Town, joins_true_patch }

pub type Outcome =
  // The shaft met a room on every level.
  | clear
  // It went down the false patch that appears when this level is forgotten.
  | fooled(level: Int)
  // Only this level stopped it, and it touched the true patch without being in a false one.
  | close(level: Int)
  // Only this level stopped it, but it was neither in a false patch nor next to the true one.
  | wide(level: Int)
  // It met rock on several levels.
  | lost

// The levels on which a shaft at this cell meets solid rock, from the top down.
pub fn rock_levels(town: Town, mark: Cell) -> List<Int> {
  claim every level in result { 0 <= level < town.floors.size }
  claim every level, floor in town.floors { result.has(level) == not floor.is_open(mark) }
  claim every i in 1..result.size { result[i - 1] < result[i] }

  var levels = List<Int>()
  for level, floor in town.floors {
    if not floor.is_open(mark) { levels.push(level) }
  }

  levels
}

// The cell is in the true patch, or meets it at a side or a corner.
spec fn touches_true_patch(town: Town, mark: Cell) -> Bool {
  any cell in town.true_patch {
    -1 <= cell.column - mark.column <= 1 and -1 <= cell.row - mark.row <= 1
  }
}

pub fn outcome(town: Town, mark: Cell) -> Outcome {
  claim (result == :clear) == town.true_patch.has(mark)

  // Nobody loses with a shaft that's open all the way, or wins with one that misses a room.
  claim if (every floor in town.floors { floor.is_open(mark) }) { result == :clear }
  claim if result == :clear {
    every floor in town.floors { floor.has_room_at(mark) }
  }

  // A floor is only singled out if it's the one floor that was solid there.
  claim if result is :fooled(blamed) | :close(blamed) | :wide(blamed) {
    every level, floor in town.floors { floor.is_open(mark) == (level != blamed) }
  }

  claim (result == :lost) == (town.floors.count(floor => not floor.is_open(mark)) >= 2)
  claim if result is :fooled(level) { town.false_patches[level].any(patch => patch.has(mark)) }

  // A false patch is never called anything else.
  claim if result is :close(level) | :wide(level) { joins_true_patch(town.floors, level, mark) }

  // It's touching the true patch that makes a miss a near one.
  claim if result is :close(_) { touches_true_patch(town, mark) }
  claim if result is :wide(_) { not touches_true_patch(town, mark) }

  match rock_levels(town, mark) {
    [] => :clear
    [level] if town.false_patches[level].any(patch => patch.has(mark)) => :fooled(level)
    [level] if town.true_patch.any(cell => are_touching(cell, mark)) => :close(level)
    [level] => :wide(level)
    else => :lost
  }
}
