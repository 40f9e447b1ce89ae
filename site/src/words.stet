// The names that the page gives to things.
import ./rules/floor { Floor, Purpose }
import ./rules/grid { Cell }
import ./rules/town { LandmarkKind }

pub fn purpose_name(purpose: Purpose) -> Text { purpose.name.replace("_", " ") }

pub table landmark_name(kind: LandmarkKind) -> Str {
  :well     => "the well"
  :oak      => "the old oak"
  :tower    => "the clock tower"
  :windmill => "the windmill"
}

// A plan for someone who can't see it. The rooms are in reading order, which gives nothing away.
pub fn describe_plan(floor: Floor) -> Text {
  floor.rooms
    .sorted_by(room => (room.block.top, room.block.left))
    .map(room => {
      cells = room.block.cells()
      "{purpose_name(room.purpose)} {cells[0].name()} to {cells[cells.size - 1].name()}"
    })
    .join(", ")
}

// What a drill meets at this cell.
pub fn finding(floor: Floor, cell: Cell) -> Text {
  if floor.room_at(cell) is some(room) { return "the {purpose_name(room.purpose)}" }
  if floor.is_open(cell) { "a street" } else { "solid rock" }
}

// Levels as the player counts them, as in "1, 3 and 4".
pub fn floor_numbers(levels: [Int]) -> Text {
  numbers = levels.map(level => "{level + 1}")
  if numbers.size < 2 { return numbers.join("") }
  "{numbers[..numbers.size - 1].join(", ")} and {numbers[numbers.size - 1]}"
}

expect floor_numbers([0]) == "1"
expect floor_numbers([0, 2, 3]) == "1, 3 and 4"
