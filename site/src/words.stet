// The names that the page gives to things.
import ./rules/floor { Floor, Purpose }
import ./rules/town { LandmarkKind }

pub fn purpose_name(purpose: Purpose) -> Text { purpose.name.replace("_", " ") }

pub table landmark_name(kind: LandmarkKind) -> Str {
  :well     => "the well"
  :oak      => "the old oak"
  :tower    => "the clock tower"
  :windmill => "the windmill"
}

// A plan for someone who can't see it. The rooms are in reading order, which gives nothing away.
pub fn describe_plan(floor: Floor) -> Text {
  floor.rooms
    .sorted_by(room => (room.block.top, room.block.left))
    .map(room => {
      cells = room.block.cells()
      "{purpose_name(room.purpose)} {cells[0].name()} to {cells[cells.size - 1].name()}"
    })
    .join(", ")
}
