// The measurements of the cutaway, which shows the town from the side.
import ../rules/town { Depth }

pub const width = 250
pub const height = 600
pub const ground = 140
pub const left = 26
pub const column_width = 18
pub const room_height = 42

pub fn column_x(column: Int) -> Int { left + column * column_width }
pub fn column_middle(column: Int) -> Int { column_x(column) + column_width / 2 }

pub fn level_height(depth: Depth) -> Int { min(120, 434 / depth) }

// The height of a level's pavement. Level -1 is the surface.
pub fn pavement(level: Int, depth: Depth) -> Int { ground + (level + 1) * level_height(depth) }
