// A town, and the rules that make it a fair puzzle. Levels count from 0, just under the surface.
import ./floor { Floor, overlay }
import ./grid { Cell, are_neighbors }
import ./patch { is_connected, patches }

pub const fewest_floors = 3
pub const most_floors = 7

pub type Depth = Int where fewest_floors <= it <= most_floors

pub type LandmarkKind = well | oak | tower | windmill
pub data Landmark { kind: LandmarkKind, cell: Cell }

// What someone who has forgotten one level would take to be open all the way down.
spec fn is_open_without(floors: [Floor], left_out: Int, cell: Cell) -> Bool {
  every level, floor in floors { level == left_out or floor.is_open(cell) }
}

// A false patch is a whole patch of its own, and not just a wider edge on the true one.
spec fn is_false_patch(patch: [Cell], floors: [Floor], left_out: Int) -> Bool {
  patch.size > 0
    and is_connected(patch)
    and (every cell in patch {
      is_open_without(floors, left_out, cell) and not floors[left_out].is_open(cell)
    })
    and (every cell in patch {
      every other: Cell {
        if are_neighbors(cell, other) and is_open_without(floors, left_out, other) {
          patch.has(other)
        }
      }
    })
}

// With this level left out, open cells lead from the cell to one that's open on every level.
pub spec fn joins_true_patch(floors: [Floor], left_out: Int, cell: Cell) -> Bool {
  any way: List<Cell> {
    is_connected(way)
      and way.has(cell)
      and (every step in way { is_open_without(floors, left_out, step) })
      and (any step in way { floors[left_out].is_open(step) })
  }
}

spec fn has_all_false_patches(found: [List<Cell>], floors: [Floor], left_out: Int) -> Bool {
  every cell: Cell {
    if is_open_without(floors, left_out, cell) {
      found.any(patch => patch.has(cell)) or joins_true_patch(floors, left_out, cell)
    }
  }
}

// The landmarks belong to the town and not to a floor, so every plan has the same ones.
pub type Town {
  pub readonly floors: List<Floor>,
  pub readonly landmarks: List<Landmark>,
  pub readonly true_patch: List<Cell>,
  // These are the false patches that appear when each level in turn is left out.
  pub readonly false_patches: List<List<List<Cell>>>,
}
  claim fewest_floors <= @floors.size <= most_floors
  // Exactly one connected patch of cells is open on every level.
  claim @true_patch.size > 0 and is_connected(@true_patch)
  claim every cell: Cell {
    @true_patch.has(cell) == every floor in @floors { floor.is_open(cell) }
  }
  // A shaft anywhere in that patch meets a room on every level, and never just a street.
  claim every cell in @true_patch {
    every floor in @floors { floor.has_room_at(cell) }
  }
  // Leaving out any one floor creates at least one false patch.
  claim @false_patches.size == @floors.size
  claim every level, found in @false_patches {
    found.size > 0 and every patch in found { is_false_patch(patch, @floors, level) }
  }
  // No false patch is missing from those.
  claim every level, found in @false_patches { has_all_false_patches(found, @floors, level) }
  // A landmark goes down through every floor, so it never hides open space.
  claim every landmark in @landmarks {
    every floor in @floors { not floor.is_open(landmark.cell) }
  }

// This is the only way to make a town, and it gives none if the floors break a rule.
pub fn Town.of(take floors: List<Floor>, take landmarks: List<Landmark>) -> Town? {
  claim if result is some(town) { town.floors == floors and town.landmarks == landmarks }

  if Depth.of(floors.size) is none { return none }
  if landmarks.any(landmark => floors.any(floor => floor.is_open(landmark.cell))) { return none }

  [true_patch] = patches(overlay(floors)) else return none
  if not true_patch.all(cell => floors.all(floor => floor.has_room_at(cell))) { return none }

  false_patches = List.filled_by(floors.size, level => false_patches_without(floors, level))
  if false_patches.any(found => found.is_empty()) { return none }

  Town { floors, landmarks, true_patch, false_patches }
}

// Someone who knows just two floors is left with a wrong cell that looks as good as a right one.
pub proof fn two_floors_settle_nothing(town: Town, one: Int, other: Int) {
  require 0 <= one < town.floors.size and 0 <= other < town.floors.size
  claim any cell: Cell {
    town.floors[one].is_open(cell)
      and town.floors[other].is_open(cell)
      and not town.true_patch.has(cell)
  }

  left_out = if one != 0 and other != 0 { 0 } else if one != 1 and other != 1 { 1 } else { 2 }
  decoy = town.false_patches[left_out][0][0]
  prove is_open_without(town.floors, left_out, decoy) and not town.true_patch.has(decoy)
}

pub fn Town.depth(self) -> Depth { @floors.size }

pub fn Town.landmark_at(self, cell: Cell) -> LandmarkKind? {
  // The drill won't start on a landmark, so one must never stand in the way of a win.
  claim if @true_patch.has(cell) { result is none }

  @landmarks.first_where(landmark => landmark.cell == cell)?.kind
}

// The cells that are open on these levels, whatever the other levels have there.
pub fn Town.open_on(self, levels: [Int]) -> List<Cell> {
  overlay(levels.map(level => @floors[level]))
}

// The false patches that show when only these levels are laid over each other.
pub fn Town.false_patches_on(self, levels: [Int]) -> List<List<Cell>> {
  patches(@open_on(levels)).filter(patch => not patch.has(@true_patch[0]))
}

fn false_patches_without(floors: [Floor], left_out: Int) -> List<List<Cell>> {
  require 0 <= left_out < floors.size
  claim every patch in result { is_false_patch(patch, floors, left_out) }
  claim has_all_false_patches(result, floors, left_out)

  patches(overlay_without(floors, left_out))
    .filter(patch => patch.all(cell => not floors[left_out].is_open(cell)))
}

fn overlay_without(floors: [Floor], left_out: Int) -> List<Cell> {
  require 0 <= left_out < floors.size
  claim every cell: Cell { result.has(cell) == is_open_without(floors, left_out, cell) }

  overlay(floors[..left_out] + floors[left_out + 1..])
}
