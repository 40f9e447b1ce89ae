// Which floors' tracings are on the stack. The drill adds them, and at the verdict the player can
// lift them off by unticking them.
import ./game

var lifted = Set<Int>()

// The levels whose tracings are on the stack.
pub live stacked =
  List.filled_by(game.floors_reached, level => level).filter(level => not @lifted.has(level))

// The one floor that she has left ticked. A drill's first sheet doesn't count.
pub live lone_level: Int? = if game.is_finished and @stacked is [level] { level } else { none }

// However she leaves a verdict, the next town has all of its sheets.
task put_back {
  run while not game.is_finished

  @lifted = Set<Int>()
}

pub fn set_stacked(level: Int, is_stacked: Bool) {
  if is_stacked { @lifted.swap_remove(level) } else { @lifted.add(level) }
}

// Leaves only this floor ticked, or ticks them all if it's already alone.
pub fn toggle_alone(level: Int) {
  was_alone = @lone_level == level
  for other in 0..game.address.depth { set_stacked(other, was_alone or other == level) }
}
