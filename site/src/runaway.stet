// Where the hen is, as the player chases her down.
import ./clock
import ./game
import ./rules/hen { Position }

var is_motion_reduced = Window.matches_media("(prefers-reduced-motion: reduce)")

pub live runs = hen.runs(game.town.floors)

// These two are none unless she's being chased.
pub live level: Int? = match game.stage {
  some(:falling(level) | :looking(level)) => level
  else => none
}

pub live position: Position? = match game.stage {
  some(:falling(level)) => hen.position(@runs[level], 0.0)
  some(:looking(level)) =>
    hen.position(@runs[level], if @is_motion_reduced { 0.0 } else { clock.progress })
  else => none
}
