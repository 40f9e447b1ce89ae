// The player's choices, which are kept in her browser.
import json { Json }
import storage
import ./rules/round { Pace }
import ./rules/town { Depth }

data Settings { depth: Depth = 3, pace: Pace = :trot, has_sound: Bool = false }
Settings is Json

// The slot's own notice would cover the board, so SaveWarning reports a failure in its place.
live saved = storage.slot("settings", Settings {}, shows_notice: false)

pub live depth = @saved.value.depth
pub live pace = @saved.value.pace
pub live has_sound = @saved.value.has_sound
pub live is_unsaved = @saved.has_failed

pub fn set_depth(floors: Depth) { @saved.change(it => it.depth = floors) }
pub fn set_pace(chosen: Pace) { @saved.change(it => it.pace = chosen) }
pub fn set_sound(is_on: Bool) { @saved.change(it => it.has_sound = is_on) }
