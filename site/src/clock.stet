// Keeps the round's time, a frame at a time.
import ./game
import ./rules/round { Round }

// After a stall, or in a tab that was hidden, no more than this many milliseconds count as passed.
const longest_frame = 250

// How much of its time the stage has used, from 0 to 1.
pub live progress = progress_of(game.round) else 0.0

fn progress_of(playing: Round?) -> F64? {
  current = try playing
  F64(current.elapsed) / F64(try current.time_allowed())
}

task keep_time {
  run while game.round?.time_allowed() is not none

  var last_frame = await frame_time()
  loop {
    now = await frame_time()
    game.pass_time((now - last_frame).clamp(0, longest_frame))
    last_frame = now
  }
}

fn frame_time() -> Int {
  (await Window.next_frame()).to_int() else panic("a frame has no time")
}
