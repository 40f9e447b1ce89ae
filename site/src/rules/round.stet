// The course of one round: a glance at each floor in turn, then a mark, and then the drill.
import json { Json }
import ./grid { Cell }
import ./town { Depth }

// Times are in milliseconds.
pub table Pace | glance: Int {
  stroll       | 10_000
  trot         | 6000
  sprint       | 3000
}

pub Pace is Json

pub fn Pace.seconds(self) -> Int { @glance / 1000 }

// The board is blank between floors, so that two plans can't be compared by their flicker.
pub const fall_time = 1000
pub const drill_time = 1200

pub type Stage =
  | falling(level: Int)
  | looking(level: Int)
  | marking(mark: Cell?)
  | drilling(mark: Cell, level: Int)
  | finished(mark: Cell)

// A stage's place in the order in which they have to come.
spec fn place(stage: Stage, depth: Depth) -> Int {
  match stage {
    :falling(level) => 2 * level
    :looking(level) => 2 * level + 1
    :marking(_) => 2 * depth
    :drilling(_, level) => 2 * depth + 1 + level
    :finished(_) => 3 * depth + 1
  }
}

// The mark, once the drill has started on it.
pub fn Stage.drilled(self) -> Cell? {
  claim if self is :drilling(mark, _) | :finished(mark) { result == mark } else { result is none }

  match self {
    :drilling(mark, _) | :finished(mark) => mark
    else => none
  }
}

pub type Round {
  pub readonly depth: Depth,
  pub readonly pace: Pace,
  pub readonly stage: Stage,
  // How long this stage has gone on.
  pub readonly elapsed: Int,
  // If so, some floors may have had more looks than others.
  pub readonly has_started_over: Bool = false,
}
  claim if @stage is :falling(level) | :looking(level) | :drilling(_, level) { 0 <= level < @depth }
  claim @elapsed >= 0
  // No plan is up for longer than the pace allows.
  claim if @stage is :looking(_) { @elapsed < @pace.glance }
  // No move goes back to an earlier stage without the round knowing it, and it never forgets.
  claim every method {
    if old @has_started_over or place(@stage, @depth) < place(old @stage, old @depth) {
      @has_started_over
    }
  }
  // Once the drill has started, nothing moves the mark or takes the dig back.
  claim every method {
    if (old @stage).drilled() is some(mark) { @stage.drilled() == mark }
  }

pub fn Round.new(depth: Depth, pace: Pace) -> Round {
  claim result.stage == :falling(0) and result.depth == depth and result.pace == pace
  claim result.elapsed == 0 and not result.has_started_over

  Round { depth, pace, stage: :falling(0), elapsed: 0 }
}

// This is none for a stage that waits for the player.
pub fn Round.time_allowed(self) -> Int? {
  match @stage {
    :falling(_) => fall_time
    :looking(_) => @pace.glance
    :drilling(_, _) => drill_time
    :marking(_) | :finished(_) => none
  }
}

// Time that's left over isn't carried into the next stage, so a stall can't skip a floor.
pub fn Round.pass_time(edit self, milliseconds: Size) {
  spec start = place(old @stage, old @depth)

  // The round never goes back, and never skips a stage.
  claim @stage == old @stage or place(@stage, @depth) == start + 1

  // A glance ends when its time is up, and not before.
  claim if old @stage is :looking(_) {
    (@stage != old @stage) == (old @elapsed + milliseconds >= @pace.glance)
  }

  // The dark between two floors lasts its full time, and only the player ends the marking.
  claim if old @stage is :falling(_) {
    (@stage != old @stage) == (old @elapsed + milliseconds >= fall_time)
  }

  claim if old @stage is :drilling(_, _) {
    (@stage != old @stage) == (old @elapsed + milliseconds >= drill_time)
  }

  claim if old @stage is :marking(_) | :finished(_) { self == old self }

  claim if @stage == old @stage and @stage is :falling(_) | :looking(_) | :drilling(_, _) {
    @elapsed == old @elapsed + milliseconds
  }

  // A stage gets all of its time, and the surface has no mark until she makes one.
  claim if @stage != old @stage { @elapsed == 0 and @stage is not :marking(some(_)) }

  claim @depth == old @depth and @pace == old @pace
  claim @has_started_over == old @has_started_over
  claim @stage.drilled() == (old @stage).drilled()

  allowed = @time_allowed() else return
  if milliseconds < allowed - @elapsed { @elapsed += milliseconds } else { @move_on() }
}

// The player may leave a floor early. A second press lands in the fall, and so does nothing.
pub fn Round.hurry(edit self) {
  claim @depth == old @depth and @pace == old @pace
  claim @has_started_over == old @has_started_over
  claim if old @stage is :looking(_) {
    place(@stage, @depth) == place(old @stage, @depth) + 1
      and @elapsed == 0
      and @stage is not :marking(some(_))
  } else {
    self == old self
  }

  if @stage is :looking(_) { @move_on() }
}

pub fn Round.mark(edit self, cell: Cell) {
  claim @depth == old @depth and @pace == old @pace
  claim @has_started_over == old @has_started_over
  claim if old @stage is :marking(_) { @stage == :marking(cell) } else { self == old self }

  if @stage is :marking(_) { @stage = :marking(cell) }
}

// Until the drill starts, the player may go back to the dark before the first floor.
pub fn Round.start_over(edit self) {
  claim @depth == old @depth and @pace == old @pace
  claim if old @stage is :falling(_) | :looking(_) | :marking(_) {
    @stage == :falling(0) and @elapsed == 0 and @has_started_over
  } else {
    self == old self
  }

  if @stage.drilled() is not none { return }
  @has_started_over = true
  self = @at_start_of(:falling(0))
}

// Gives the mark if this call started the drill.
pub fn Round.drill(edit self) -> Cell? {
  claim @depth == old @depth and @pace == old @pace
  claim @has_started_over == old @has_started_over
  claim if old @stage is :marking(some(mark)) {
    result == mark and @stage == :drilling(mark, 0) and @elapsed == 0
  } else {
    result is none and self == old self
  }

  :marking(some(mark)) = @stage else return none
  self = @at_start_of(:drilling(mark, 0))
  mark
}

fn Round.move_on(edit self) {
  next: Stage = match @stage {
    :falling(level) => :looking(level)
    :looking(level) => if level + 1 < @depth { :falling(level + 1) } else { :marking(none) }
    :drilling(mark, level) if level + 1 < @depth => :drilling(mark, level + 1)
    :drilling(mark, _) => :finished(mark)
    :marking(_) | :finished(_) => return
  }

  self = @at_start_of(next)
}

fn Round.at_start_of(self, stage: Stage) -> Round {
  require if stage is :falling(level) | :looking(level) | :drilling(_, level) {
    0 <= level < @depth
  }

  Round { ..self, stage, elapsed: 0 }
}
