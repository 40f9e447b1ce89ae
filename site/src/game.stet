// The state of the game, and the moves that the player can make.
import ./expeditions
import ./notebook
import ./rules/builder { Address, DealtNumber }
import ./rules/expedition { Expedition, ending_of }
import ./rules/grid { Cell }
import ./rules/journal { Dig }
import ./rules/outing { Outing }
import ./rules/round { Pace, Round, Stage }
import ./rules/shaft { outcome, rock_levels }
import ./rules/town { Depth }
import ./settings

// These are none on the first screen.
var visited: Address? = none
pub var round: Round? = none
pub var outing: Outing? = none
pub var summarized: Expedition? = none

// Whether a link began this run of towns. If so, its floors are a friend's choice and not hers.
var is_from_link = false

pub live address = @visited else builder.example
pub live town = builder.build(@address)
pub live stage: Stage? = @round?.stage
pub live pace: Pace? = @round?.pace
pub live is_finished = @stage is some(:finished(_))
pub live has_started_over = @round?.has_started_over else false

// An expedition's town gets one look, even if this tab came to it as a single town.
pub live may_start_over = @outing is none and expeditions.begun_town != @address

// Until floor 1 is lit, a press on "Give up" may be a second tap on the button that began the town.
pub live may_forfeit = @stage != :falling(0)

// Where the shaft is, once the drill has started.
pub live shaft: Cell? = if @stage is some(now) { now.drilled() } else { @town.true_patch[0] }

// How many floors the drill has come to.
pub live floors_reached = match @stage {
  some(:drilling(_, level)) => level + 1
  some(:finished(_)) | none => @address.depth
  else => 0
}

pub fn follow_link(destination: Address, sent_pace: Pace) {
  @is_from_link = true
  start(destination, sent_pace)
}

// Starts a single town. If it's the one that an expedition has begun, that would be a second look.
fn start(destination: Address, chosen_pace: Pace) {
  if expeditions.ledger.latest is some(now) and now.begun == destination {
    _ = expeditions.forfeit(now)
  }

  go_down(destination, chosen_pace)
}

fn go_down(destination: Address, chosen_pace: Pace) {
  @outing = none
  @summarized = none
  @visited = destination
  @round = Round(destination.depth, chosen_pace)
  Window.scroll("html", 0, 0)
}

fn draw_number() -> DealtNumber { builder.first_dealt + Random.below(builder.dealt_count) }

pub fn start_new(depth: Depth) {
  drawn = Address { number: draw_number(), depth }
  if not @is_from_link { settings.set_depth(depth) }

  // The town that she's leaving isn't in the notes if she has just erased them.
  taken = [expeditions.begun_town, @visited].filter_map(known => known)
  start(notebook.journal.next_undug(drawn, besides: taken) else drawn, @pace else settings.pace)
}

// If another tab has one under way, she's taken to the first screen, which shows it.
pub fn start_expedition(chosen_pace: Pace) {
  if expeditions.start(chosen_pace, draw_number()) is some(started) {
    enter(started)
  } else {
    leave()
  }
}

// If another tab has moved on from `seen`, the page only catches up, since the button that she
// pressed didn't say what would happen.
pub fn go_on(seen: Expedition) {
  if seen.is_finished() { return enter(seen) }
  if expeditions.go_on(seen, draw_number()) is some(now) { enter(now) }
}

fn enter(now: Expedition) {
  if now.begun is some(destination) {
    go_down(destination, now.pace)
    @outing = Outing { dealt: now }
  } else {
    leave()
    @summarized = now
    Window.scroll("html", 0, 0)
  }
}

pub fn pass_time(milliseconds: Size) {
  if edit @round is some(current) { current.pass_time(milliseconds) }
}

pub fn hurry() {
  if edit @round is some(current) { current.hurry() }
}

pub fn start_over() {
  claim never uses Storage.set

  if @may_start_over and edit @round is some(current) {
    current.start_over()
    Window.scroll("html", 0, 0)
  }
}

pub fn mark(cell: Cell) {
  if edit @round is some(current) { current.mark(cell) }
}

pub fn drill() {
  // The player can see that a landmark is solid, so a mark on one would say nothing of her memory.
  if @stage is some(:marking(some(cell))) and @town.landmark_at(cell) is not none { return }
  edit current = @round else return
  drilled = current.drill() else return
  is_retry = current.has_started_over

  // The dig is written down at once, so that a reload can't take back a bad one.
  dig = Dig { address: @address, slipped_levels: rock_levels(@town, drilled) }
  notebook.record(dig, has_started_over: is_retry)
  if is_retry { return }
  dealt = @outing?.dealt else return
  @outing = Outing { dealt, ended: expeditions.record(dealt, ending_of(outcome(@town, drilled))) }
}

pub fn forfeit() {
  if not @may_forfeit { return }
  dealt = @outing?.dealt else return
  leave()
  @outing = Outing { dealt, ended: expeditions.forfeit(dealt) }
  Window.scroll("html", 0, 0)
}

pub fn leave() {
  @round = none
  @visited = none
  @outing = none
  @summarized = none
  @is_from_link = false
}
