// Which screen is up, and the moves that the player can make.
import ./expeditions
import ./notebook
import ./rules/builder { Address, DealtNumber }
import ./rules/expedition { Expedition, ending_of }
import ./rules/grid { Cell }
import ./rules/journal { Dig }
import ./rules/outing { Outing }
import ./rules/round { Pace, Round, Stage }
import ./rules/shaft { outcome, rock_levels }
import ./rules/town { Depth }
import ./settings

pub type Screen =
  // The example, beside her choices or a friend's invitation.
  | first
  // A round, from the dark before floor 1 to its verdict.
  | town(Visit)
  // She has given up a town of an expedition.
  | forfeit(Outing)
  // An expedition that's finished.
  | summary(Expedition)

pub data Visit { address: Address, pace: Pace, origin: Origin }

// How she came to a town.
pub type Origin =
  | own_choice
  // A link began this run of towns, so its floors are a friend's choice and not hers.
  | link
  | expedition(Outing)

pub var screen = Screen.first

// There's a round just while a town is up. It changes with every frame, so it's kept out of
// `screen`, which the whole page reads.
pub var round: Round? = none

pub live visit: Visit? = if @screen is :town(visit) { visit } else { none }

pub live outing: Outing? = match @screen {
  :town(Visit { origin: :expedition(outing), .. }) | :forfeit(outing) => outing
  else => none
}

// The town that's drawn. On the first screen that's the example.
pub live address = @visit?.address else builder.example
pub live town = builder.build(@address)

pub live stage: Stage? = @round?.stage
pub live is_finished = @stage is some(:finished(_))
pub live has_started_over = @round?.has_started_over else false

// An expedition's town gets one look, even if this tab came to it as a single town.
pub live may_start_over = @outing is none and expeditions.begun_town != @address

// Until floor 1 is lit, a press on "Give up" may be a second tap on the button that began the town.
pub live may_forfeit = @stage != :falling(0)

// How many floors her drill has come to.
pub live floors_reached = match @stage {
  some(:drilling(_, level)) => level + 1
  some(:finished(_)) => @address.depth
  else => 0
}

// Every change of screen is made here, so nothing of the last one is left behind.
fn show(next: Screen) {
  @screen = next
  @round = if next is :town(visit) { Round(visit.address.depth, visit.pace) } else { none }

  // On the first screen, the focus scrolls to the main button, which may be far from the top.
  if next is not :first { scroll_to_top() }
}

// She may have scrolled down to reach a button, and would then miss the top of what it leads to.
fn scroll_to_top() { Window.scroll("html", 0, 0) }

pub fn leave() { show(:first) }

pub fn follow_link(address: Address, pace: Pace) {
  start_single(Visit { address, pace, origin: :link })
}

// Deals a single town, which begins a run from the first screen, or goes on with one from a
// verdict.
pub fn start_new(depth: Depth) {
  drawn = Address { number: draw_number(), depth }
  origin: Origin = if @visit?.origin is some(:link) { :link } else { :own_choice }
  if origin is :own_choice { settings.set_depth(depth) }

  // The town that she's leaving isn't in the notes if she has just erased them.
  taken = [expeditions.begun_town, @visit?.address].filter_map(known => known)
  dealt = notebook.journal.next_undug(drawn, besides: taken) else drawn
  start_single(Visit { address: dealt, pace: @visit?.pace else settings.pace, origin })
}

// If it's the town that an expedition has begun, this is a second look, which forfeits it.
fn start_single(visit: Visit) {
  if expeditions.ledger.latest is some(now) and now.begun == visit.address {
    _ = expeditions.forfeit(now)
  }

  show(:town(visit))
}

fn draw_number() -> DealtNumber { builder.first_dealt + Random.below(builder.dealt_count) }

// If another tab has one under way, she's taken to the first screen, which shows it.
pub fn start_expedition(pace: Pace) {
  if expeditions.start(pace, draw_number()) is some(started) {
    show(screen_for(started))
  } else {
    leave()
  }
}

// If another tab has moved on from `seen`, the page only catches up, since the button that she
// pressed didn't say what would happen.
pub fn go_on(seen: Expedition) {
  if seen.is_finished() { return show(:summary(seen)) }
  if expeditions.go_on(seen, draw_number()) is some(now) { show(screen_for(now)) }
}

// An expedition that has just started or gone on has a town begun, unless it's finished.
fn screen_for(now: Expedition) -> Screen {
  begun = now.begun else return :summary(now)
  :town(Visit { address: begun, pace: now.pace, origin: :expedition(Outing { dealt: now }) })
}

pub fn forfeit() {
  if not @may_forfeit { return }
  dealt = @outing?.dealt else return
  show(:forfeit(Outing { dealt, ended: expeditions.forfeit(dealt) }))
}

pub fn pass_time(milliseconds: Size) {
  if edit @round is some(current) { current.pass_time(milliseconds) }
}

pub fn hurry() {
  if edit @round is some(current) { current.hurry() }
}

pub fn start_over() {
  claim never uses Storage.set

  if @may_start_over and edit @round is some(current) {
    current.start_over()
    scroll_to_top()
  }
}

pub fn mark(cell: Cell) {
  if edit @round is some(current) { current.mark(cell) }
}

pub fn drill() {
  // The player can see that a landmark is solid, so a mark on one would say nothing of her memory.
  if @stage is some(:marking(some(cell))) and @town.landmark_at(cell) is not none { return }
  edit current = @round else return
  drilled = current.drill() else return
  record_dig(drilled, current.has_started_over)
}

// This is done as the drill starts, so that a reload can't take back a bad dig.
fn record_dig(drilled: Cell, has_started_over: Bool) {
  dig = Dig { address: @address, slipped_levels: rock_levels(@town, drilled) }
  notebook.record(dig, has_started_over)
  if has_started_over { return }

  // Only an expedition's town has a score.
  dealt = @outing?.dealt else return
  ended = expeditions.record(dealt, ending_of(outcome(@town, drilled)))
  if edit @screen is :town(visit) { visit.origin = :expedition(Outing { dealt, ended }) }
}
