// All that's saved about expeditions: the latest one, and the best score at each glance.
//
// Every tab shares it, and may be behind. So a move names the expedition as its tab last saw it,
// and does nothing if another tab has moved it on since.
import json { Json }
import ./builder { DealtNumber }
import ./expedition { Ending, Expedition, Leg }
import ./journal { Journal }
import ./round { Pace }

pub type Ledger {
  // A finished one stays until the next is started, so that a reload can't cost her its summary.
  pub readonly latest: Expedition? = none,
  started_count: Int = 0,
  bests: Map<Pace, Int> = Map(),
}
  claim if @latest is some(current) { current.serial == @started_count }
  // "New best!" is said of just the expedition that has raised a best.
  claim if @latest is some(current) {
    best = @bests.get(current.pace) else 0
    best == if current.is_new_best() { current.score() } else { current.score_to_beat }
  }
  // A best never falls, and only changes to the total of an expedition that has just finished.
  claim every method {
    every pace: Pace { @best(pace) >= (old self).best(pace) }
  }
  claim every method {
    every pace: Pace {
      if @best(pace) != (old self).best(pace) {
        (old self).underway() is not none
          and @latest is some(current)
          and current.is_finished()
          and current.pace == pace
          and current.score() == @best(pace)
      }
    }
  }
  claim every method { keeps_results(old self, self) }
  // No move gives back a look that's spent.
  claim every method {
    every seen: Expedition {
      if is_spent(old self, seen) { is_spent(self, seen) }
    }
  }

pub Ledger is Json

// No result is changed or taken back, and an expedition that has gone never returns.
spec fn keeps_results(was: Ledger, now: Ledger) -> Bool {
  now.started_count >= was.started_count
    and if now.started_count == was.started_count and now.latest is some(later) {
      was.latest is some(earlier)
        and later.pace == earlier.pace
        and later.legs.size >= earlier.legs.size
        and later.legs[..earlier.legs.size] == earlier.legs
    }
}

// The town that was begun in `seen` has since been drilled, forfeited or abandoned.
spec fn is_spent(ledger: Ledger, seen: Expedition) -> Bool {
  ledger.started_count > seen.serial
    or (ledger.started_count == seen.serial
      and if ledger.latest is some(now) { now.legs.size > seen.legs.size })
}

pub fn Ledger.new() -> Ledger {
  claim result.latest is none and every pace: Pace { result.best(pace) == 0 }

  Ledger {}
}

pub fn Ledger.best(self, pace: Pace) -> Int { @bests.get(pace) else 0 }

// The latest expedition, unless it's finished.
pub fn Ledger.underway(self) -> Expedition? {
  current = try @latest
  if current.is_finished() { none } else { current }
}

// Starts an expedition and begins its first town, unless one is under way.
pub fn Ledger.start(edit self, pace: Pace, drawn: DealtNumber, journal: Journal) -> Expedition? {
  claim (result is none) == ((old self).underway() is not none)
  claim if result is some(started) {
    @latest == started and started.pace == pace and started.legs == [] and started.begun is not none
  } else {
    identical(self, old self)
  }

  if @underway() is not none { return none }
  var started = Expedition(@started_count + 1, pace, @best(pace))
  started.deal(drawn, journal)
  @started_count += 1
  @latest = started
  started
}

// Forfeits the town that's begun, if any, and then begins the next, if any.
pub fn Ledger.go_on(
  edit self,
  seen: Expedition,
  drawn: DealtNumber,
  journal: Journal,
) -> Expedition? {
  claim (result is none) == (old @latest != seen)
  claim if result is not none and seen.begun is not none { is_spent(self, seen) }
  claim if result is some(now) {
    @latest == now
      and now.serial == seen.serial
      and (now.begun is none) == now.is_finished()
      and if seen.begun is some(address) {
        now.legs == seen.legs + [Leg { address, ending: :forfeited }] and now.begun != address
      } else {
        now.legs == seen.legs
      }
  } else {
    identical(self, old self)
  }

  if @latest != seen { return none }
  _ = @end_town(seen, :forfeited)
  var now = try @latest
  if not now.is_finished() { now.deal(drawn, journal) }
  @latest = now
  now
}

// Ends the town that was begun in `seen`, and gives the expedition as it then stands. That's none
// if the town has already been drilled, forfeited or abandoned.
pub fn Ledger.end_town(edit self, seen: Expedition, ending: Ending) -> Expedition? {
  // A look scores at most once.
  claim if result is not none { not is_spent(old self, seen) and is_spent(self, seen) }

  claim (result is none) == (old @latest != seen or seen.begun is none)
  claim if result is some(now) {
    @latest == now
      and now.serial == seen.serial
      and now.begun is none
      and seen.begun is some(address)
      and now.legs == seen.legs + [Leg { address, ending }]
  } else {
    identical(self, old self)
  }

  claim if result is some(now) {
    best = (old self).best(now.pace)
    now.is_new_best() == (now.is_finished() and now.score() > best)
      and @best(now.pace) == if now.is_new_best() { now.score() } else { best }
  }

  if @latest != seen or seen.begun is none { return none }
  var now = copy seen
  now.end_town(ending)
  if now.is_new_best() { @bests[now.pace] = now.score() }
  @latest = now
  now
}

// Her yes still holds if another tab has played on, but not if it has finished or started afresh.
pub fn Ledger.abandon(edit self, serial: Int) {
  claim if (old self).underway()?.serial == serial {
    @latest is none
  } else {
    identical(self, old self)
  }

  if @underway()?.serial == serial { @latest = none }
}
