import json
import random

fn started(edit ledger: Ledger, pace: Pace) -> Expedition {
  ledger.start(pace, 1000, Journal {}) else panic("one is under way")
}

fn play(edit ledger: Ledger, pace: Pace, endings: [Ending]) {
  var seen = started(edit ledger, pace)
  for ending in endings {
    ended = ledger.end_town(seen, ending) else panic("the town didn't end")
    seen = ledger.go_on(ended, 1000, Journal {}) else panic("it didn't go on")
  }
}

fn is_new_best(ledger: Ledger) -> Bool { ledger.latest?.is_new_best() == true }

fn bests(ledger: Ledger) -> List<Int> { Pace.all.map(pace => ledger.best(pace)) }

test "only a higher total is a new best, and only at its own glance" {
  var ledger = Ledger()
  play(edit ledger, :trot, List.filled(8, Ending.forfeited))
  expect bests(ledger) == [0, 0, 0] and not is_new_best(ledger)
  play(edit ledger, :trot, List.filled(8, Ending.clear))
  expect bests(ledger) == [0, 460, 0] and is_new_best(ledger)
  play(edit ledger, :trot, List.filled(8, each(Ending.clear, Ending.close)))
  expect bests(ledger) == [0, 460, 0] and not is_new_best(ledger)
  play(edit ledger, :sprint, List.filled(8, Ending.close))
  expect bests(ledger) == [0, 460, 120] and is_new_best(ledger)
}

test "a tab can't score in a new expedition that happens to begin with the same town" {
  var ledger = Ledger()
  first = started(edit ledger, :trot)
  ledger.abandon(first.serial)
  second = started(edit ledger, :trot)
  expect second.begun == first.begun and ledger.end_town(first, :clear) is none
  ledger.abandon(first.serial)
  expect ledger.latest == second
}

test "a saved expedition that breaks a rule isn't read" {
  var ledger = Ledger()
  play(edit ledger, :trot, [:clear])
  text = json.encode(ledger)
  expect json.try_decode<Ledger>(text) == ledger
  expect json.try_decode<Ledger>(text.replace(`"depth":4`, `"depth":7`)) is none
}

type Move = start(Pace) | go_on | end(Ending) | abandon | reload

// This model follows the rules in README.md. It knows which tab has the one look at the begun town.
data Model {
  pace: Pace? = none,
  points: List<Int> = [],
  depth: Int = 3,
  looker: Int? = none,
  bests: List<Int> = [0, 0, 0],
}

fn Model.is_underway(self) -> Bool { @pace is not none and @points.size < 8 }

fn Model.end(edit self, ending: Ending) {
  @points.push(
    if ending == :clear { 10 * @depth } else if ending == :close { 5 * @depth } else { 0 }
  )
  if ending == :clear and @depth < 7 { @depth += 1 }
  if (ending is :missed | :forfeited) and @depth > 3 { @depth -= 1 }
  @looker = none
  if @points.size == 8 and @pace is some(pace) {
    @bests[Int(pace)] = max(@bests[Int(pace)], @points.sum())
  }
}

const nobody = -1

test "three tabs that move in any order agree with a plain model" (seed: u32) {
  var rng = random.new(seed), ledger = Ledger(), model = Model {}
  var looks = List<Expedition?>.filled(3, none)
  for _ in 0..120 {
    tab = rng.below(3)
    move: Move = match rng.below(30) {
      0 => :abandon
      1..=2 => :reload
      3..=6 => :start(Pace.all[rng.below(3)])
      7..=13 => :go_on
      else => :end(Ending.all[rng.below(4)])
    }

    // A tab that leaves its town, or looks at another, can't come back to it.
    if move is not :end(_) {
      looks[tab] = none
      if model.looker == tab { model.looker = nobody }
    }

    match move {
      :start(pace) => {
        looks[tab] = ledger.start(pace, 1000, Journal {})
        if not model.is_underway() { model = Model { pace, looker: tab, bests: model.bests } }
      }
      :go_on => if ledger.underway() is some(seen) {
        looks[tab] = ledger.go_on(seen, 1000, Journal {})
        if model.looker is not none { model.end(:forfeited) }
        if model.is_underway() { model.looker = tab }
      }
      :end(ending) => if looks[tab] is some(seen) {
        expect (ledger.end_town(seen, ending) is not none) == (model.looker == tab)
        if model.looker == tab { model.end(ending) }
      }
      :abandon => {
        if ledger.latest?.serial is some(serial) { ledger.abandon(serial) }
        if model.is_underway() { model = Model { bests: model.bests } }
      }
      :reload => ledger = json.decode<Ledger>(json.encode(ledger))
    }

    expect (ledger.latest?.legs else []).map(leg => leg.points()) == model.points
    expect ledger.latest?.pace == model.pace and bests(ledger) == model.bests
    expect ledger.latest?.begun?.depth == model.looker.map(_ => model.depth)
  }
}
