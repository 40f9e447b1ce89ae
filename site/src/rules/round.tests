import ./sketch { at }

fn back_on_the_surface() -> Round {
  var round = Round(3, :trot)
  for _ in 0..6 { round.pass_time(60_000) }
  round
}

test "each floor is shown once, from the top down, however long a stall lasts" {
  var round = Round(3, :trot), stages = List<Stage>()
  for _ in 0..7 {
    round.pass_time(60_000)
    stages.push(round.stage)
  }

  expect stages[..5] == [:looking(0), :falling(1), :looking(1), :falling(2), :looking(2)]
  expect stages[5..] == [:marking(none), :marking(none)]
}

test "a glance lasts as long as the pace says" {
  var round = Round(3, :sprint)
  round.pass_time(1000)
  round.pass_time(2999)
  expect round.stage == :looking(0)
  round.pass_time(1)
  expect round.stage == :falling(1)
}

test "hurrying twice leaves only one floor" {
  var round = Round(3, :trot)
  round.pass_time(1000)
  round.hurry()
  round.hurry()
  expect round.stage == :falling(1)
}

test "the drill needs a mark, starts once, and fixes the mark" {
  var round = back_on_the_surface()
  expect round.drill() is none
  round.mark(at("A1"))
  round.mark(at("C7"))
  expect round.drill() == at("C7")
  expect round.drill() is none
  round.mark(at("A1"))
  for _ in 0..3 { round.pass_time(1200) }
  expect round.stage == :finished(at("C7"))
}

test "starting over, at any stage before the drill, runs the whole round again" {
  var round = Round(3, :sprint), fresh = Round(3, :sprint)
  for _ in 0..each(0..=6) { round.pass_time(60_000) }
  round.pass_time(700)
  round.mark(at("C7"))
  expect not round.has_started_over

  round.start_over()
  for _ in 0..30 {
    expect (round.stage, round.elapsed) == (fresh.stage, fresh.elapsed) and round.has_started_over
    round.pass_time(500)
    fresh.pass_time(500)
  }

  expect round.stage == :marking(none)
}

test "it's too late to start over once the drill has started" {
  var round = back_on_the_surface()
  round.mark(at("C7"))
  _ = round.drill()
  for _ in 0..each(0..=3) { round.pass_time(1200) }
  drilled = copy round
  round.start_over()
  expect round == drilled
}
