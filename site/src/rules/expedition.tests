import ./sketch { journal_of, journal_of_all_but }

// The same number is drawn for every town.
fn played(endings: [Ending], journal: Journal) -> Expedition {
  var expedition = Expedition(1, :trot, 0)
  for ending in endings {
    expedition.deal(1000, journal)
    expedition.end_town(ending)
  }

  expedition
}

fn depths(expedition: Expedition) -> List<Int> {
  expedition.legs.map(leg => Int(leg.address.depth))
}

fn numbers(expedition: Expedition) -> List<Int> {
  expedition.legs.map(leg => Int(leg.address.number))
}

test "eight clear towns go down to seven floors and stay there" {
  expedition = played(List.filled(8, Ending.clear), Journal {})
  expect depths(expedition) == [3, 4, 5, 6, 7, 7, 7, 7]
  expect expedition.score() == 460 and expedition.is_finished()
}

test "each result sets the points and the next town's floors" {
  expedition =
    played([:clear, :clear, :close, :missed, :clear, :missed, :missed, :clear], Journal {})
  expect depths(expedition) == [3, 4, 5, 5, 4, 5, 4, 3]
  expect expedition.legs.map(leg => leg.points()) == [30, 40, 25, 0, 40, 0, 0, 30]
  expect expedition.score() == 165
}

test "only a clear shaft and a close one count for anything" {
  outcomes: List<Outcome> = [:clear, :close(1), :fooled(1), :wide(1), :lost]
  expect outcomes.map(ending_of) == [:clear, :close, :missed, :missed, :missed]
}

test "eight forfeits are eight different towns of three floors" {
  expedition = played(List.filled(8, Ending.forfeited), Journal {})
  expect depths(expedition) == List.filled(8, 3) and expedition.score() == 0
  expect numbers(expedition) == [1000, 1001, 1002, 1003, 1004, 1005, 1006, 1007]
}

test "a town in her notes isn't dealt" {
  journal = journal_of([(3, []), (4, []), (3, [0])])
  expect numbers(played([:forfeited, :clear, :clear], journal)) == [1001, 1003, 1000]
}

test "the last town that's left is dealt, and after it the dug ones, once each" {
  set_time_limit(2m)
  journal = journal_of_all_but([Address { number: 9999, depth: 3 }])
  expect numbers(played(List.filled(3, Ending.forfeited), journal)) == [9999, 1000, 1001]
}

test "a town only ends once" {
  var expedition = played([:missed], Journal {})
  expedition.end_town(:clear)
  expect expedition == played([:missed], Journal {})
}
