import ./builder { Address }
import ./sketch { at }
import ./town { Depth, Town }

test "the hen keeps to open space, and lands under the hole that she left by" (address: Address) {
  town = builder.build(address)
  all_runs = runs(town.floors)
  expect all_runs.size == address.depth
  for level, run in all_runs {
    expect run.all(cell => town.floors[level].is_open(cell))
    for step in 1..run.size { expect are_neighbors(run[step - 1], run[step]) }
    if level > 0 { expect all_runs[level - 1].last() == run[0] }
  }
}

test "she moves smoothly from cell to cell, and faces the way that she's going" {
  run = [at("C1"), at("B1"), at("B2")]
  expect position(run, 0.25) == Position { x: 1.5, y: 0.0, faces_left: true }
  expect position(run, 0.75) == Position { x: 1.0, y: 0.5, faces_left: true }
  expect position(run.reversed(), 1.0) == Position { x: 2.0, y: 0.0, faces_left: false }
  expect position([at("B2")], 0.5) == Position { x: 1.0, y: 1.0, faces_left: false }
}

// What a player who watches the hen, and not the plans, might take for a hint.
type Clue = crosses | stops_in | stops_in_column | stops_in_row

fn points_to(clue: Clue, run: [Cell], patch: [Cell]) -> Bool {
  stop = run[run.size - 1]
  match clue {
    :crosses => run.any(cell => patch.has(cell))
    :stops_in => patch.has(stop)
    :stops_in_column => patch.any(cell => cell.column == stop.column)
    :stops_in_row => patch.any(cell => cell.row == stop.row)
  }
}

// For each floor but hers and the one below, the largest false patch that it rules out.
fn decoys(town: Town, level: Int) -> List<List<Cell>> {
  List
    .filled_by(town.depth(), missed => missed)
    .filter(missed => missed != level and missed != level + 1)
    .filter_map(missed => town.false_patches[missed].max_by(patch => patch.size))
}

// The claims say what a run may depend on, and this asks what a player could learn from it. The
// bounds leave room for chance. A hen who always shunned the true patch would be a hint too.
test "on no floor does the hen favor the true patch over a false one, or always shun it" {
  set_time_limit(2m)
  depth: Depth = each(3, 4, 5, 6, 7)
  towns = List.filled_by(1000, i => builder.build(Address { number: 1000 + i, depth }))
  all_runs = towns.map(town => runs(town.floors))
  for level in 0..depth {
    for clue in Clue.all {
      var true_hits = 0, false_hits = 0
      for i, town in towns {
        (run, others) = (all_runs[i][level], decoys(town, level))
        if points_to(clue, run, town.true_patch) { true_hits += others.size }
        false_hits += others.count(patch => points_to(clue, run, patch))
      }

      expect 3 * true_hits < 4 * false_hits
      expect 4 * true_hits > false_hits
    }
  }
}
