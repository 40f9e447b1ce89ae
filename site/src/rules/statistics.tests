import ./sketch { alike, journal_of }

fn pattern_of(digs: [(Depth, List<Int>)]) -> Pattern { pattern(journal_of(digs).digs) }

fn parts(depth: Depth) -> Text {
  List.filled_by(depth, level => part_of(level, depth).name[..1]).join("")
}

test parts {
  3 => "eml"
  4 => "emml"
  5 => "eemll"
  6 => "eemmll"
  7 => "eemmmll"
}

test "slips are counted by part, and by level" {
  digs = journal_of([(3, [0, 2]), (7, [2, 4]), (7, []), (4, [2])]).digs
  expect part_tally(digs, :early) == Tally { slipped: 1, seen: 6 }
  expect part_tally(digs, :middle) == Tally { slipped: 3, seen: 9 }
  expect part_tally(digs, :late) == Tally { slipped: 1, seen: 6 }
  expect level_tally(digs, 2, 7) == Tally { slipped: 1, seen: 2 }
  expect clear_count(digs, 7) == 1 and clear_count(digs, 3) == 0
  expect pattern(digs) == :unclear
}

test "the middle isn't blamed just for having more floors" {
  digs = alike(5, 4, [0, 1]) + alike(5, 4, [0, 2]) + alike(5, 4, [0, 1, 2])
  expect pattern_of(digs) == :weakest(:early)
}

test "the middle isn't blamed for bad digs in towns that have more of it" {
  expect pattern_of([(3, []), (4, [0, 1, 2, 3]), (4, [0, 1, 2, 3])]) == :unclear
  expect pattern_of([(3, []), (4, [0, 1, 3]), (4, [0, 1, 2, 3])]) == :unclear
  expect pattern_of(alike(13, 3, []) + alike(13, 4, [1, 2]) + alike(13, 4, [0, 1, 2, 3]))
    == :weakest(:middle)

  // The middle has the longest bar and is beyond chance, but dig for dig it ties with early floors.
  mixed = journal_of(alike(13, 3, [0]) + alike(13, 4, [1, 2])).digs
  expect is_far_past_fair_share(mixed, :middle) and pattern(mixed) == :unclear
}

test "no part is blamed for a tie, or for a slip or two" {
  expect pattern_of([]) == :no_digs
  expect pattern_of([(5, [])]) == :no_slips
  expect pattern_of([(3, [2]), (3, [2])]) == :unclear
  expect pattern_of([(3, [0, 2]), (3, [0, 2]), (3, [0, 2])]) == :unclear

  // Late floors are beyond chance in all of these.
  expect pattern_of(alike(2, 4, [3])) == :unclear
  expect pattern_of(alike(3, 4, [3])) == :weakest(:late)
  expect pattern_of(alike(25, 3, [0, 2])) == :unclear
}

test "slips that pass a fair share by exactly twice its square root aren't enough" {
  expect pattern_of(alike(3, 3, [0])) == :unclear
  expect pattern_of(alike(4, 3, [0])) == :weakest(:early)
}

test "six late slips in ten could be chance, but seven are named" {
  expect pattern_of(alike(6, 6, [5]) + alike(2, 6, [0]) + alike(2, 6, [2])) == :unclear
  expect pattern_of(alike(7, 6, [5]) + alike(2, 6, [0]) + alike(1, 6, [2])) == :weakest(:late)
}

test "a clear dig adds nothing to a fair share, and one where every floor slipped does" {
  late = alike(3, 4, [3])
  expect pattern_of(late) == :weakest(:late)
  expect pattern_of(late + alike(5, 7, [])) == :weakest(:late)
  expect pattern_of(late + alike(5, 7, []) + alike(1, 5, [0, 1, 2, 3, 4])) == :unclear
}

// Some digs that all went the same way. Each bit says whether a level slipped.
data Run { count: Int where 1 <= it <= 12, depth: Depth, bits: u8 }
type Runs = List<Run> where it.size <= 6

// The code and its claim both work in 420ths, and both square the rule. This does neither.
test "a plain model agrees on what's beyond chance, and nothing else is named" (runs: Runs) {
  digs = runs.flat_map(run => {
    levels = List.filled_by(run.depth, level => level)
    alike(run.count, run.depth, levels.filter(level => (run.bits >> level) & 1 == 1))
  })

  noted = journal_of(digs).digs
  for part in Part.all {
    var slips = 0.0, share = 0.0
    for (depth, slipped) in digs {
      letters = parts(depth).bytes
      slips += F64(slipped.count(level => letters[level] == part.name[0]))
      share += F64(slipped.size * letters.count(letter => letter == part.name[0])) / F64(depth)
    }

    // Sums this small that aren't level differ by far more than a float's error.
    is_beyond = slips - share > 2.0 * share.sqrt() + 1e-10
    expect is_far_past_fair_share(noted, part) == is_beyond
    expect is_beyond or pattern(noted) != :weakest(part)
  }
}

fn factorial(n: Int) -> Int {
  if n == 0 { 1 } else { n * factorial(n - 1) }
}

// A player with no weak part forgets one floor at random in each of ten towns. This counts every
// way that could go, and gives how often a part is named. README.md quotes these figures.
fn percent_wrongly_blamed(depth: Depth) -> Int {
  at_each_end = if depth >= 5 { 2 } else { 1 }
  var blamed = 0
  for early in 0..=10 {
    for late in 0..=10 - early {
      middle = 10 - early - late
      digs = alike(early, depth, [0])
        + alike(middle, depth, [depth / 2])
        + alike(late, depth, [depth - 1])
      if pattern_of(digs) is not :weakest(_) { continue }
      orders = factorial(10) / (factorial(early) * factorial(middle) * factorial(late))
      blamed += orders * at_each_end.pow(early + late) * (depth - 2 * at_each_end).pow(middle)
    }
  }

  ways = Int(depth).pow(10)
  (100 * blamed + ways / 2) / ways
}

test percent_wrongly_blamed {
  3 => 6
  4 => 4
  5 => 4
  6 => 6
  7 => 2
}

test "a percentage is rounded to the nearest" {
  expect Tally { slipped: 2, seen: 3 }.percent() == 67
  expect Tally {}.percent() == 0
}
