import ./sketch { alike, journal_of }

fn parts(depth: Depth) -> Text {
  List.filled_by(depth, level => part_of(level, depth).name[..1]).join("")
}

test parts {
  3 => "eml"
  4 => "emml"
  5 => "eemll"
  6 => "eemmll"
  7 => "eemmmll"
}

test "slips are counted by part, and by level" {
  journal = journal_of([(3, [0, 2]), (7, [2, 4]), (7, []), (4, [2])])
  expect journal.part_tally(:early) == Tally { slipped: 1, seen: 6 }
  expect journal.part_tally(:middle) == Tally { slipped: 3, seen: 9 }
  expect journal.part_tally(:late) == Tally { slipped: 1, seen: 6 }
  expect journal.level_tally(2, 7) == Tally { slipped: 1, seen: 2 }
  expect journal.clear_count(7) == 1 and journal.clear_count(3) == 0
  expect journal.pattern() == :unclear
}

test "the middle isn't blamed just for having more floors" {
  digs = alike(5, 4, [0, 1]) + alike(5, 4, [0, 2]) + alike(5, 4, [0, 1, 2])
  expect journal_of(digs).pattern() == :weakest(:early)
}

test "the middle isn't blamed for bad digs in towns that have more of it" {
  expect journal_of([(3, []), (4, [0, 1, 2, 3]), (4, [0, 1, 2, 3])]).pattern() == :unclear
  expect journal_of([(3, []), (4, [0, 1, 3]), (4, [0, 1, 2, 3])]).pattern() == :unclear
  expect journal_of(alike(13, 3, []) + alike(13, 4, [1, 2]) + alike(13, 4, [0, 1, 2, 3])).pattern()
    == :weakest(:middle)

  // The middle has the longest bar and is beyond chance, but dig for dig it ties with early floors.
  mixed = journal_of(alike(13, 3, [0]) + alike(13, 4, [1, 2]))
  expect mixed.is_beyond_chance(:middle) and mixed.pattern() == :unclear
}

test "no part is blamed for a tie, or for a slip or two" {
  expect journal_of([]).pattern() == :no_digs
  expect journal_of([(5, [])]).pattern() == :no_slips
  expect journal_of([(3, [2]), (3, [2])]).pattern() == :unclear
  expect journal_of([(3, [0, 2]), (3, [0, 2]), (3, [0, 2])]).pattern() == :unclear

  // Late floors are beyond chance in all of these.
  expect journal_of(alike(2, 4, [3])).pattern() == :unclear
  expect journal_of(alike(3, 4, [3])).pattern() == :weakest(:late)
  expect journal_of(alike(25, 3, [0, 2])).pattern() == :unclear
}

test "slips that pass a fair share by exactly twice its square root aren't enough" {
  expect journal_of(alike(3, 3, [0])).pattern() == :unclear
  expect journal_of(alike(4, 3, [0])).pattern() == :weakest(:early)
}

test "six late slips in ten could be chance, but seven are named" {
  expect journal_of(alike(6, 6, [5]) + alike(2, 6, [0]) + alike(2, 6, [2])).pattern() == :unclear
  expect journal_of(alike(7, 6, [5]) + alike(2, 6, [0]) + alike(1, 6, [2])).pattern()
    == :weakest(:late)
}

test "a clear dig adds nothing to a fair share, and one where every floor slipped does" {
  late = alike(3, 4, [3])
  expect journal_of(late).pattern() == :weakest(:late)
  expect journal_of(late + alike(5, 7, [])).pattern() == :weakest(:late)
  expect journal_of(late + alike(5, 7, []) + alike(1, 5, [0, 1, 2, 3, 4])).pattern() == :unclear
}

// Some digs that all went the same way. Each bit says whether a level slipped.
data Run { count: Int where 1 <= it <= 12, depth: Depth, bits: u8 }
type Runs = List<Run> where it.size <= 6

// The code and its claim both work in 420ths, and both square the rule. This does neither.
test "a plain model agrees on what's beyond chance, and nothing else is named" (runs: Runs) {
  digs = runs.flat_map(run => {
    levels = List.filled_by(run.depth, level => level)
    alike(run.count, run.depth, levels.filter(level => (run.bits >> level) & 1 == 1))
  })

  journal = journal_of(digs)
  for part in Part.all {
    var slips = 0.0, share = 0.0
    for (depth, slipped) in digs {
      letters = parts(depth).bytes
      slips += F64(slipped.count(level => letters[level] == part.name[0]))
      share += F64(slipped.size * letters.count(letter => letter == part.name[0])) / F64(depth)
    }

    // Sums this small that aren't level differ by far more than a float's error.
    is_beyond = slips - share > 2.0 * share.sqrt() + 1e-10
    expect journal.is_beyond_chance(part) == is_beyond
    expect is_beyond or journal.pattern() != :weakest(part)
  }
}

fn factorial(n: Int) -> Int {
  if n == 0 { 1 } else { n * factorial(n - 1) }
}

// A player with no weak part forgets one floor at random in each of ten towns. This counts every
// way that could go, and gives how often a part is named. README.md quotes these figures.
fn percent_wrongly_blamed(depth: Depth) -> Int {
  at_each_end = if depth >= 5 { 2 } else { 1 }
  var blamed = 0
  for early in 0..=10 {
    for late in 0..=10 - early {
      middle = 10 - early - late
      digs = alike(early, depth, [0])
        + alike(middle, depth, [depth / 2])
        + alike(late, depth, [depth - 1])
      if journal_of(digs).pattern() is not :weakest(_) { continue }
      orders = factorial(10) / (factorial(early) * factorial(middle) * factorial(late))
      blamed += orders * at_each_end.pow(early + late) * (depth - 2 * at_each_end).pow(middle)
    }
  }

  ways = Int(depth).pow(10)
  (100 * blamed + ways / 2) / ways
}

test percent_wrongly_blamed {
  3 => 6
  4 => 4
  5 => 4
  6 => 6
  7 => 2
}

test "a second dig in a town isn't counted, but its number at another depth is another town" {
  var journal = journal_of([(3, [1])])
  journal.record(Dig { address: Address { number: 1000, depth: 3 }, slipped_levels: [] })
  expect journal == journal_of([(3, [1])])
  journal.record(Dig { address: Address { number: 1000, depth: 4 }, slipped_levels: [] })
  expect journal.digs.size == 2
}

test "a percentage is rounded to the nearest" {
  expect Tally { slipped: 2, seen: 3 }.percent() == 67
  expect Tally {}.percent() == 0
}

test "the next town is one that hasn't been dug" {
  var journal = journal_of([(3, []), (3, []), (4, [])])
  last = Address { number: 9999, depth: 3 }
  expect journal.next_undug(last) == last
  journal.record(Dig { address: last, slipped_levels: [] })
  expect journal.next_undug(last) == Address { number: 1002, depth: 3 }
}
