import ./sketch { journal_of }

test "a second dig in a town isn't counted, but its number at another depth is another town" {
  var journal = journal_of([(3, [1])])
  journal.record(Dig { address: Address { number: 1000, depth: 3 }, slipped_levels: [] })
  expect journal == journal_of([(3, [1])])
  journal.record(Dig { address: Address { number: 1000, depth: 4 }, slipped_levels: [] })
  expect journal.digs.size == 2
}

test "the next town is one that hasn't been dug" {
  var journal = journal_of([(3, []), (3, []), (4, [])])
  last = Address { number: 9999, depth: 3 }
  expect journal.next_undug(last) == last
  journal.record(Dig { address: last, slipped_levels: [] })
  expect journal.next_undug(last) == Address { number: 1002, depth: 3 }
}
