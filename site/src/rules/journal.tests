import ./sketch { journal_of }

fn clear_dig(address: Address) -> Dig { Dig { address, slipped_levels: [] } }

test "a second dig in a town isn't counted, but its number at another depth is another town" {
  var journal = journal_of([(3, [1])])
  journal.record(clear_dig(Address { number: 1000, depth: 3 }), has_started_over: false)
  expect journal == journal_of([(3, [1])])
  journal.record(clear_dig(Address { number: 1000, depth: 4 }), has_started_over: false)
  expect journal.digs.size == 2
}

test "the next town is one that hasn't been dug" {
  var journal = journal_of([(3, []), (3, []), (4, [])])
  last = Address { number: 9999, depth: 3 }
  expect journal.next_undug(last) == last
  journal.record(clear_dig(last), has_started_over: false)
  expect journal.next_undug(last) == Address { number: 1002, depth: 3 }
}

test "the example is called the example, even if old notes have a dig there" {
  journal = Journal { digs: [clear_dig(builder.example)] }
  expect journal.has_dug(builder.example) and journal.spoiler(builder.example) == :example
}
