// The player's record of her digs: which towns she has dug, and which can still be dealt.
import json { Json }
import ./builder { Address, TownNumber }

// A floor has slipped if the shaft met rock on it.
pub data Dig { address: Address, slipped_levels: List<Int> }
pub Dig is Json

pub data Journal {
  digs: List<Dig> = [],
  // The towns that she first drilled after starting over. The notes show nothing of them.
  unnoted: List<Address> = [],
}

pub Journal is Json

pub fn Journal.has_dug(self, address: Address) -> Bool {
  @digs.any(dig => dig.address == address) or @unnoted.has(address)
}

// How she has already been shown a town's answer: on the first screen, or by her own dig.
pub type Spoiler = example | earlier_dig

// A dig in a town that has a spoiler isn't noted. If a town has both, it's called the example.
pub fn Journal.spoiler(self, address: Address) -> Spoiler? {
  claim (result == :example) == (address == builder.example)
  claim (result is none) == not (address == builder.example or @has_dug(address))

  if address == builder.example { return :example }
  if @has_dug(address) { :earlier_dig } else { none }
}

// A dig is noted unless its town has a spoiler, or she has started over.
pub fn Journal.record(edit self, take dig: Dig, has_started_over: Bool) {
  spec drilled = old dig.address
  spec counts = not ((old self).has_dug(drilled) or drilled == builder.example or has_started_over)
  claim @digs == if counts { old @digs + [dig] } else { old @digs }

  // Noted or not, the town counts as dug from now on, and no other is added or forgotten.
  claim @has_dug(drilled) or drilled == builder.example
  claim every other: Address {
    other == drilled or @has_dug(other) == (old self).has_dug(other)
  }

  if @spoiler(dig.address) is not none { return }
  if has_started_over { @unnoted.push(dig.address) } else { @digs.push(dig) }
}

spec fn steps_between(from: Int, to: Int) -> Int {
  if to >= from { to - from } else { to - from + builder.dealt_count }
}

// The first town that she hasn't dug, counting on from this one and starting again after the last.
// It also passes over those in `besides`.
pub fn Journal.next_undug(self, from: Address, besides: [Address] = []) -> Address? {
  claim if result is some(address) { address.depth == from.depth and not @has_dug(address) }
  claim if result is some(address) { not besides.has(address) }

  // It only gives up if there's no town left.
  claim if result is none and from.number >= builder.first_dealt {
    every number in builder.first_dealt..=builder.last_number {
      address = Address { number, depth: from.depth }
      @has_dug(address) or besides.has(address)
    }
  }

  // The first screen gives its example's answer away, so that's never dealt.
  claim if result is some(address) and from.number >= builder.first_dealt {
    address.number >= builder.first_dealt
  }

  var address = from
  for step in 0..builder.dealt_count {
    invariant if from.number >= builder.first_dealt {
      address.number >= builder.first_dealt
        and steps_between(from.number, address.number) == step % builder.dealt_count
        and every number in builder.first_dealt..=builder.last_number {
          passed = Address { number, depth: from.depth }
          steps_between(from.number, number) >= step or @has_dug(passed) or besides.has(passed)
        }
    }

    if not @has_dug(address) and not besides.has(address) { return address }
    address.number = TownNumber.of(address.number + 1) else builder.first_dealt
  }

  none
}
