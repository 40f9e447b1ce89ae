// The player's record of her digs, and what it says about which floors she forgets.
import json { Json }
import ./builder { Address, TownNumber }
import ./town { Depth }

// A floor has slipped if the shaft met rock on it.
pub data Dig { address: Address, slipped_levels: List<Int> }
pub Dig is Json

pub data Journal { digs: List<Dig> = [] }
pub Journal is Json

pub fn Journal.has_dug(self, address: Address) -> Bool { @digs.any(dig => dig.address == address) }

// Only the first dig in a town counts, since she has seen the answer after that.
pub fn Journal.record(edit self, take dig: Dig) {
  claim @digs == if (old self).has_dug(dig.address) { old @digs } else { old @digs + [dig] }

  if not @has_dug(dig.address) { @digs.push(dig) }
}

// The first town that she hasn't dug, counting on from this one and starting again after the last.
pub fn Journal.next_undug(self, from: Address) -> Address? {
  claim if result is some(address) { address.depth == from.depth and not @has_dug(address) }

  var address = from
  for _ in builder.first_dealt..=builder.last_number {
    if not @has_dug(address) { return address }
    address.number = TownNumber.of(address.number + 1) else builder.first_dealt
  }

  none
}

pub type Part = early | middle | late

pub fn part_of(level: Int, depth: Depth) -> Part {
  require 0 <= level < depth

  third = (depth + 1) / 3
  if level < third { :early } else if level < depth - third { :middle } else { :late }
}

// Every town has floors of all three parts, and neither end of it is favored.
pub proof fn parts_are_even(level: Int, depth: Depth) {
  require 0 <= level < depth
  claim part_of(0, depth) == :early and part_of(depth / 2, depth) == :middle
  claim (part_of(level, depth) == :early) == (part_of(depth - 1 - level, depth) == :late)
}

// Of some floors that she has seen, how many slipped.
pub data Tally { slipped: Int = 0, seen: Int = 0 }

pub fn Tally.percent(self) -> Int {
  if @seen == 0 { 0 } else { (100 * @slipped + @seen / 2) / @seen }
}

// The parts don't all have as many floors, so it's their rates that are compared.
fn Tally.is_worse_than(self, other: Tally) -> Bool { @slipped * other.seen > other.slipped * @seen }

fn Journal.tally(self, counts: fn(Int, Depth) -> Bool) -> Tally {
  var tally = Tally {}
  for dig in @digs {
    for level in 0..dig.address.depth {
      if not counts(level, dig.address.depth) { continue }
      tally.seen += 1
      if dig.slipped_levels.has(level) { tally.slipped += 1 }
    }
  }

  tally
}

pub fn Journal.part_tally(self, part: Part) -> Tally {
  @tally((level, depth) => part_of(level, depth) == part)
}

// The tally for one level, over the towns of one depth.
pub fn Journal.level_tally(self, level: Int, depth: Depth) -> Tally {
  @tally((dug_level, dug_depth) => dug_level == level and dug_depth == depth)
}

pub fn Journal.clear_count(self, depth: Depth) -> Int {
  @digs.count(dig => dig.address.depth == depth and dig.slipped_levels.is_empty())
}

// With fewer slips than this in a part, it could be bad luck.
const fewest_telling_slips = 3

pub type Pattern = no_digs | no_slips | unclear | weakest(Part)

pub fn Journal.pattern(self) -> Pattern {
  if @digs.is_empty() { return :no_digs }
  if @digs.all(dig => dig.slipped_levels.is_empty()) { return :no_slips }

  for part in Part.all {
    tally = @part_tally(part)
    is_worst = Part.all.all(other => other == part or tally.is_worse_than(@part_tally(other)))
    if is_worst and tally.slipped >= fewest_telling_slips { return :weakest(part) }
  }

  :unclear
}
