// What the noted digs say about which floors the player forgets.
import ./journal { Dig }
import ./town { Depth }

pub type Part = early | middle | late

// The first and last floors are early and late, or the first and last two in a town of five or
// more.
spec fn is_in(part: Part, level: Int, depth: Depth) -> Bool {
  at_each_end = if depth >= 5 { 2 } else { 1 }
  match part {
    :early => level < at_each_end
    :middle => at_each_end <= level < depth - at_each_end
    :late => level >= depth - at_each_end
  }
}

pub fn part_of(level: Int, depth: Depth) -> Part {
  require 0 <= level < depth
  claim is_in(result, level, depth)

  third = (depth + 1) / 3
  if level < third { :early } else if level < depth - third { :middle } else { :late }
}

// Every town has floors of all three parts, and neither end of it is favored.
pub proof fn parts_are_even(level: Int, depth: Depth) {
  require 0 <= level < depth
  claim part_of(0, depth) == :early and part_of(depth / 2, depth) == :middle
  claim (part_of(level, depth) == :early) == (part_of(depth - 1 - level, depth) == :late)
}

// Of some floors that she has seen, how many slipped.
pub data Tally { slipped: Int = 0, seen: Int = 0 }

pub fn Tally.percent(self) -> Int {
  require 0 <= @slipped <= @seen
  claim 0 <= result <= 100 and if @slipped == 0 { result == 0 }

  // It's within half a point of the true rate.
  claim 2 * (result * @seen - 100 * @slipped).abs() <= @seen

  if @seen == 0 { 0 } else { (100 * @slipped + @seen / 2) / @seen }
}

// The parts don't all have as many floors, so it's their rates that are compared.
fn Tally.is_worse_than(self, other: Tally) -> Bool { @slipped * other.seen > other.slipped * @seen }

fn tally_where(digs: [Dig], counts: fn(Int, Depth) -> Bool) -> Tally {
  var tally = Tally {}
  for dig in digs {
    for level in 0..dig.address.depth {
      if not counts(level, dig.address.depth) { continue }
      tally.seen += 1
      if dig.slipped_levels.has(level) { tally.slipped += 1 }
    }
  }

  tally
}

spec fn seen_in(digs: [Dig], part: Part) -> Int {
  digs.sum(
    dig => range_list(0, dig.address.depth).count(level => is_in(part, level, dig.address.depth))
  )
}

spec fn slipped_in(digs: [Dig], part: Part) -> Int {
  digs.sum(
    dig => range_list(0, dig.address.depth)
      .count(level => is_in(part, level, dig.address.depth) and dig.slipped_levels.has(level))
  )
}

pub fn part_tally(digs: [Dig], part: Part) -> Tally {
  claim result.seen == seen_in(digs, part) and result.slipped == slipped_in(digs, part)
  claim 0 <= result.slipped <= result.seen

  tally_where(digs, (level, depth) => part_of(level, depth) == part)
}

// The tally for one level, over the towns of one depth.
pub fn level_tally(digs: [Dig], level: Int, depth: Depth) -> Tally {
  require 0 <= level < depth
  claim result.seen == digs.count(dig => dig.address.depth == depth)
  claim result.slipped
    == digs.count(dig => dig.address.depth == depth and dig.slipped_levels.has(level))

  tally_where(digs, (dug_level, dug_depth) => dug_level == level and dug_depth == depth)
}

pub fn clear_count(digs: [Dig], depth: Depth) -> Int {
  claim result == digs.count(dig => dig.address.depth == depth and dig.slipped_levels == [])

  // No dig counts both as clear and as a slip.
  claim every level in 0..depth {
    result + level_tally(digs, level, depth).slipped <= level_tally(digs, level, depth).seen
  }

  digs.count(dig => dig.address.depth == depth and dig.slipped_levels.is_empty())
}

// With fewer slips than this in a part, it could be bad luck.
const fewest_telling_slips = 3

pub type Pattern = no_digs | no_slips | unclear | weakest(Part)

spec fn has_highest_rate(digs: [Dig], part: Part) -> Bool {
  every other: Part {
    other == part
      or slipped_in(digs, part) * seen_in(digs, other)
        > slipped_in(digs, other) * seen_in(digs, part)
  }
}

// How much of this part slipped in one dig, in sixths, since a part has one, two or three floors.
spec fn sixths(dig: Dig, part: Part) -> Int {
  levels = range_list(0, dig.address.depth)
  6 * levels.count(level => is_in(part, level, dig.address.depth) and dig.slipped_levels.has(level))
    / levels.count(level => is_in(part, level, dig.address.depth))
}

// The middle is half of a town of four floors, and a fifth of a town of five. So bad digs at one
// depth can give it the highest rate by themselves, unless each dig also gets an equal say.
spec fn is_worst_dig_for_dig(digs: [Dig], part: Part) -> Bool {
  every other: Part {
    other == part or digs.sum(dig => sixths(dig, part)) > digs.sum(dig => sixths(dig, other))
  }
}

// The slips that a part would get if a dig's were spread evenly over the floors. It's in 420ths of
// a slip, since every depth divides 420.
spec fn fair_420ths(dig: Dig, part: Part) -> Int {
  levels = range_list(0, dig.address.depth)
  420 / dig.address.depth * levels.count(level => dig.slipped_levels.has(level))
    * levels.count(level => is_in(part, level, dig.address.depth))
}

claim every depth: Depth { 420 % depth == 0 }

// The part's slips pass its fair share by more than twice the square root of that share. Both sides
// are squared, so that nothing is rounded.
spec fn is_beyond_chance(digs: [Dig], part: Part) -> Bool {
  fair = digs.sum(dig => fair_420ths(dig, part))
  excess = 420 * slipped_in(digs, part) - fair
  excess > 0 and excess * excess > 4 * 420 * fair
}

spec fn is_to_blame(digs: [Dig], part: Part) -> Bool {
  slipped_in(digs, part) >= 3
    and has_highest_rate(digs, part)
    and is_worst_dig_for_dig(digs, part)
    and is_beyond_chance(digs, part)
}

pub fn pattern(digs: [Dig]) -> Pattern {
  claim (result == :no_digs) == (digs.size == 0)
  claim (result == :no_slips) == (digs.size > 0 and every dig in digs { dig.slipped_levels == [] })
  claim every part: Part { (result == :weakest(part)) == is_to_blame(digs, part) }

  if digs.is_empty() { return :no_digs }
  if digs.all(dig => dig.slipped_levels.is_empty()) { return :no_slips }

  for part in Part.all {
    if is_weakest(digs, part) { return :weakest(part) }
  }

  :unclear
}

fn is_weakest(digs: [Dig], part: Part) -> Bool {
  claim result == is_to_blame(digs, part)

  (tally, share) = (part_tally(digs, part), sixths_slipped(digs, part))
  is_worst = Part.all.all(
    other => other == part
      or (tally.is_worse_than(part_tally(digs, other)) and share > sixths_slipped(digs, other))
  )
  is_worst and tally.slipped >= fewest_telling_slips and is_far_past_fair_share(digs, part)
}

fn is_far_past_fair_share(digs: [Dig], part: Part) -> Bool {
  claim result == is_beyond_chance(digs, part)

  fair = digs.sum(dig => fair_share_in_420ths(dig, part))
  excess = 420 * part_tally(digs, part).slipped - fair
  excess > 0 and excess * excess > 4 * 420 * fair
}

fn fair_share_in_420ths(dig: Dig, part: Part) -> Int {
  claim result == fair_420ths(dig, part)

  var slipped = 0, in_part = 0
  for level in 0..dig.address.depth {
    if dig.slipped_levels.has(level) { slipped += 1 }
    if part_of(level, dig.address.depth) == part { in_part += 1 }
  }

  420 / dig.address.depth * slipped * in_part
}

fn sixths_slipped(digs: [Dig], part: Part) -> Int {
  claim result == digs.sum(dig => sixths(dig, part))

  digs.sum(dig => sixths_slipped_in_dig(dig, part))
}

fn sixths_slipped_in_dig(dig: Dig, part: Part) -> Int {
  claim result == sixths(dig, part)

  var seen = 0, slipped = 0
  for level in 0..dig.address.depth {
    if part_of(level, dig.address.depth) != part { continue }
    seen += 1
    if dig.slipped_levels.has(level) { slipped += 1 }
  }

  6 * slipped / seen
}

// If each of her shafts met rock on every floor or on none, no part has slipped more than another.
pub proof fn even_slips_blame_no_part(digs: [Dig]) {
  require every dig in digs {
    every level in 0..dig.address.depth {
      dig.slipped_levels.has(level) == dig.slipped_levels.has(0)
    }
  }

  claim pattern(digs) is not :weakest(_)

  sum_same(digs, dig => sixths(dig, :early), dig => sixths(dig, :middle))
  sum_same(digs, dig => sixths(dig, :late), dig => sixths(dig, :middle))
}

// The words never contradict the bars beside them.
pub proof fn words_match_bars(digs: [Dig], part: Part) {
  claim if pattern(digs) == :no_slips { part_tally(digs, part).slipped == 0 }
  claim if pattern(digs) is :weakest(named) {
    part_tally(digs, named).percent() >= part_tally(digs, part).percent()
  }

  if pattern(digs) is :weakest(named) and named != part {
    rounding_keeps_order(part_tally(digs, named), part_tally(digs, part))
  }
}

proof fn rounding_keeps_order(worse: Tally, better: Tally) {
  require 0 <= worse.slipped <= worse.seen and 0 <= better.slipped <= better.seen
  require worse.slipped * better.seen > better.slipped * worse.seen
  claim worse.percent() >= better.percent()

  (high, low) = (worse.percent(), better.percent())
  prove (2 * high + 1) * worse.seen * better.seen >= 200 * worse.slipped * better.seen
}
