// One expedition: eight towns, each as deep as the result before it has earned.
import json { Json }
import ./builder { Address, DealtNumber }
import ./journal { Journal }
import ./round { Pace }
import ./shaft { Outcome }
import ./town { Depth }

pub const town_count = 8

pub table Ending | points_per_floor: Int | floors_gained: Int {
  clear          | 10                    | 1
  close          | 5                     | 0
  missed         | 0                     | -1
  forfeited      | 0                     | -1
}

pub Ending is Json

pub table ending_of(outcome: Outcome) -> Ending {
  :clear    => :clear
  :close(_) => :close
  else      => :missed
}

// A town that's over, and how it ended.
pub data Leg { address: Address, ending: Ending }
pub Leg is Json

pub fn Leg.points(self) -> Int {
  claim result == match @ending {
    :clear => 10 * @address.depth
    :close => 5 * @address.depth
    :missed | :forfeited => 0
  }

  @ending.points_per_floor * @address.depth
}

pub fn Leg.next_depth(self) -> Depth {
  claim result == match @ending {
    :clear => min(@address.depth + 1, 7)
    :close => @address.depth
    :missed | :forfeited => max(@address.depth - 1, 3)
  }

  Depth.of(@address.depth + @ending.floors_gained) else @address.depth
}

fn depth_after(legs: [Leg]) -> Depth { legs.last()?.next_depth() else town.fewest_floors }

pub type Expedition {
  // This tells it from the others that she has started.
  pub readonly serial: Int,
  pub readonly pace: Pace,
  // The best score at its glance when it started.
  pub readonly score_to_beat: Int,
  pub readonly legs: List<Leg>,
  // The town that has been dealt, and neither drilled nor forfeited.
  pub readonly begun: Address?,
}
  claim @legs.size <= town_count
  // The first town has three floors, and each of the others follows from the one before it.
  claim every i, leg in @legs {
    leg.address.depth == if i == 0 { 3 } else { @legs[i - 1].next_depth() }
  }
  claim if @begun is some(address) {
    @legs.size < town_count and address.depth == depth_after(@legs)
  }
  // No town comes up twice, so none can score twice or be seen again.
  // allow(slow-guard): there are at most eight.
  claim every later, leg in @legs {
    every earlier in 0..later { @legs[earlier].address != leg.address }
  }
  claim every leg in @legs { @begun != leg.address }

pub Expedition is Json

pub fn Expedition.new(serial: Int, pace: Pace, score_to_beat: Int) -> Expedition {
  Expedition { serial, pace, score_to_beat, legs: [], begun: none }
}

pub fn Expedition.is_finished(self) -> Bool { @legs.size == town_count }

pub fn Expedition.score(self) -> Int {
  claim result
    == 10 * @legs.sum(leg => if leg.ending == :clear { leg.address.depth } else { 0 })
      + 5 * @legs.sum(leg => if leg.ending == :close { leg.address.depth } else { 0 })

  @legs.sum(leg => leg.points())
}

pub fn Expedition.is_new_best(self) -> Bool { @is_finished() and @score() > @score_to_beat }

// Which of the eight towns is begun, or else comes next, counting from 1.
pub fn Expedition.town_number(self) -> Int { @legs.size + 1 }

// The floors of the town that's begun, or else of the next one.
pub fn Expedition.depth(self) -> Depth { depth_after(@legs) }

// Begins the next town, which is the first one from the drawn number on that's new to her.
pub fn Expedition.deal(edit self, drawn: DealtNumber, journal: Journal) {
  require @begun is none and not @is_finished()
  claim self == Expedition { ..old self, begun: @begun } and @begun is not none

  // She only gets a town that she has dug if she has dug all the others too, or been dealt them.
  claim if @begun is some(dealt) and journal.has_dug(dealt) {
    every number in builder.first_dealt..=builder.last_number {
      other = Address { number, depth: dealt.depth }
      journal.has_dug(other) or @legs.any(leg => leg.address == other)
    }
  }

  from = Address { number: drawn, depth: @depth() }
  dealt = @legs.map(leg => leg.address)
  @begun = journal.next_undug(from, besides: dealt)
    else Journal {}.next_undug(from, besides: dealt)
    else panic("seven towns can't use up a depth")
}

// Ends the town that's begun, if there is one.
pub fn Expedition.end_town(edit self, ending: Ending) {
  claim self == Expedition { ..old self, legs: @legs, begun: none }
  claim if old @begun is some(address) {
    @legs == old @legs + [Leg { address, ending }]
  } else {
    @legs == old @legs
  }

  if @begun.take() is some(address) { @legs.push(Leg { address, ending }) }
}
