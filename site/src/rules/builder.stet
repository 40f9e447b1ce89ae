// Lays out a town from its number. This code only proposes floors, and `Town.of` judges them.
//
// A town with N floors has N + 1 sites, and each floor has a room on all of them but one. The site
// that no floor misses is the true patch, and each of the others is one floor's false patch.
//
// A link has to outlast a new release of Stet. So this file and streets.stet draw only by `below`,
// `float`, `sample` and `shuffle`, whose results Stet promises to keep.
import json { Json }
import random { Rng }
import ./floor { Block, Floor, Purpose, Room }
import ./grid { Cell, Line }
import ./streets
import ./town { Depth, Landmark, LandmarkKind, Town }

// Towns with lower numbers are never dealt, so the first screen can use one as its example.
pub const first_dealt = 1000
pub const last_number = 9999
pub const dealt_count = last_number - first_dealt + 1

pub type TownNumber = Int where 1 <= it <= last_number
pub type DealtNumber = Int where first_dealt <= it <= last_number

// The same address always gives the same town, so it can be sent to a friend.
pub data Address { number: TownNumber, depth: Depth }
pub Address is Json

// The first screen shows this town with its shaft already dug.
pub const example = Address { number: 706, depth: 3 }

const fewest_rooms = 4
const longest_wall = 4
const largest_room = 12
const most_attempts = 500

pub fn build(address: Address) -> Town {
  var rng = random.stream(address.number, address.depth)
  for _ in 0..most_attempts {
    if attempt(edit rng, address.depth) is some(town) { return town }
  }

  panic("no fair town was found")
}

fn attempt(edit rng: Rng, depth: Depth) -> Town? {
  landmarks = place_landmarks(edit rng)
  pillars = landmarks.map(landmark => landmark.cell)

  var sites = List<Block>()
  for _ in 0..=depth { sites.push(try place_site(edit rng, sites, pillars)) }

  // Without the shuffles, a site's place or a floor's look would hint at the part that it plays.
  rng.shuffle(edit sites)
  var floors = List<Floor>()
  for missed in sites[1..] {
    floors.push(try lay_floor(edit rng, sites, missed, pillars, floors))
  }

  rng.shuffle(edit floors)
  Town.of(floors, landmarks)
}

// The landmarks stand in a pinwheel, so that every part of a plan is near one.
fn place_landmarks(edit rng: Rng) -> List<Landmark> {
  var kinds: List<LandmarkKind> = LandmarkKind.all
  rng.shuffle(edit kinds)
  rows = if rng.float() < 0.5 { [3, 9, 1, 7] } else { [7, 1, 9, 3] }
  columns = [1, 4, 7, 10]
  List.filled_by(kinds.size, i => Landmark {
    kind: kinds[i],
    cell: Cell { column: columns[i], row: rows[i] + rng.below(2) },
  })
}

// A site is two cells square. Taking the roomiest of a few choices spreads the sites out.
fn place_site(edit rng: Rng, taken: [Block], kept_solid: [Cell]) -> Block? {
  var choices = List<Block>()
  for _ in 0..60 {
    (left, top) = (rng.below(grid.size - 1), rng.below(grid.size - 1))
    site = Block { left, top, right: left + 1, bottom: top + 1 }
    if fits(site, taken, kept_solid) { choices.push(site) }
    if choices.size == 3 { break }
  }

  choices.max_by(site => taken.map(other => site.gap_to(other)).min() else 0)
}

fn fits(block: Block, others: [Block], kept_solid: [Cell]) -> Bool {
  others.all(other => block.gap_to(other) >= 1) and not kept_solid.any(cell => block.has(cell))
}

fn lay_floor(
  edit rng: Rng,
  sites: [Block],
  missed: Block,
  pillars: [Cell],
  others: [Floor],
) -> Floor? {
  kept_solid = pillars + missed.cells()
  var blocks = sites.filter(site => site != missed)
  if blocks.size < fewest_rooms {
    // The shallowest towns get a spare room on each floor, or they'd be too bare.
    blocks.push(try place_site(edit rng, sites, pillars))
  }

  rng.shuffle(edit blocks)
  for _ in 0..4 {
    for i in 0..blocks.size {
      wider = widen(edit rng, blocks[i]) else continue
      neighbors = blocks.filter(other => other != blocks[i])
      if fits(wider, neighbors, kept_solid) { blocks[i] = wider }
    }
  }

  purposes = rng.sample(Purpose.all, blocks.size)
  rooms = List.filled_by(blocks.size, i => Room { block: blocks[i], purpose: purposes[i] })
  streets.join_rooms(edit rng, rooms, kept_solid, others)
}

// Moves one wall out by a cell, so that a site's room has another shape on each floor.
fn widen(edit rng: Rng, block: Block) -> Block? {
  wider = match rng.below(4) {
    0 => Block { ..block, left: try Line.of(block.left - 1) }
    1 => Block { ..block, top: try Line.of(block.top - 1) }
    2 => Block { ..block, right: try Line.of(block.right + 1) }
    else => Block { ..block, bottom: try Line.of(block.bottom + 1) }
  }

  (width, height) = (wider.width(), wider.height())
  if max(width, height) > longest_wall or width * height > largest_room { return none }
  wider
}
