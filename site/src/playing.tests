// Helpers that play the page as a person would, by reading what it draws.
import json
import test_tabs { BrowserTab, css, open_tab, wait }
import ./rules/builder { Address }
import ./rules/expedition { Ending }
import ./rules/grid { Cell }
import ./rules/journal { Dig, Journal }
import ./rules/ledger { Ledger }
import ./rules/sketch { at, journal_of_all_but }

// Its true patch is K8, L8, K9 and L9.
pub const small_town = Address { number: 4540, depth: 3 }

pub const unnoted = "You started over, so this dig isn't in your notes."

// A low frame rate keeps long games quick to test.
pub fn open_game(address: Str = "/") -> BrowserTab {
  tab = open_tab(address)
  tab.set_frame_rate(10)
  tab
}

pub fn link_to(address: Address) -> Text {
  "/?town={address.number}&floors={address.depth}&pace=trot"
}

// Follows a link to this town, and starts down it.
pub fn enter_town(address: Address) -> BrowserTab {
  tab = open_game(link_to(address))
  tab.click("Follow the hen")
  tab
}

// A visit puts the frame rate back.
pub fn visit(tab: BrowserTab, link: Str) {
  tab.visit(link)
  tab.set_frame_rate(10)
}

pub fn follow_link(tab: BrowserTab, link: Str) {
  visit(tab, link)
  tab.click("Follow the hen")
}

pub fn attribute(tab: BrowserTab, selector: Str, name: Str) -> Text {
  tab.attribute(css(selector), name) else panic("{selector} has no {name}")
}

// The cells that a path fills. Each is a square that begins "M80 120h".
pub fn filled_cells(tab: BrowserTab, selector: Str) -> List<Cell> {
  var cells = List<Cell>()
  for square in attribute(tab, selector, "d").split('M') {
    (x, some(y)) = square.cut('h').0.cut(' ') else continue
    cells.push(Cell { column: number(x) / 40, row: number(y) / 40 })
  }

  cells
}

// Whether a path goes around exactly these cells.
pub fn is_outline_of(tab: BrowserTab, selector: Str, cells: [Cell]) -> Bool {
  edges = attribute(tab, selector, "d").split('M').list()
  grid.all_cells().all(cell => {
    // A cell is inside if a line from it to the left side of the board crosses the path an odd
    // number of times.
    crossings = List.filled_by(cell.column + 1, column => "{40 * column} {40 * cell.row}v40")
    (crossings.count(edge => edges.has(edge)) % 2 == 1) == cells.has(cell)
  })
}

pub fn number(text: Str) -> Int { text.to_int() else panic("{text} isn't a number") }

pub fn heading(tab: BrowserTab) -> Text { tab.texts(css(".story h2")).join("|") }

// Waits out the dark second before a plan, with a few frames to spare.
pub fn wait_for_plan() { wait(1300ms) }

// From the dark before floor 1, this checks the town's floors and its glance, and stops on floor 2.
pub fn expect_town(tab: BrowserTab, depth: Int, glance: Duration) {
  wait(glance + 800ms)
  expect heading(tab) == "Floor 1 of {depth}"
  wait(600ms)
  expect heading(tab) == "Floor 2 of {depth}"
}

// Follows the hen all the way down and climbs back up. Gives each plan's open cells.
pub fn read_plans(tab: BrowserTab) -> List<List<Cell>> {
  var plans = List<List<Cell>>()
  loop {
    wait_for_plan()
    plans.push(filled_cells(tab, ".plan .open"))
    if tab.is_visible("Climb back up") { break }
    tab.click("Next floor")
  }

  tab.click("Climb back up")
  plans
}

// What `read_plans` should give in this town.
pub fn plans_of(address: Address) -> List<List<Cell>> {
  builder.build(address).floors.map(floor => floor.open_cells())
}

// Opens the game, and goes down a town that's dealt and back up. Gives the tab and the plans.
pub fn after_the_chase() -> (BrowserTab, List<List<Cell>>) {
  tab = open_game()
  tab.click("Follow the hen")
  (tab, read_plans(tab))
}

pub fn mark(tab: BrowserTab, cell: Cell) { tab.click(css("[data-cell={cell.name()}]")) }

// The cell on which a mark or a landmark is centered, by a transform such as "translate(60 100)".
pub fn cell_under(tab: BrowserTab, selector: Str) -> Cell {
  (x, y) = attribute(tab, selector, "transform").replace("translate(", "").replace(")", "").cut(' ')
  Cell { column: number(x) / 40, row: number(y else "") / 40 }
}

// The cells that are open on exactly these levels, of the plans that were read.
pub fn open_only_on(plans: [List<Cell>], levels: [Int]) -> List<Cell> {
  grid.all_cells().filter(cell => {
    List
      .filled_by(plans.size, level => plans[level].has(cell) == levels.has(level))
      .all(agrees => agrees)
  })
}

pub fn dig(tab: BrowserTab, cell: Cell) {
  mark(tab, cell)
  tab.click("Start the drill")
  wait(10s)
}

// Follows the hen down, climbs back up, and digs at a square such as "K8".
pub fn dig_at(tab: BrowserTab, square: Str) {
  _ = read_plans(tab)
  dig(tab, at(square))
}

pub fn set_out() -> BrowserTab {
  tab = open_game()
  tab.click("Start an expedition")
  tab
}

// Waits for floor 1 of an expedition's town to be lit, and gives up.
pub fn forfeit_town(tab: BrowserTab) {
  wait_for_plan()
  tab.click("Give up")
}

// Gives up this many towns, and goes on from each.
pub fn forfeit_towns(tab: BrowserTab, count: Int) {
  for _ in 0..count {
    forfeit_town(tab)
    press_main_button(tab)
  }
}

pub fn abandon_expedition(tab: BrowserTab) {
  tab.click("Abandon the expedition")
  tab.click("Abandon")
}

pub fn erase_notes(tab: BrowserTab) {
  tab.click("Erase these notes")
  tab.click("Erase")
}

// The floors and the glance that are chosen on the first screen, as in ["3", "6 s"].
pub fn choices(tab: BrowserTab) -> List<Text> { tab.texts(css(".choice [aria-pressed=true]")) }

// What the notes say of early, middle and late floors, as in "1 of 3 slipped".
pub fn figures(tab: BrowserTab) -> List<Text> { tab.texts(css(".part .figure")) }

// What the first screen says of the expedition that's under way.
pub fn underway(tab: BrowserTab) -> Text { tab.texts(css(".progress > *")).join(", ") }

// The town and the score in the header, as in "Town 2 of 8, Score 30".
pub fn standing(tab: BrowserTab) -> Text { tab.texts(css(".standing > *")).join(", ") }

// The first screen's best scores, at 10, 6 and 3 seconds.
pub fn bests(tab: BrowserTab) -> List<Int> { tab.texts(css(".bests dd")).map(text => number(text)) }

// Follows the hen down and climbs back up. Gives a cell that was open on every plan.
pub fn find_true_patch(tab: BrowserTab) -> Cell {
  plans = read_plans(tab)
  plans[0].first_where(cell => plans.all(plan => plan.has(cell))) else panic("there's no patch")
}

pub fn clear_town(tab: BrowserTab) { dig(tab, find_true_patch(tab)) }

// A reload puts the frame rate back.
pub fn reload(tab: BrowserTab) {
  tab.reload()
  tab.set_frame_rate(10)
}

pub fn press_main_button(tab: BrowserTab) { tab.click(css(".controls .primary")) }

pub fn noted_digs(tab: BrowserTab) -> List<Dig> {
  json.decode<Journal>(tab.stored(:local, "journal") else return []).digs
}

// The page doesn't say which town an expedition has dealt, so this reads what it saved.
pub fn begun_town(tab: BrowserTab) -> Address {
  ledger = json.decode<Ledger>(tab.stored(:local, "expeditions") else "")
  ledger.latest?.begun else panic("no town is begun")
}

pub fn save_journal(tab: BrowserTab, journal: Journal) {
  tab.store(:local, "journal", json.encode(journal))
}

// Presses a button while the notes hold every other town of this depth, so that this one is dealt.
pub fn press_for_town(tab: BrowserTab, button: Str, wanted: Address) {
  notes = tab.stored(:local, "journal")
  save_journal(tab, journal_of_all_but([wanted]))
  tab.click(button)
  tab.store(:local, "journal", notes)
}

// Opens the first screen between the towns of an expedition at 6 s, in which these have ended.
pub fn open_after(endings: [Ending]) -> BrowserTab {
  var ledger = Ledger()
  var seen = ledger.start(:trot, 1000, Journal {})
  for i, ending in endings {
    if i > 0 {
      seen = ledger.go_on(seen else panic("it has gone"), 1000, Journal {})
    }

    seen = ledger.end_town(seen else panic("it has gone"), ending)
  }

  tab = open_game()
  tab.store(:local, "expeditions", json.encode(ledger))
  tab
}

// What the summary says of each town.
pub fn shafts(tab: BrowserTab) -> List<Text> { tab.texts(css(".shafts li .sr-only")) }
