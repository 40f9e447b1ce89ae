import test_tabs { BoundingBox, BrowserTab, css, wait }
import ../playing {
  attribute, cell_under, enter_town, filled_cells, heading, mark, open_game, press_main_button,
  wait_for_plan,
}
import ../rules/builder { Address }
import ../rules/grid { Cell }
import ../rules/town { Town }

with test_tabs

// Plays a whole round, and calls `look` in the dark and in the light on each floor, on the surface,
// as each sheet is stacked, and as each is lifted.
fn tour(tab: BrowserTab, town: Town, look: fn()) {
  for level in 0..town.depth() {
    expect heading(tab) == "Floor {level + 1} of {town.depth()}" and tab.count(css(".plan")) == 0
    look()
    wait_for_plan()
    expect tab.count(css(".plan")) == 1
    look()
    press_main_button(tab)
  }

  look()
  mark(tab, town.true_patch[0])
  look()
  tab.click("Start the drill")
  wait(900ms)
  for level in 0..town.depth() {
    expect tab.count(css(".tracing")) == level + 1
    look()
    wait(1200ms)
  }

  for floor in 1..=town.depth() {
    tab.click("Stack floor {floor}")
    look()
  }
}

fn expect_landmarks(tab: BrowserTab, board: Str, town: Town) {
  expect attribute(tab, board, "viewBox") == "-28 -28 536 536"
  expect tab.count(css("{board} .landmark")) == 4
  for landmark in town.landmarks {
    selector = "{board} .landmark-{landmark.kind.name}"
    expect tab.is_visible(css(selector)) and cell_under(tab, selector) == landmark.cell
  }
}

test "at every depth, each stage shows all the town's landmarks in their places" {
  address = Address { number: 4821, depth: each(3, 4, 5, 6, 7) }
  (tab, town) = (enter_town(address), builder.build(address))
  tour(tab, town, () => expect_landmarks(tab, ".board", town))
}

test "the example's plans and their stack have the same landmarks" {
  (tab, town) = (open_game(), builder.build(Address { number: 706, depth: 3 }))
  for nth in 1..=4 {
    expect_landmarks(tab, ".example figure:nth-of-type({nth}) .board", town)
  }
}

// Whether a shape on the screen reaches just as far across the board as these cells do.
fn spans(shape: BoundingBox, cells: [Cell], board: BoundingBox) -> Bool {
  pixels_per_unit = board.width / 536.0
  (columns, rows) = (cells.map(cell => Int(cell.column)), cells.map(cell => Int(cell.row)))
  edges = [
    (shape.x - board.x, columns.min() else 0),
    (shape.y - board.y, rows.min() else 0),
    (shape.x + shape.width - board.x, (columns.max() else 0) + 1),
    (shape.y + shape.height - board.y, (rows.max() else 0) + 1),
  ]

  edges.all(((pixels, line)) => (pixels - F64(28 + 40 * line) * pixels_per_unit).abs() < 1.0)
}

// This one measures the screen, so it also sees what a style or a transform does to one floor.
test "all seven plans of the deepest town are at one scale on the screen" {
  set_time_limit(3m)
  (width, height) = each((1280, 720), (390, 664))
  address = Address { number: 4821, depth: 7 }
  tab = enter_town(address)
  tab.resize(width, height)
  (board, landmarks) = (tab.bounding_box(css(".board")), tab.bounding_boxes(css(".landmark")))
  for _ in 0..7 {
    wait_for_plan()
    expect tab.bounding_box(css(".board")) == board
    expect tab.bounding_boxes(css(".landmark")) == landmarks
    expect spans(tab.bounding_box(css(".plan .open")), filled_cells(tab, ".plan .open"), board)
    press_main_button(tab)
  }

  expect heading(tab) == "Where will you dig?"
  expect tab.bounding_boxes(css(".landmark")) == landmarks
}
