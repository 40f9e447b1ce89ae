// What's in sight, and where, in windows of every size. These measure the page in Chromium.
import random
import test_tabs { BoundingBox, BrowserTab, css, wait }
import ./playing {
  abandon_expedition, begun_town, dig, dig_at, enter_town, find_true_patch, forfeit_town, heading,
  mark, open_after, open_game, press_main_button, read_plans, reload, set_out, wait_for_plan,
}
import ./rules/builder { Address }
import ./rules/expedition { Ending }
import ./rules/sketch { at }

with test_tabs

fn board_box(tab: BrowserTab) -> BoundingBox { tab.bounding_box(css(".board")) }

test "the whole board is in sight, and stays put from the first plan to the stack" {
  set_time_limit(3m)
  (width, height) = each((1280, 720), (390, 664), (844, 390), (820, 1100))
  tab = open_game()
  tab.resize(width, height)
  tab.click("Follow the hen")
  wait_for_plan()
  first = board_box(tab)
  expect first.y >= 0.0 and first.y + first.height <= F64(height) and first.width > 300.0

  mark(tab, read_plans(tab)[0][0])
  expect board_box(tab) == first
  tab.click("Start the drill")
  wait(5s)
  expect board_box(tab) == first
  expect not tab.overflows_horizontally(css("html"))
}

test "in half of a laptop's screen, no plan is cut off, and the verdict leaves the stack in sight" {
  tab = open_game()
  tab.resize(683, 700)
  tab.click("Follow the hen")
  wait_for_plan()
  first = board_box(tab)
  expect first.y >= 0.0 and first.y + first.height <= 700.0

  mark(tab, read_plans(tab)[0][0])
  tab.press("enter")
  wait(5s)
  expect tab.is_visible(css(".true-patch")) and board_box(tab) == first
}

// These run from the smallest window in which a round has to fit to a large screen. Most lie on
// both sides of the styles' limits, and the rest are drawn from among the small ones.
fn window_sizes() -> List<(Int, Int)> {
  var sizes: List<(Int, Int)> = [(568, 280), (667, 331), (844, 340), (1280, 300)]
  for width in [320, 375, 440, 600, 700, 768, 769, 992, 993, 1920] {
    for height in [450, 512, 513, 610, 710, 800, 1000] { sizes.push((width, height)) }
  }

  for width in [320, 400, 560, 561, 1920] {
    for height in [256, 400, 401] { sizes.push((width, height)) }
  }

  var rng = random.new(1)
  for _ in 0..15 { sizes.push((320 + rng.below(320), 256 + rng.below(256))) }

  sizes
}

fn is_in_window(box: BoundingBox, width: Int, height: Int) -> Bool {
  (box.x >= 0.0 and box.x + box.width <= F64(width))
    and (box.y >= 0.0 and box.y + box.height <= F64(height))
}

const smallest_board = 140.0

// Follows a link in a window of this size, and wins. It calls `look` at each plan, on the surface,
// in the drill and at the verdict.
fn win_in_window(width: Int, height: Int, look: fn(BrowserTab)) {
  tab = open_game("/?town=4540&floors=3&pace=trot")
  tab.resize(width, height)
  tab.click("Follow the hen")
  for _ in 0..3 {
    wait_for_plan()
    expect tab.count(css(".plan")) == 1
    look(tab)
    press_main_button(tab)
  }

  look(tab)
  mark(tab, at("K8"))
  tab.click("Start the drill")
  look(tab)
  wait(5s)
  expect heading(tab) == "Fresh air!"
  look(tab)
}

test "on a phone in split screen, or at 400% zoom, a round has a board that can be read" {
  set_time_limit(3m)
  (width, height) = each((412, 360), (360, 320), (360, 361), (320, 321), (320, 256))
  win_in_window(width, height, tab => {
    expect board_box(tab).width >= smallest_board
    expect is_in_window(board_box(tab), width, height)
    expect is_in_window(tab.bounding_box(css(".controls .primary")), width, height)
  })
}

test "in a smaller window the board is still as large, and a round can be won by scrolling" {
  win_in_window(341, 162, tab => { expect board_box(tab).width >= smallest_board })
}

// The main button takes the focus, so the page would scroll to it if it were out of sight.
fn board_in_window(tab: BrowserTab, width: Int, height: Int) -> BoundingBox {
  tab.resize(width, height)
  (board, button) = (board_box(tab), tab.bounding_box(css(".controls .primary")))
  expect is_in_window(board, width, height) and board.width > 0.3 * F64(min(width, height))
  expect board.width >= smallest_board
  expect is_in_window(button, width, height) and not button.overlaps(board)
  board
}

fn board_in_each_window(tab: BrowserTab) -> List<BoundingBox> {
  window_sizes().map(((width, height)) => board_in_window(tab, width, height))
}

test "in a window of any shape, the board and the main button are in sight at each stage" {
  set_time_limit(5m)
  tab = enter_town(Address { number: 4821, depth: 7 })
  wait_for_plan()
  boards = board_in_each_window(tab)
  expect tab.count(css(".plan")) == 1

  _ = read_plans(tab)
  mark(tab, at("A1"))
  expect board_in_each_window(tab) == boards
  tab.click("Start the drill")
  expect board_in_each_window(tab) == boards
  wait(10s)
  expect tab.is_visible(css(".true-patch")) and board_in_each_window(tab) == boards
}

test "in a window of any shape, starting over and its verdict leave the board where it was" {
  set_time_limit(5m)
  address = Address { number: 4821, depth: 7 }
  tab = enter_town(address)
  wait_for_plan()
  boards = board_in_each_window(tab)
  tab.click("Start over")

  // A false patch has the longest verdict.
  _ = read_plans(tab)
  dig(tab, builder.build(address).false_patches[6][0][0])
  expect tab.has_text(css(".story"), "You started over") and board_in_each_window(tab) == boards
}

test "starting over from the foot of a small window brings the whole plan back into sight" {
  // In the wider window, only the marking is tall enough to scroll.
  (width, height, is_marking) = each((320, 450, false), (320, 450, true), (568, 280, true))
  tab = enter_town(Address { number: 4821, depth: 3 })
  tab.resize(width, height)
  first = board_box(tab)
  if is_marking { _ = read_plans(tab) }
  tab.scroll_by(css("html"), 0, 500)
  expect board_box(tab).y < first.y
  tab.click("Start over")
  wait_for_plan()
  expect board_box(tab) == first and not tab.overflows_horizontally(css("html"))
}

test "in a window of any shape, an expedition's score and points leave the board where it was" {
  set_time_limit(5m)
  tab = open_after(List.filled(7, Ending.clear))
  tab.click("Continue the expedition")
  town = builder.build(begun_town(tab))
  wait_for_plan()
  boards = board_in_each_window(tab)

  // A false patch has the longest verdict.
  _ = read_plans(tab)
  dig(tab, town.false_patches[6][0][0])
  expect tab.is_visible("0 points") and board_in_each_window(tab) == boards
}

test "in a window of any shape, a verdict's warnings are in sight with the board and the button" {
  set_time_limit(5m)
  tab = set_out()
  answer = find_true_patch(tab)
  other = open_game()
  if each(true, false) { other.click("Continue the expedition") } else { abandon_expedition(other) }

  other.close()
  dig(tab, answer)
  for (width, height) in window_sizes() {
    board = board_in_window(tab, width, height)
    (warnings, story) = (tab.bounding_boxes(css(".caution")), tab.bounding_box(css(".story")))
    expect warnings.size == 2
    for warning in warnings {
      expect is_in_window(warning, width, height) and not warning.overlaps(board)

      // Words that don't fit are cut off at the foot of the story.
      expect not warning.overlaps(story)
        or warning.y + warning.height < story.y + story.height + 1.0
    }
  }
}

test "making room in the smallest windows costs the others none of their board" {
  tab = enter_town(Address { number: 4821, depth: 3 })
  for (width, height, least) in [
    (568, 280, 153.0), (667, 331, 223.0), (1280, 300, 231.0), (600, 450, 175.0), (320, 450, 220.0),
    (440, 512, 282.0), (390, 664, 351.0),
  ] {
    expect board_in_window(tab, width, height).width >= least
  }
}

test "one pixel of the window decides where the words go, and whether there's a cutaway" {
  tab = open_game("/?town=4540&floors=3&pace=stroll")
  tab.click("Follow the hen")
  wait_for_plan()
  for (width, height, board_width, are_words_beside, has_cutaway) in [
    (400, 400, 220.0, true, false), (400, 401, 171.0, false, true),
    (560, 300, 252.0, true, false), (561, 300, 148.0, true, true),
    (992, 1000, 584.0, false, true), (993, 1000, 433.0, true, true),
  ] {
    tab.resize(width, height)
    (board, words) = (board_box(tab), tab.bounding_box(css(".story")))
    expect board.width.round() == board_width
    expect (words.x >= board.x + board.width) == are_words_beside
    expect (words.y + words.height <= board.y) != are_words_beside
    expect tab.is_visible(css(".cutaway")) == has_cutaway
    expect heading(tab) == "Floor 1 of 3" and tab.count(css(".plan")) == 1
  }
}

// A hover fails if the button can't be scrolled to, or if something else is on top of it.
fn expect_usable(tab: BrowserTab) {
  for (width, height) in [
    (341, 162), (200, 150), (160, 600), (319, 255), (1280, 120), (1280, 209),
  ] {
    tab.resize(width, height)
    if tab.count(css(".scene > .board, .surface")) > 0 {
      expect board_box(tab).width >= smallest_board
    }

    for label in tab.texts(css("button:not([aria-label])")) { tab.hover(label) }
    for label in tab.texts(css("button[aria-label]")) { tab.hover("{label} floors") }
  }

  tab.resize(341, 162)
}

test "in windows too small for a round to fit, the board keeps its size and no button is lost" {
  set_time_limit(5m)
  tab = open_after(List.filled(6, Ending.forfeited))
  expect_usable(tab)
  tab.click("Continue the expedition")
  expect_usable(tab)
  answer = find_true_patch(tab)
  expect_usable(tab)
  dig(tab, answer)
  expect_usable(tab)
  press_main_button(tab)
  forfeit_town(tab)
  expect_usable(tab)
  tab.click("See the summary")
  expect_usable(tab)
}

test "in the smallest windows, the way on from a forfeit is in sight" {
  tab = set_out()
  forfeit_town(tab)
  for (width, height) in [(320, 256), (412, 360), (560, 256), (568, 280)] {
    tab.resize(width, height)
    expect is_in_window(tab.bounding_box("Next town: 3 floors"), width, height)
  }
}

test "in a window of any shape, the town and the score fit in the header" {
  set_time_limit(5m)
  tab = open_after(List.filled(7, Ending.clear))
  tab.click("Continue the expedition")
  forfeit_town(tab)
  for (width, height) in window_sizes() {
    tab.resize(width, height)
    expect is_in_window(tab.bounding_box(css(".standing")), width, height)
    expect not tab.overflows_horizontally(css("header"))
  }
}

test "on a laptop or a phone, an expedition can be started or continued without scrolling" {
  (width, height) = each((1366, 650), (390, 664))
  tab = open_game()
  tab.resize(width, height)
  expect is_in_window(tab.bounding_box("Start an expedition"), width, height)
  tab.click("Start an expedition")
  reload(tab)
  expect is_in_window(tab.bounding_box("Continue the expedition"), width, height)
}

test "back from a break, the expedition's button is in sight, even in the smallest windows" {
  (width, height) = each((1366, 650), (390, 664), (320, 450), (568, 280))
  tab = open_after([:clear])
  tab.resize(width, height)
  tab.click("Continue the expedition")
  forfeit_town(tab)
  tab.click("Take a break")
  expect is_in_window(tab.bounding_box("Continue the expedition"), width, height)
}

// `point_at` fails if something else is on top at that point.
fn expect_uncovered(tab: BrowserTab) {
  for x in [2.0, 120.0, 240.0, 360.0, 478.0] {
    for y in [2.0, 120.0, 240.0, 360.0, 478.0] { tab.point_at(css(".board"), x, y) }
  }
}

test "whichever button was pressed after the last town, nothing covers the next one's plan" {
  set_time_limit(5m)
  tab = enter_town(Address { number: 4821, depth: 3 })
  tab.resize(667, 331)
  tab.set_storage_full(each(false, true))
  dig_at(tab, "A1")

  for nth, _ in tab.texts(css("button")) {
    tab.click(tab.texts(css("button"))[nth])
    tab.press("escape")
    if not tab.is_visible("Next floor") { press_main_button(tab) }
    wait_for_plan()
    expect tab.count(css(".plan")) == 1
    expect_uncovered(tab)
    dig_at(tab, "A1")
  }
}
