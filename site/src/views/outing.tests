import test_tabs { BrowserTab, css, wait }
import ../playing {
  attribute, begun_town, bests, clear_town, dig, expect_town, find_true_patch, forfeit_town,
  heading, mark, noted_digs, open_after, open_game, plans_of, press_for_town, press_main_button,
  read_plans, set_out, standing, wait_for_plan,
}
import ../rules/builder { Address }
import ../rules/expedition { Ending }
import ../rules/grid
import ../rules/shaft { Outcome }

with test_tabs

fn award(tab: BrowserTab) -> Text { tab.texts(css(".award")).join("|") }

fn clear_all_eight(tab: BrowserTab) {
  var score = 0
  for i, depth in [3, 4, 5, 6, 7, 7, 7, 7] {
    if i > 0 { tab.click("Next town: {depth} floors") }
    expect heading(tab) == "Floor 1 of {depth}"
    expect standing(tab) == "Town {i + 1} of 8, Score {score}"
    clear_town(tab)
    score += 10 * depth
    expect heading(tab) == "Fresh air!" and award(tab) == "+{10 * depth} points"
    expect standing(tab) == "Town {i + 1} of 8, Score {score}"
  }

  tab.click("See the summary")
}

test "a perfect expedition scores 460, which is only a new best the first time" {
  set_time_limit(3m)
  tab = open_game()
  expect bests(tab) == [0, 0, 0]
  tab.click("Start an expedition")
  clear_all_eight(tab)
  expect tab.texts(css(".total b")) == ["460"] and tab.is_visible("New best!")
  expect tab.texts(css(".core figcaption span"))
    == ["1 of 1 clear", "1 of 1 clear", "1 of 1 clear", "1 of 1 clear", "4 of 4 clear"]
  expect bests(open_game()) == [0, 460, 0]

  tab.click("Start another expedition")
  clear_all_eight(tab)
  expect tab.texts(css(".total b")) == ["460"] and not tab.is_visible("New best!")
  tab.click("Back to the first screen")
  expect bests(tab) == [0, 460, 0] and noted_digs(tab).size == 16
}

fn dig_for(tab: BrowserTab, wanted: Outcome) {
  town = builder.build(begun_town(tab))
  square = grid.all_cells().first_where(cell => {
    town.landmark_at(cell) is none and match (shaft.outcome(town, cell), wanted) {
      (:close(_), :close(_)) | (:fooled(_), :fooled(_)) | (:wide(_), :wide(_)) => true
      (found, _) => found == wanted
    }
  })

  expect read_plans(tab) == town.floors.map(floor => floor.open_cells())
  dig(tab, square else panic("this town has no such square"))
}

test "each kind of verdict gives its points, and names the next town's floors" {
  set_time_limit(2m)
  towns: List<(Outcome, Text, Text, Text)> = [
    (:clear, "Fresh air!", "+30 points", "Next town: 4 floors"),
    (:clear, "Fresh air!", "+40 points", "Next town: 5 floors"),
    (:close(0), "So close", "+25 points", "Next town: 5 floors"),
    (:fooled(0), "a false patch", "0 points", "Next town: 4 floors"),
    (:clear, "Fresh air!", "+40 points", "Next town: 5 floors"),
    (:lost, "Solid rock", "0 points", "Next town: 4 floors"),
    (:wide(0), "slipped", "0 points", "Next town: 3 floors"),
    (:clear, "Fresh air!", "+30 points", "See the summary"),
  ]

  tab = set_out()
  for i, (wanted, verdict, points, button) in towns {
    dig_for(tab, wanted)
    expect tab.has_text(css(".story"), verdict) and award(tab) == points and tab.is_focused(button)

    // Few towns have a square that's close or wide, so the third and the seventh are chosen.
    match i + 2 {
      3 => press_for_town(tab, button, Address { number: 1013, depth: 5 })
      7 => press_for_town(tab, button, Address { number: 1015, depth: 4 })
      else => tab.click(button)
    }
  }

  expect noted_digs(tab).map(dug => Int(dug.address.depth)) == [3, 4, 5, 5, 4, 5, 4, 3]
  expect tab.texts(css(".total b")) == ["165"]
  expect tab.texts(css(".shafts li > b")) == ["30", "40", "25", "0", "40", "0", "0", "30"]
}

test "nothing gives the result away until the drill stops" {
  tab = set_out()
  mark(tab, find_true_patch(tab))
  tab.click("Start the drill")
  for _ in 0..7 {
    expect standing(tab) == "Town 1 of 8, Score 0" and award(tab) == ""
    expect tab.texts(css(".controls .primary")) == ["Drilling…"]
    wait(500ms)
  }

  wait(1s)
  expect standing(tab) == "Town 1 of 8, Score 30" and award(tab) == "+30 points"
}

test "every town is at the glance that it started with, and her choices stay as they were" {
  tab = open_game()
  tab.click("6 floors")
  tab.click("3 s")
  tab.click("Start an expedition")
  open_game().click("10 s")
  chosen = tab.stored(:local, "settings")
  expect heading(tab) == "Floor 1 of 3"
  clear_town(tab)
  press_main_button(tab)
  expect_town(tab, 4, 3s)
  expect tab.stored(:local, "settings") == chosen
}

test "an expedition deals the one town that isn't in her notes" {
  set_time_limit(2m)
  (tab, left) = (open_game(), Address { number: 5000, depth: 3 })
  press_for_town(tab, "Start an expedition", left)
  expect read_plans(tab) == plans_of(left)
}

test "giving up all eight scores nothing, notes nothing, and never shows a town again" {
  tab = set_out()
  var first_plans = Set<Text>()
  for town in 1..=8 {
    expect heading(tab) == "Floor 1 of 3" and standing(tab) == "Town {town} of 8, Score 0"
    wait_for_plan()
    first_plans.add(attribute(tab, ".plan .open", "d"))
    if town % 2 == 0 { mark(tab, find_true_patch(tab)) }
    expect tab.is_visible("Giving up forfeits this town, for 0 points.")
    tab.click("Give up")

    wait(1m)
    expect heading(tab) == "Town {town} forfeited" and tab.count(css(".board")) == 0
    tab.click(if town < 8 { "Next town: 3 floors" } else { "See the summary" })
  }

  expect first_plans.size == 8 and noted_digs(tab) == []
  expect tab.texts(css(".total b")) == ["0"] and not tab.is_visible("New best!")
}

test "a single town has no score, and no warning of a forfeit" {
  tab = set_out()
  forfeit_town(tab)
  tab.click("Take a break")
  tab.click("Follow the hen")
  expect standing(tab) == "" and not tab.has_text(css("body"), "forfeit")
  clear_town(tab)
  expect award(tab) == "" and tab.is_focused("Go deeper: 4 floors")
}

// The second click lands on whatever has taken the button's place.
test "the second half of a double click doesn't forfeit a town, begin one or skip the summary" {
  set_time_limit(3m)
  tab = open_after(List.filled(6, Ending.forfeited))
  tab.click("Continue the expedition")
  (width, height) = each((1280, 720), (844, 390), (390, 664))
  tab.resize(width, height)
  wait_for_plan()
  tab.double_click("Give up")
  expect heading(tab) == "Town 7 forfeited"
  tab.double_click("Next town: 3 floors")
  expect heading(tab) == "Floor 1 of 3" and standing(tab) == "Town 8 of 8, Score 0"
  forfeit_town(tab)
  tab.double_click("See the summary")
  expect heading(tab) == "The expedition is over"
}

// This goes by the button's place, since a step that names a disabled button waits for it.
fn tap(tab: BrowserTab, button: Str) {
  (box, around) = (tab.bounding_box(button), tab.bounding_box(css(".controls")))
  tab.point_at(css(".controls"), box.x - around.x + box.width / 2.0, box.y - around.y + 3.0)
  tab.pointer_down()
  tab.pointer_up()
}

test "a slow second tap, which lands on Give up, doesn't forfeit a town that she hasn't seen" {
  tab = open_game()
  tab.resize(667, 320)
  for town in 1..=2 {
    tap(tab, if town == 1 { "Start an expedition" } else { "Next town: 3 floors" })
    wait(600ms)
    tap(tab, "Give up")
    wait(700ms)
    expect heading(tab) == "Floor 1 of 3" and tab.count(css(".plan")) == 1
    expect not tab.is_focused("Give up")

    tab.click("Give up")
    expect heading(tab) == "Town {town} forfeited"
    wait(1s)
  }

  tab.click("Next town: 3 floors")
  wait_for_plan()
  tab.click("Next floor")
  expect heading(tab) == "Floor 2 of 3" and tab.count(css(".plan")) == 0
  tab.click("Give up")
  expect heading(tab) == "Town 3 forfeited"
}

// Each way into a town of an expedition, as a tab and the button to press in it.
fn way_in(nth: Int) -> (BrowserTab, Text) {
  match nth {
    0 => (open_game(), "Start an expedition")
    1 => (open_after(List.filled(7, Ending.clear)), "Continue the expedition")
    2 => {
      _ = set_out()
      (open_game(), "Continue the expedition")
    }
    3 => {
      tab = set_out()
      clear_town(tab)
      (tab, "Next town: 4 floors")
    }
    else => {
      tab = open_after(List.filled(8, Ending.clear))
      tab.click("See your last expedition")
      (tab, "Start another expedition")
    }
  }
}

test "however she came to a town, no press on any button ends it before she has seen a plan" {
  set_time_limit(2m)
  (tab, button) = way_in(each(0..5))
  tab.click(button)
  begun = tab.stored(:local, "expeditions")
  for _ in 0..4 {
    for label in tab.texts(css("main button")) {
      expect tab.is_disabled(label)
      tap(tab, label)
    }

    expect tab.count(css(".plan")) == 0 and tab.stored(:local, "expeditions") == begun
    wait(200ms)
  }

  wait(500ms)
  expect tab.count(css(".plan")) == 1 and tab.is_enabled("Give up")
}
