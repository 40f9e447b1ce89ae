import test_tabs { BrowserTab, css, wait }
import ../playing {
  begun_town, cell_under, choices, clear_town, dig, enter_town, filled_cells, follow_link, heading,
  link_to, mark, noted_digs, open_game, press_for_town, read_plans, set_out, small_town, standing,
  unnoted, wait_for_plan,
}
import ../rules/grid { Cell }
import ../rules/journal { Dig }
import ../rules/sketch { at }

with test_tabs

fn is_dark_before(tab: BrowserTab, floor: Int, depth: Int) -> Bool {
  heading(tab) == "Floor {floor} of {depth}" and tab.count(css(".plan")) == 0
}

// The open cells of the plan that's lit, and where its landmarks stand.
fn sight(tab: BrowserTab) -> (List<Cell>, List<Cell>) {
  kinds = ["well", "oak", "tower", "windmill"]
  (filled_cells(tab, ".plan .open"), kinds.map(kind => cell_under(tab, ".landmark-{kind}")))
}

// Watches these floors go by untouched, and checks that each has its dark second and its glance.
fn watch(
  tab: BrowserTab,
  floors: Int,
  depth: Int,
  glance: Duration,
) -> List<(List<Cell>, List<Cell>)> {
  var sights = List<(List<Cell>, List<Cell>)>()
  for floor in 1..=floors {
    wait(200ms)
    expect is_dark_before(tab, floor, depth)
    wait(600ms)
    expect is_dark_before(tab, floor, depth)
    wait(400ms)
    sights.push(sight(tab))
    wait(glance - 400ms)
    expect heading(tab) == "Floor {floor} of {depth}" and sight(tab) == sights[floor - 1]
    wait(200ms)
  }

  sights
}

test "starting over shows the same plans for their full time, and only that town isn't noted" {
  tab = enter_town(small_town)
  var sights = watch(tab, 2, 3, 6s)
  wait(3s)
  sights.push(sight(tab))
  tab.click("Start over")
  expect is_dark_before(tab, 1, 3) and watch(tab, 3, 3, 6s) == sights
  wait(200ms)
  dig(tab, at("K8"))
  expect heading(tab) == "Fresh air!" and tab.has_text(css(".story"), unnoted)
  expect tab.stored_keys(:local) == ["journal"] and noted_digs(tab) == []
  expect tab.count(css(".part")) == 0

  tab.click("Go deeper: 4 floors")
  clear_town(tab)
  expect heading(tab) == "Fresh air!" and not tab.is_visible(unnoted)
  expect noted_digs(tab).map(dug => Int(dug.address.depth)) == [4]
}

test "starting over takes her mark away, keeps the link's glance, and leaves her choices alone" {
  tab = open_game()
  tab.click("3 floors")
  tab.click("10 s")
  chosen = tab.stored(:local, "settings")
  follow_link(tab, "/?town=4321&floors=7&pace=sprint")
  sights = watch(tab, 7, 7, 3s)
  wait(200ms)
  mark(tab, at("F6"))
  expect tab.count(css(".mark")) == 1

  tab.click("Start over")
  expect watch(tab, 7, 7, 3s) == sights
  wait(200ms)
  expect tab.count(css(".mark")) == 0 and tab.is_disabled("Start the drill")
  dig(tab, at("F6"))
  expect heading(tab) == "Solid rock" and tab.has_text(css(".story"), "floors 1, 2, 3, 5 and 7.")
  expect tab.is_visible(unnoted) and noted_digs(tab) == []

  tab.click("Send this town to a friend")
  expect tab.copied() == "https://page.test/?town=4321&floors=7&pace=sprint"
  tab.click("Change the floors or the glance")
  expect choices(tab) == ["3", "10 s"]
  expect tab.stored(:local, "settings") == chosen
}

test "she can start over again and again until the drill starts, and is noted if she gave that up" {
  tab = enter_town(small_town)
  wait(7500ms)
  expect is_dark_before(tab, 2, 3)
  tab.click("Start over")
  expect is_dark_before(tab, 1, 3)
  wait(2s)
  expect heading(tab) == "Floor 1 of 3" and tab.count(css(".plan")) == 1
  tab.click("Start over")
  expect is_dark_before(tab, 1, 3)
  _ = read_plans(tab)
  tab.click("Start over")
  expect is_dark_before(tab, 1, 3)

  tab.click("Give up")
  follow_link(tab, link_to(small_town))
  _ = read_plans(tab)
  mark(tab, at("K8"))
  tab.click("Start the drill")
  expect heading(tab) == "Drilling at K8…" and not tab.is_visible("Start over")
  wait(10s)
  expect not tab.is_visible("Start over") and not tab.is_visible(unnoted)
  expect noted_digs(tab) == [Dig { address: small_town, slipped_levels: [] }]
}

test "a press in the first dark second counts too, but not for the town after one she gave up" {
  tab = enter_town(small_town)
  wait(700ms)
  tab.click("Start over")
  _ = watch(tab, 1, 3, 6s)
  gives_up = each(false, true)
  if gives_up {
    tab.click("Give up")
    tab.click("Follow the hen")
  }

  dig(tab, read_plans(tab).last()?.first() else panic("a plan is empty"))
  expect tab.is_visible(unnoted) != gives_up and noted_digs(tab).is_empty() != gives_up
}

test "after starting over by the keyboard, Enter goes on to the next floor" {
  tab = open_game()
  tab.click("Follow the hen")
  if each(true, false) {
    wait(9s)
    expect heading(tab) == "Floor 2 of 3"
  } else {
    wait(30s)
    expect heading(tab) == "Where will you dig?"
  }

  tab.press("tab")
  expect tab.is_focused("Start over")
  tab.press("enter")
  expect is_dark_before(tab, 1, 3) and tab.is_focused("Next floor")
  wait_for_plan()
  tab.press("enter")
  expect is_dark_before(tab, 2, 3)
}

test "an expedition's town can't be started over, but a single town during its break can" {
  tab = set_out()
  expect tab.has_text(css(".story"), "You won't see this plan again before you dig.")
  for _ in 0..23 {
    expect tab.is_visible("Give up") and not tab.is_visible("Start over")
    wait(1s)
  }

  expect heading(tab) == "Where will you dig?"
  open_game().click("Continue the expedition")
  expect not tab.is_visible("Start over")
  tab.click("Give up")
  tab.click("Take a break")
  saved = tab.stored(:local, "expeditions")
  tab.click("Follow the hen")
  expect tab.has_text(css(".story"), "landmarks. Only starting over shows this plan again.")
  tab.click("Start over")
  clear_town(tab)
  expect tab.is_visible(unnoted) and tab.stored(:local, "expeditions") == saved
}

test "a single town can't be started over while another tab's expedition has begun it" {
  set_time_limit(2m)
  (single, other) = (enter_town(small_town), open_game())
  _ = read_plans(single)
  press_for_town(other, "Start an expedition", small_town)
  expect begun_town(other) == small_town and not single.is_visible("Start over")
  clear_town(other)
  expect standing(other) == "Town 1 of 8, Score 30" and single.is_visible("Start over")
}
