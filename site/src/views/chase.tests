import test_tabs { css, wait }
import ../playing {
  after_the_chase, attribute, cell_under, dig, enter_town, filled_cells, heading, is_outline_of,
  open_game, press_main_button, wait_for_plan,
}
import ../rules/builder { Address }
import ../rules/patch { patches }
import ../rules/sketch { at }

with test_tabs

test "each plan is up for a glance, with darkness before it" {
  tab = open_game()
  tab.click("Follow the hen")
  expect heading(tab) == "Floor 1 of 3" and tab.count(css(".plan")) == 0
  wait_for_plan()
  expect tab.count(css(".plan")) == 1
  wait(5500ms)
  expect heading(tab) == "Floor 1 of 3" and tab.count(css(".plan")) == 1
  wait(600ms)
  expect heading(tab) == "Floor 2 of 3" and tab.count(css(".plan")) == 0
}

test "the fuse is half gone halfway through a glance" {
  tab = open_game()
  tab.click("Follow the hen")
  wait(4100ms)
  width = attribute(tab, ".fuse .left", "width").to_float() else panic("it has no width")
  expect 230.0 < width < 250.0
}

test "the plans that are drawn have exactly one patch in common" {
  (tab, plans) = after_the_chase()
  expect plans.size == 3
  expect patches(plans[0].filter(cell => plans.all(plan => plan.has(cell)))).size == 1
}

test "every plan has the same scale and the same landmarks" {
  tab = open_game()
  tab.click("Follow the hen")
  var frames = Set<List<Text>>()
  for _ in 0..3 {
    wait_for_plan()
    places = ["well", "oak", "tower", "windmill"].map(
      kind => attribute(tab, ".landmark-{kind}", "transform")
    )
    frames.add(places + [attribute(tab, ".board", "viewBox")])
    press_main_button(tab)
  }

  expect frames.size == 1
}

test "a double click on Next floor doesn't skip a floor" {
  tab = open_game()
  tab.click("Follow the hen")
  wait_for_plan()
  tab.double_click("Next floor")
  wait_for_plan()
  expect heading(tab) == "Floor 2 of 3" and tab.count(css(".plan")) == 1
}

test "the glance waits while the tab is hidden" {
  tab = open_game()
  tab.click("Follow the hen")
  wait(2s)
  tab.hide()
  wait(1m)
  tab.show()
  wait(1s)
  expect heading(tab) == "Floor 1 of 3" and tab.count(css(".plan")) == 1
}

test "giving up stops the clock, and the next town starts from the top" {
  tab = open_game()
  tab.click("Follow the hen")
  wait(9s)
  tab.click("Give up")
  wait(20s)
  expect heading(tab) == "The hen has bolted underground"
  tab.click("Follow the hen")
  wait(6500ms)
  expect heading(tab) == "Floor 1 of 3" and tab.count(css(".plan")) == 1
}

test "the hen runs through open space, and drops through the hole to the next floor" {
  tab = open_game()
  tab.click("Follow the hen")
  wait_for_plan()
  (open, hole) = (filled_cells(tab, ".plan .open"), cell_under(tab, ".hole"))
  expect cell_under(tab, ".runaway") != hole
  for _ in 0..11 {
    wait(500ms)
    expect open.has(cell_under(tab, ".runaway"))
  }

  wait(600ms)
  expect heading(tab) == "Floor 2 of 3" and cell_under(tab, ".runaway") == hole
}

test "a plan's walls, signs, rulers and description agree with its rooms" {
  tab = open_game("/?town=706&floors=3&pace=trot")
  tab.click("Follow the hen")
  wait_for_plan()
  expect is_outline_of(tab, ".plan .walls", filled_cells(tab, ".plan .open"))
  expect tab.count(css(".plan .sign")) == 4
  expect attribute(tab, ".board", "aria-label")
    == "theater J3 to L4, chapel A4 to C7, bakery F5 to H8, granary J9 to L12"
  expect tab.texts(css(`.ruler[x="100"]`)) == ["C"] and tab.texts(css(`.ruler[y="100"]`)) == ["3"]
}

test "the hen stays where she lands for someone who has asked for less motion" {
  tab = open_game()
  tab.set_reduced_motion(true)
  tab.reload()
  tab.click("Follow the hen")
  landing = cell_under(tab, ".runaway")
  wait(5s)
  expect cell_under(tab, ".runaway") == landing
}

test "at every depth, nothing but the lit plan shows a floor before the drill starts" {
  tab = enter_town(Address { number: 4821, depth: each(3, 4, 5, 6, 7) })
  spoilers = css(".cut, .tracing, .lit, .true-patch, .false-patches, .finding, .shaft, .notes")
  while heading(tab) != "Where will you dig?" {
    expect tab.count(spoilers) == 0 and tab.count(css(".plan")) == 0
    expect attribute(tab, ".board", "aria-label") == "It's too dark to see."
    wait_for_plan()
    expect tab.count(spoilers) == 0 and tab.count(css(".plan")) == 1
    press_main_button(tab)
  }

  expect tab.count(spoilers) == 0 and tab.count(css(".plan")) == 0
  dig(tab, at("A1"))
  for shown in [
    ".cut", ".tracing", ".true-patch", ".false-patches", ".finding", ".shaft", ".notes",
  ] {
    expect tab.count(css(shown)) > 0
  }
}
