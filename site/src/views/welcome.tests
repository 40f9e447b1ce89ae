import test_tabs
import ../playing {
  cell_under, expect_town, filled_cells, heading, open_game, open_only_on, read_plans, reload,
}
import ../rules/sketch { names }

with test_tabs

test "the first screen's example has its mark in the patch that its three plans share" {
  tab = open_game()
  plans = [0, 1, 2].map(level => filled_cells(tab, ".example .level-{level} .plan .open"))
  shared = open_only_on(plans, [0, 1, 2])
  expect names(filled_cells(tab, ".true-patch .fill")) == names(shared)
  expect shared.has(cell_under(tab, ".stack-of-3 .mark"))
}

test "a town has as many floors as were chosen" {
  depth = each(3, 4, 5, 6, 7)
  tab = open_game()
  tab.click("{depth} floors")
  tab.click("Follow the hen")
  expect read_plans(tab).size == depth
}

test "a glance lasts as long as its button says, and the choices outlast a reload" {
  seconds = each(3, 6, 10)
  tab = open_game()
  tab.click("5 floors")
  tab.click("{seconds} s")
  reload(tab)
  tab.click("Follow the hen")
  expect_town(tab, 5, 1s * seconds)
}

test "a choice in another tab doesn't disturb a round" {
  tab = open_game()
  tab.click("Follow the hen")
  open_game().click("7 floors")
  expect read_plans(tab).size == 3
}

test "saved choices that make no sense are ignored" {
  tab = open_game()
  tab.store(:local, "settings", `{"depth": 99}`)
  tab.reload()
  tab.click("Follow the hen")
  expect heading(tab) == "Floor 1 of 3"
}
