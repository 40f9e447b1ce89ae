// What's kept, and what's left behind, as one screen takes another's place.
import test_tabs { BrowserTab, css }
import ./playing {
  abandon_expedition, bests, cell_under, choices, clear_town, dig_at, enter_town, filled_cells,
  forfeit_town, forfeit_towns, heading, open_game, press_main_button, set_out, shafts, standing,
  underway,
}
import ./rules/builder { Address }
import ./rules/sketch { at, names }

with test_tabs

test "neither a link's run of towns nor an expedition lingers in the run that she begins next" {
  tab = open_game("/?town=4540&floors=3&pace=sprint")
  tab.click("Follow the hen")
  dig_at(tab, "K8")
  expect heading(tab) == "Fresh air!"
  tab.click("Change the floors or the glance")

  tab.click("Start an expedition")
  forfeit_town(tab)
  tab.click("Take a break")
  expect underway(tab) == "Town 2 of 8, Score 0, 3 floors at a glance of 6 s"

  tab.click("Follow the hen")
  clear_town(tab)
  tab.click("Go deeper: 4 floors")
  tab.click("Give up")
  expect choices(tab) == ["4", "6 s"]
}

test "a forfeit stays up when another tab abandons its expedition, and leads to the first screen" {
  first = set_out()
  clear_town(first)
  press_main_button(first)
  forfeit_town(first)
  expect first.is_visible("Take a break")

  second = open_game()
  abandon_expedition(second)
  expect heading(first) == "Town 2 forfeited" and shafts(first).size == 2
  expect standing(first) == "Town 2 of 8, Score 30"
  expect first.is_visible("This expedition has ended in another tab.")
  expect first.texts(css(".controls .primary")) == ["Back to the first screen"]
  expect not first.is_visible("Take a break")
}

test "a summary, and the expedition that's started from it, keep their glance and leave hers" {
  tab = open_game()
  tab.click("3 s")
  tab.click("Start an expedition")
  clear_town(tab)
  press_main_button(tab)
  forfeit_towns(tab, 7)
  tab.click("Back to the first screen")
  tab.click("10 s")
  tab.click("See your last expedition")
  expect tab.texts(css(".total b")) == ["30"] and tab.is_visible("New best!")
  expect tab.is_visible("The score to beat was 0, at a glance of 3 s.")

  tab.click("Start another expedition")
  forfeit_town(tab)
  tab.click("Take a break")
  expect underway(tab) == "Town 2 of 8, Score 0, 3 floors at a glance of 3 s"
  expect choices(tab) == ["3", "10 s"] and bests(tab) == [0, 0, 30]
}

fn expect_example(tab: BrowserTab) {
  expect tab.count(css(".example .tracing")) == 3
  expect names(filled_cells(tab, ".true-patch .fill")) == "F5 G5 F6 G6 F7 G7"
  expect cell_under(tab, ".stack-of-3 .mark") == at("F5")
  expect filled_cells(tab, ".false-patches .fill").is_empty()
  expect tab.count(css(".cutaway .cut")) == 3 and tab.count(css(".cutaway .escaping")) == 1
}

test "the example is as on a first visit, whatever she did with the last town's sheets" {
  expect_example(open_game())
  tab = enter_town(Address { number: 4321, depth: 7 })
  dig_at(tab, "F6")
  tab.click("Show floor 2 alone")
  tab.click("Change the floors or the glance")
  expect_example(tab)
}
