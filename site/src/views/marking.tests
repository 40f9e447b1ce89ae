import test_tabs { css, wait }
import ../playing { after_the_chase, cell_under, heading, mark, open_game }
import ../rules/sketch { at }

with test_tabs

test "the surface has the plans' landmarks but no plan, and waits for a mark" {
  tab = open_game()
  tab.click("Follow the hen")
  oak = cell_under(tab, ".landmark-oak")
  wait(5m)
  expect heading(tab) == "Where will you dig?"
  expect cell_under(tab, ".landmark-oak") == oak and tab.count(css(".plan")) == 0
  expect tab.is_disabled("Start the drill")
  tab.press("enter")
  expect heading(tab) == "Where will you dig?"
}

test "a second click moves the mark" {
  (tab, _) = after_the_chase()
  mark(tab, at("A3"))
  mark(tab, at("J7"))
  expect tab.is_visible("Your mark is at J7.") and cell_under(tab, ".mark") == at("J7")
  expect tab.is_enabled("Start the drill")
}

test "the arrow keys start in the middle, and stop at the edge" {
  (tab, _) = after_the_chase()
  tab.press("up")
  expect tab.is_visible("Your mark is at G7.")
  for key in ["up", "up", "left", "down"] { tab.press(key) }
  expect tab.is_visible("Your mark is at F6.")
  for _ in 0..8 { tab.press("right") }
  expect tab.is_visible("Your mark is at L6.")
}

test "a landmark can't be drilled" {
  (tab, _) = after_the_chase()
  well = cell_under(tab, ".landmark-well")
  mark(tab, well)
  expect tab.is_visible("At {well.name()}, the well is in the way.")
  expect tab.is_disabled("Start the drill")
  tab.press_in(css(".surface"), "enter")
  expect heading(tab) == "Where will you dig?"
}
