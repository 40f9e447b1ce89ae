import test_tabs { BrowserTab, css, wait }
import ../playing {
  cell_under, dig, filled_cells, heading, mark, open_game, open_only_on, read_plans,
}
import ../rules/grid { Cell }
import ../rules/patch { patches }

with test_tabs

fn after_the_chase() -> (BrowserTab, List<List<Cell>>) {
  tab = open_game()
  tab.click("Follow the hen")
  (tab, read_plans(tab))
}

test "the plans stack up one at a time, and the light narrows to what's open on all of them" {
  (tab, plans) = after_the_chase()
  target = open_only_on(plans, [0, 1, 2])[0]
  mark(tab, target)
  tab.press_in(css(".surface"), "enter")
  wait(500ms)
  for level in 0..3 {
    expect heading(tab) == "Drilling at {target.name()}…"
    expect tab.count(css(".tracing")) == level + 1 and tab.count(css(".finding")) == level + 1
    expect filled_cells(tab, ".lit")
      == plans[0].filter(cell => plans[..level + 1].all(plan => plan.has(cell)))
    wait(1250ms)
  }

  expect heading(tab) == "Fresh air!" and cell_under(tab, ".mark") == target
}

test "each tracing shades just the rock of the plan that was shown" {
  (tab, plans) = after_the_chase()
  dig(tab, plans[0][0])
  for level, plan in plans {
    expect filled_cells(tab, ".tracing.level-{level} .shading")
      == grid.all_cells().filter(cell => not plan.has(cell))
  }
}

test "a clear shaft leads on to a deeper town" {
  (tab, plans) = after_the_chase()
  dig(tab, open_only_on(plans, [0, 1, 2])[0])
  expect tab.count(css(".finding.good")) == 3 and tab.is_focused("Go deeper: 4 floors")
  tab.click("Go deeper: 4 floors")
  expect heading(tab) == "Floor 1 of 4" and tab.count(css(".tracing")) == 0
}

test "whichever floor is forgotten, there's a false patch, and digging there names that floor" {
  forgotten = each(0, 1, 2)
  (tab, plans) = after_the_chase()
  kept = [0, 1, 2].filter(level => level != forgotten)
  imagined = patches(plans[kept[0]].filter(cell => plans[kept[1]].has(cell)))
  false_patches = imagined.filter(patch => not patch.any(cell => plans[forgotten].has(cell)))
  dig(tab, false_patches[0][0])
  expect heading(tab) == "Floor {forgotten + 1} slipped"
  expect tab.texts(css(".finding")).map(text => text == "solid rock")
    == [0, 1, 2].map(level => level == forgotten)
  tab.click("Try another town")
  expect heading(tab) == "Floor 1 of 3"
}

test "a shaft that meets rock twice says where" {
  (tab, plans) = after_the_chase()
  dig(tab, open_only_on(plans, [1])[0])
  expect heading(tab) == "Solid rock"
  expect tab.has_text(css(".story"), "on floors 1 and 3.")
}
