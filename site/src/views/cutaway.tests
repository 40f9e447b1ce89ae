import test_tabs { BrowserTab, css, wait }
import ../playing { attribute, dig, mark, number, open_game, open_only_on, read_plans }

with test_tabs

// The columns that are drawn as open on one level. A room's path is "M44 0v-34q0-8 8-8h20q…".
fn open_columns(tab: BrowserTab, level: Int) -> List<Int> {
  var columns = List<Int>()
  for nth in 1..=tab.count(css(".stratum.level-{level} .street")) {
    x = number(attribute(tab, ".stratum.level-{level} .street:nth-of-type({nth})", "x"))
    columns.push((x - 26) / 18)
  }

  for nth in 1..=tab.count(css(".stratum.level-{level} .room")) {
    path = attribute(tab, ".stratum.level-{level} .room:nth-of-type({nth})", "d")
    x = number(path[1..].cut(' ').0)
    span = 16 + number((path.cut('h').1 else "").cut('q').0)
    for step in 0..span / 18 { columns.push((x - 26) / 18 + step) }
  }

  columns.sorted()
}

test "the cutaway lights the hen's floor, and gives no plan away before the drill" {
  tab = open_game()
  tab.click("Follow the hen")
  wait(9s)
  expect tab.count(css(".lamplit")) == 1 and tab.count(css(".level-1 .lamplit")) == 1
  mark(tab, read_plans(tab)[0][0])
  expect tab.count(css(".cut")) == 0 and tab.count(css(".lamplit")) == 0
  tab.click("Start the drill")
  expect tab.count(css(".cut")) == 1
}

test "the cutaway is a true slice through the row that was marked" {
  tab = open_game()
  tab.click(each("3 floors", "7 floors"))
  tab.click("Follow the hen")
  plans = read_plans(tab)
  cell = open_only_on(plans, [each(0, 1, 2)])[0]
  dig(tab, cell)
  for level, plan in plans {
    expect open_columns(tab, level)
      == plan.filter(open => open.row == cell.row).map(open => Int(open.column))
  }

  expect attribute(tab, ".shaft", "transform") == "translate({35 + 18 * cell.column} 140)"
  expect tab.count(css(".grumble")) == 1 and tab.count(css(".escaping")) == 0
}

test "the hen flies up a clear shaft" {
  tab = open_game()
  tab.click("Follow the hen")
  dig(tab, open_only_on(read_plans(tab), [0, 1, 2])[0])
  expect tab.count(css(".grumble")) == 0 and tab.count(css(".escaping")) == 1
}

test "the drill is on the floor whose plan is being stacked" {
  tab = open_game()
  tab.click("Follow the hen")
  mark(tab, read_plans(tab)[0][0])
  tab.click("Start the drill")
  wait(600ms)
  for level in 0..3 {
    // In a town of three floors, each is 120 deep.
    expect number(attribute(tab, ".bore", "height")) / 120 == level
    expect tab.count(css(".tracing")) == level + 1
    wait(1200ms)
  }
}
