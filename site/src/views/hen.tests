import test_tabs { BrowserTab, becomes_true, css, wait }
import ../playing { attribute, cell_under, enter_town, mark, read_plans }
import ../rules/builder { Address }
import ../rules/grid { Cell }
import ../rules/hen { runs }

with test_tabs

// The column nearest to the hen in the cutaway, whose transform begins "translate(53.0 ".
fn cutaway_column(tab: BrowserTab) -> Int {
  transform = attribute(tab, ".cutaway g:has(> .hen)", "transform")
  x = transform.replace("translate(", "").cut(' ').0.to_float() else panic("she has no place")
  (x.to_int_clamped(0, 250) - 26) / 18
}

// The rules' runs are what's been checked for hints, so the page mustn't make up any of its own.
test "on the plan and in the cutaway, the hen goes just where the rules send her" {
  set_time_limit(2m)
  address = Address { number: 4821, depth: each(3, 4, 5, 6, 7) }
  (tab, town) = (enter_town(address), builder.build(address))
  all_runs = runs(town.floors)
  for level, run in all_runs {
    expect becomes_true(2s, () => tab.count(css(".plan")) == 1)
    if level + 1 < town.depth() {
      expect run.last() == cell_under(tab, ".hole")
    } else {
      expect tab.count(css(".hole")) == 0
    }

    var seen = List<Cell>()
    while tab.count(css(".plan")) == 1 {
      cell = cell_under(tab, ".runaway")
      if seen.last() != cell { seen.push(cell) }
      expect cutaway_column(tab) == cell.column
      wait(100ms)
    }

    expect seen == run
  }

  waiting = all_runs[town.depth() - 1].last() else panic("she didn't run")
  expect cutaway_column(tab) == waiting.column
  mark(tab, town.true_patch[0])
  expect cutaway_column(tab) == waiting.column
}

// The words on the page, and how many of each kind of thing it has.
fn appearance(tab: BrowserTab) -> (Text, List<Int>) {
  (
    tab.screen(),
    ["*", ".hen-standing", ".good", ".bad", ".lamplit"].map(kind => tab.count(css(kind))),
  )
}

test "a mark in the true patch looks like the same mark in a town where it's wrong" {
  depth = each(3, 7)
  (right, wrong) = (Address { number: 4821, depth }, Address { number: 4822, depth })
  cell = builder.build(right).true_patch[0]
  expect not builder.build(wrong).true_patch.has(cell)

  [hit, miss] = [right, wrong].map(address => {
    tab = enter_town(address)
    _ = read_plans(tab)
    mark(tab, cell)
    expect tab.is_visible("Your mark is at {cell.name()}.")
    appearance(tab)
  }) else panic("there are two")

  expect hit == miss
}
