import test_tabs { BrowserTab, css, wait }
import ../playing {
  after_the_chase, attribute, cell_under, dig, dig_at, enter_town, filled_cells, heading,
  is_outline_of, mark, open_game, open_only_on, press_main_button, read_plans, small_town,
  wait_for_plan,
}
import ../rules/builder { Address }
import ../rules/grid { Cell }
import ../rules/patch { patches }
import ../rules/sketch { at, names }
import ../rules/town { Depth }

with test_tabs

fn false_patches_without(plans: [List<Cell>], forgotten: Int) -> List<List<Cell>> {
  kept = plans[..forgotten] + plans[forgotten + 1..]
  imagined = patches(kept[0].filter(cell => kept.all(plan => plan.has(cell))))
  imagined.filter(patch => not patch.any(cell => plans[forgotten].has(cell)))
}

test "the plans stack up one at a time, and the light narrows to what's open on all of them" {
  (tab, plans) = after_the_chase()
  target = open_only_on(plans, [0, 1, 2])[0]
  mark(tab, target)
  tab.press_in(css(".surface"), "enter")
  wait(500ms)
  for level in 0..3 {
    expect heading(tab) == "Drilling at {target.name()}…"
    expect tab.count(css(".tracing")) == level + 1 and tab.count(css(".finding")) == level + 1
    expect filled_cells(tab, ".lit")
      == plans[0].filter(cell => plans[..level + 1].all(plan => plan.has(cell)))
    wait(1250ms)
  }

  expect heading(tab) == "Fresh air!" and cell_under(tab, ".mark") == target
}

test "each tracing shades just the rock of the plan that was shown" {
  (tab, plans) = after_the_chase()
  dig(tab, plans[0][0])
  for level, plan in plans {
    expect is_outline_of(tab, ".tracing.level-{level} .pencil", plan)
    expect filled_cells(tab, ".tracing.level-{level} .shading")
      == grid.all_cells().filter(cell => not plan.has(cell))
  }
}

test "a clear shaft leads on to a deeper town" {
  (tab, plans) = after_the_chase()
  dig(tab, open_only_on(plans, [0, 1, 2])[0])
  expect tab.count(css(".mistake")) == 0
  expect tab.count(css(".finding.good")) == 3 and tab.is_focused("Go deeper: 4 floors")
  tab.click("Go deeper: 4 floors")
  expect heading(tab) == "Floor 1 of 4" and tab.count(css(".tracing")) == 0
}

test "whichever floor is forgotten, there's a false patch, and digging there names that floor" {
  forgotten = each(0, 1, 2)
  (tab, plans) = after_the_chase()
  false_patch = false_patches_without(plans, forgotten)[0]
  dig(tab, false_patch[0])
  expect is_outline_of(tab, ".mistake", false_patch)
  expect is_outline_of(tab, ".true-patch .edge", open_only_on(plans, [0, 1, 2]))
  expect heading(tab) == "Floor {forgotten + 1} slipped"
  expect tab.texts(css(".finding")).map(text => text == "solid rock")
    == [0, 1, 2].map(level => level == forgotten)
  tab.click("Try another town")
  expect heading(tab) == "Floor 1 of 3"
}

test "a shaft that meets rock twice says where" {
  (tab, plans) = after_the_chase()
  dig(tab, open_only_on(plans, [1])[0])
  expect heading(tab) == "Solid rock"
  expect tab.has_text(css(".story"), "on floors 1 and 3.")
}

test "lifting any one sheet shows its false patches, and putting it back hides them" {
  lifted = each(0, 1, 2)
  (tab, plans) = after_the_chase()
  dig(tab, plans[0][0])
  expect filled_cells(tab, ".true-patch .fill").sorted_by(cell => cell.index())
    == open_only_on(plans, [0, 1, 2])
  expect filled_cells(tab, ".false-patches .fill").is_empty()

  tab.click("Stack floor {lifted + 1}")
  expected = false_patches_without(plans, lifted)
  expect tab.count(css(".tracing")) == 2 and tab.count(css(".tracing.level-{lifted}")) == 0
  expect filled_cells(tab, ".false-patches .fill") == expected.flat_map(patch => patch)
  expect tab.has_text(css(".hint"), "That leaves {expected.size} false patch")

  tab.click("Stack floor {lifted + 1}")
  expect tab.count(css(".tracing")) == 3 and filled_cells(tab, ".false-patches .fill").is_empty()
}

test "sheets can't be lifted while drilling, and lifted ones are back for the next town" {
  (tab, plans) = after_the_chase()
  dig(tab, open_only_on(plans, [1])[0])
  for floor in 1..=3 { tab.click("Stack floor {floor}") }
  expect tab.count(css(".tracing")) == 0 and tab.is_visible("Tick a floor to see its plan.")

  tab.click("Try another town")
  mark(tab, read_plans(tab)[0][0])
  tab.click("Start the drill")
  expect tab.is_disabled("Stack floor 1") and tab.count(css(".true-patch")) == 0
  wait(5s)
  expect tab.count(css(".tracing")) == 3
}

test "a shaft just beside the true patch is close, and the log says what it met" {
  tab = open_game("/?town=706&floors=3&pace=trot")
  tab.click("Follow the hen")
  dig_at(tab, "G8")
  expect heading(tab) == "So close" and tab.has_text(css(".story"), "Only floor 3 was solid")
  expect tab.texts(css(".finding")) == ["the bakery", "a street", "solid rock"]
}

test "a shaft that one floor stopped is only close if it touches the true patch" {
  (square, expected) = each(
    ("A12", "Floor 2 slipped"),
    ("I10", "Floor 2 slipped"),
    ("J9", "So close"),
    ("J10", "So close"),
  )

  tab = enter_town(small_town)
  dig_at(tab, square)
  expect heading(tab) == expected
  expect tab.texts(css(".story p"))
    == ["Only floor 2 was solid there, and the rest were open. The true patch is lit in gold."]
  expect tab.count(css(".mistake")) == 0
  expect tab.texts(css(".core-3 li")) == ["0%", "100%", "0%"]
}

test "touching the true patch doesn't make a false patch or solid rock close" {
  (square, expected, sentence) = each(
    ("J7", "Floor 1 slipped", "You dug into a false patch"),
    ("K7", "Solid rock", "The shaft met rock on floors 1 and 3."),
  )

  tab = enter_town(small_town)
  dig_at(tab, square)
  expect heading(tab) == expected and tab.has_text(css(".story p"), sentence)
}

fn hint(tab: BrowserTab) -> Text { tab.texts(css(".hint")).join("|") }

test "one sheet is said to be alone, and two have their false patches counted" {
  tab = enter_town(small_town)
  dig_at(tab, "A12")
  tab.click("Stack floor 1")
  expect hint(tab) == "That leaves 2 false patches, in red."
  tab.click("Stack floor 2")
  expect hint(tab) == "That's floor 3 alone."
}

test "several sheets with no false patch are said to join the true one" {
  tab = enter_town(Address { number: 8601, depth: 4 })
  dig_at(tab, "A1")
  tab.click("Stack floor 1")
  tab.click("Stack floor 2")
  expect filled_cells(tab, ".false-patches .fill").is_empty()
  expect hint(tab) == "What's still open all joins the true patch."
}

fn ticked_floors(tab: BrowserTab) -> List<Int> {
  List
    .filled_by(tab.count(css(".log li")), level => level + 1)
    .filter(floor => tab.is_checked("Stack floor {floor}"))
}

test "a row's button leaves its floor alone, and then ticks them all" {
  tab = enter_town(Address { number: 4321, depth: 7 })
  dig_at(tab, "F6")
  tab.click("Show floor 4 alone")
  expect ticked_floors(tab) == [4] and hint(tab) == "That's floor 4 alone."
  expect tab.count(css(".level-3 .plan")) == 1 and tab.count(css(".tracing")) == 0
  expect cell_under(tab, ".mark") == at("F6") and tab.texts(css(".finding"))[3] == "the theater"
  expect names(filled_cells(tab, ".true-patch .fill")) == "C10 D10 C11 D11 C12 D12"

  tab.click("Show floor 2 alone")
  expect ticked_floors(tab) == [2] and hint(tab) == "That's floor 2 alone."
  tab.click("Show floor 2 alone")
  expect ticked_floors(tab) == [1, 2, 3, 4, 5, 6, 7]
  expect tab.count(css(".plan")) == 0 and tab.count(css(".tracing")) == 7
}

// The rooms, streets and walls of the plan on the board, and where each of its signs is.
fn drawn_plan(tab: BrowserTab) -> List<Text> {
  shapes = ["open", "streets", "walls"].map(part => attribute(tab, ".plan .{part}", "d"))
  shapes + List.filled_by(
    tab.count(css(".plan .sign")),
    nth => attribute(tab, ".plan .sign:nth-of-type({nth + 1})", "transform"),
  )
}

test "a floor that's alone is drawn as it was in the chase, under the true patch and the mark" {
  tab = enter_town(Address { number: 4321, depth: 7 })
  var chased = List<List<Text>>()
  for _ in 0..7 {
    wait_for_plan()
    chased.push(drawn_plan(tab))
    press_main_button(tab)
  }

  dig(tab, at("F6"))
  for level, plan in chased {
    tab.click("Show floor {level + 1} alone")
    expect drawn_plan(tab) == plan
    expect tab.count(css(".alone ~ .true-patch ~ .mark")) == 1
  }
}

test "a floor that's left alone by unticking is a plan too, but the drill's first sheet isn't" {
  (tab, plans) = after_the_chase()
  mark(tab, plans[0][0])
  tab.click("Start the drill")
  expect tab.count(css(".tracing")) == 1 and tab.count(css(".plan")) == 0
  expect tab.is_disabled("Show floor 1 alone")

  wait(5s)
  tab.click("Stack floor 1")
  tab.click("Stack floor 3")
  expect filled_cells(tab, ".plan .open") == plans[1]
  tab.click("Show floor 2 alone")
  expect ticked_floors(tab) == [1, 2, 3]
}

test "the hint is true of what's drawn, for every pile of sheets at every depth" {
  set_time_limit(2m)
  depth: Depth = each(3, 4, 5, 6, 7)
  tab = enter_town(Address { number: 8601, depth })
  plans = read_plans(tab)
  dig(tab, plans[0][0])

  levels = List.filled_by(depth, level => level)
  for pile in 0..Int(2).pow(depth) {
    ticked = levels.filter(level => (pile >> level) & 1 == 1)
    for level in levels {
      box = "Stack floor {level + 1}"
      if tab.is_checked(box) != ticked.has(level) { tab.click(box) }
    }

    open = grid.all_cells().filter(cell => ticked.all(level => plans[level].has(cell)))
    red_count = patches(filled_cells(tab, ".false-patches .fill")).size
    expect red_count == patches(open).size - 1
    expect hint(tab) == match (ticked, red_count) {
      _ if ticked == levels => "Untick a floor to lift its sheet."
      ([], _) => "Tick a floor to see its plan."
      ([level], _) => "That's floor {level + 1} alone."
      (_, 0) => "What's still open all joins the true patch."
      (_, 1) => "That leaves 1 false patch, in red."
      else => "That leaves {red_count} false patches, in red."
    }
  }
}

test "the next town keeps the pace, and is no deeper than seven floors" {
  depth = each(6, 7)
  tab = open_game("/?town=4821&floors={depth}&pace=sprint")
  tab.click("Follow the hen")
  dig(tab, open_only_on(read_plans(tab), List.filled_by(depth, level => level))[0])
  tab.click(if depth == 6 { "Go deeper: 7 floors" } else { "Try another town" })
  wait(4500ms)
  expect heading(tab) == "Floor 2 of 7"
}

// A fault that only begins below the third floor would get past the tests above.
test "in the deepest town, the stack, the log and the notes name whichever floor was forgotten" {
  forgotten = each(0..7)
  tab = enter_town(Address { number: 4821, depth: 7 })
  plans = read_plans(tab)
  expected = false_patches_without(plans, forgotten)
  dig(tab, expected[0][0])

  expect heading(tab) == "Floor {forgotten + 1} slipped"
  expect is_outline_of(tab, ".mistake", expected[0])
  (findings, rates) = (tab.texts(css(".finding")), tab.texts(css(".core-7 li")))
  for level, plan in plans {
    expect (findings[level] == "solid rock") == (level == forgotten)
    expect rates[level] == if level == forgotten { "100%" } else { "0%" }
    expect is_outline_of(tab, ".tracing.level-{level} .pencil", plan)
    expect filled_cells(tab, ".tracing.level-{level} .shading")
      == grid.all_cells().filter(cell => not plan.has(cell))
  }

  tab.click("Stack floor {forgotten + 1}")
  expect filled_cells(tab, ".false-patches .fill") == expected.flat_map(patch => patch)
}
