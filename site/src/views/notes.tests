import test_tabs { BrowserTab, css, role, wait }
import ../playing {
  attribute, dig, erase_notes, figures, mark, open_game, open_only_on, read_plans, save_journal,
  wait_for_plan,
}
import ../rules/sketch { alike, journal_of }
import ../rules/town { Depth }

with test_tabs

// Plays a new town from the first screen, and digs where just these levels are open.
fn play(tab: BrowserTab, depth: Int, open_levels: [Int]) {
  tab.click("{depth} floors")
  tab.click("Follow the hen")
  dig(tab, open_only_on(read_plans(tab), open_levels)[0])
  tab.click("Change the floors or the glance")
}

test "the notes add up the floors that slipped, name the weakest part, and outlast a reload" {
  tab = open_game()
  expect tab.has_text(css(".pattern"), "Dig a few shafts") and figures(tab).is_empty()
  play(tab, 3, [0, 1, 2])
  expect tab.has_text(css(".pattern"), "No floor has slipped yet.")
  play(tab, 3, [0, 2])
  play(tab, 3, [1, 2])
  play(tab, 4, [0, 1, 3])
  for _ in 0..3 {
    expect tab.has_text(css(".pattern"), "no clear pattern")
    play(tab, 5, [0, 1, 3, 4])
  }

  tab.reload()

  expect tab.has_text(css(".pattern"), "Middle floors slip most often")
  expect figures(tab) == ["1 of 10 slipped", "5 of 8 slipped", "0 of 10 slipped"]
  expect tab.texts(css(".weakest b")) == ["Middle"]
  expect attribute(tab, ".part-early .bar span", "style").contains(" 10%")
  expect tab.texts(css(".core figcaption span"))
    == ["1 of 3 clear", "0 of 1 clear", "0 of 3 clear", "not dug", "not dug"]
  expect tab.texts(css(".core-3 li")) == ["33%", "33%", "0%"]
  expect tab.texts(css(".core-4 li")) == ["0%", "0%", "100%", "0%"]
}

// Each pair is a town's depth and the levels that slipped in it.
fn open_with_digs(digs: [(Depth, List<Int>)]) -> BrowserTab {
  tab = open_game()
  save_journal(tab, journal_of(digs))
  tab
}

test "every figure is right for the deepest towns" {
  tab = open_with_digs([(7, [0, 1, 6]), (7, [1, 4]), (7, []), (6, [1, 2]), (6, []), (5, [0, 3])])
  expect figures(tab) == ["5 of 12 slipped", "2 of 14 slipped", "2 of 12 slipped"]
  for (part, percent) in [("early", 42), ("middle", 14), ("late", 17)] {
    expect attribute(tab, ".part-{part} .bar span", "style").contains(" {percent}%")
  }

  expect tab.texts(css(".core figcaption span"))
    == ["not dug", "not dug", "0 of 1 clear", "1 of 2 clear", "1 of 3 clear"]
  expect tab.texts(css(".core-5 li")) == ["100%", "0%", "0%", "100%", "0%"]
  expect tab.texts(css(".core-6 li")) == ["0%", "50%", "50%", "0%", "0%", "0%"]
  expect tab.texts(css(".core-7 li")) == ["33%", "67%", "0%", "0%", "33%", "0%", "33%"]
  expect attribute(tab, ".core-7 li:nth-of-type(2)", "style").contains(" 67%")
}

test "the words and the red bar name the part that slips" {
  (level, name) = each((1, "Early"), (4, "Middle"), (5, "Late"))
  tab = open_with_digs(alike(6, 7, [level]))
  expect tab.has_text(css(".pattern"), "{name} floors slip most often.")
  expect tab.texts(css(".weakest b")) == [name]
}

test "saved notes that could be chance mark no bar, until another dig tips them" {
  tab = open_with_digs(alike(3, 3, [0]))
  expect tab.texts(css(".pattern"))
    == ["There's no clear pattern yet. One can take twenty digs or more to show."]
  expect tab.count(css(".weakest")) == 0
  expect figures(tab) == ["3 of 3 slipped", "0 of 3 slipped", "0 of 3 slipped"]

  play(tab, 3, [1, 2])
  expect tab.has_text(css(".pattern"), "Early floors slip most often.")
  expect tab.texts(css(".weakest b")) == ["Early"]
  expect figures(tab) == ["4 of 4 slipped", "0 of 4 slipped", "0 of 4 slipped"]
}

test "the notes are hidden while drilling, and a reload then doesn't lose the dig" {
  tab = open_game()
  tab.click("Follow the hen")
  mark(tab, open_only_on(read_plans(tab), [0, 1])[0])
  tab.click("Start the drill")
  wait(1s)
  expect tab.count(css(".notes")) == 0
  tab.reload()
  expect figures(tab) == ["0 of 1 slipped", "0 of 1 slipped", "1 of 1 slipped"]
}

test "a town that's given up isn't counted" {
  tab = open_game()
  tab.click("Follow the hen")
  mark(tab, read_plans(tab)[0][0])
  tab.click("Give up")
  expect tab.has_text(css(".pattern"), "Dig a few shafts")
}

test "two tabs that play at once both get their digs into the notes" {
  (first, second) = (open_game(), open_game())
  first.click("Follow the hen")
  mark(first, open_only_on(read_plans(first), [1, 2])[0])
  play(second, 4, [0, 1, 2])
  first.click("Start the drill")
  wait(5s)
  expect figures(first) == ["1 of 2 slipped", "0 of 3 slipped", "1 of 2 slipped"]
  expect figures(second) == figures(first)
}

test "a browser that won't save is reported between rounds, and not during one" {
  tab = open_game()
  tab.set_storage_full(true)
  tab.click("Follow the hen")
  wait_for_plan()
  expect tab.count(css(".plan")) == 1 and not tab.has_text(css("body"), "couldn't be saved")
  dig(tab, open_only_on(read_plans(tab), [0, 1])[0])
  expect tab.is_visible("Your field notes couldn't be saved on this device.")
}

test "a dig that couldn't be saved is saved with the next, and then the warning goes" {
  tab = open_game()
  tab.set_storage_full(true)
  tab.click("4 floors")
  expect tab.is_visible("Your choices couldn't be saved on this device.")
  play(tab, 3, [0, 1])
  expect tab.is_visible("Your field notes couldn't be saved on this device.")

  tab.set_storage_full(false)
  play(tab, 3, [1, 2])
  expect tab.count(css(".unsaved")) == 0
  tab.reload()
  expect figures(tab) == ["1 of 2 slipped", "0 of 2 slipped", "1 of 2 slipped"]
}

test "the notes are only erased once the player agrees" {
  tab = open_game()
  play(tab, 3, [0, 1, 2])
  tab.click("Erase these notes")
  tab.press("escape")
  expect figures(tab).size == 3
  erase_notes(tab)
  tab.reload()
  expect figures(tab).is_empty()
}

test "the link in the header brings the notes into sight, and leaves the stack as it was" {
  tab = open_game()
  tab.resize(1280, 640)
  tab.click("Follow the hen")
  dig(tab, read_plans(tab)[0][0])
  expect tab.bounding_box(css(".part-late")).y > 640.0
  tab.click(role(:link, "Field notes"))
  wait(1s)
  expect tab.bounding_box(css(".part-late")).y < 600.0
  expect tab.count(css(".tracing")) == 3 and tab.count(css(".example")) == 0
}
