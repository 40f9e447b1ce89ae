import test_tabs { BrowserTab, css, wait }
import ../playing {
  abandon_expedition, bests, choices, clear_town, dig, dig_at, erase_notes, expect_town,
  find_true_patch, forfeit_town, heading, mark, noted_digs, open_after, open_game, open_only_on,
  press_main_button, read_plans, reload, set_out, shafts, standing, underway,
}
import ../rules/expedition { Ending }

with test_tabs

test "a reload forfeits a town that's undrilled, and can't take back one that's drilled" {
  tab = set_out()
  clear_town(tab)
  press_main_button(tab)
  wait(8300ms)
  expect heading(tab) == "Floor 2 of 4" and tab.count(css(".plan")) == 1
  saved = tab.stored(:local, "expeditions")
  reload(tab)
  expect tab.is_visible("Town 2 was begun but not drilled. Continuing forfeits it.")
  expect tab.stored(:local, "expeditions") == saved

  tab.click("Continue the expedition")
  expect heading(tab) == "Floor 1 of 3" and standing(tab) == "Town 3 of 8, Score 30"
  mark(tab, find_true_patch(tab))
  tab.click("Start the drill")
  wait(2s)
  expect standing(tab) == "Town 3 of 8, Score 30"
  reload(tab)
  expect tab.count(css(".caution")) == 0

  tab.click("Continue the expedition")
  expect heading(tab) == "Floor 1 of 4" and standing(tab) == "Town 4 of 8, Score 60"
  expect noted_digs(tab).size == 2
}

test "single towns, links and erasing the notes leave an expedition as it was" {
  tab = open_game()
  tab.click("3 s")
  tab.click("Start an expedition")
  clear_town(tab)
  tab.click("Take a break")
  saved = tab.stored(:local, "expeditions")
  expect tab.count(css(".caution")) == 0 and not tab.is_visible("Start an expedition")

  tab.click("7 floors")
  tab.click("10 s")
  tab.click("Follow the hen")
  dig(tab, open_only_on(read_plans(tab), [0])[0])
  tab.visit("/?town=4540&floors=3&pace=trot")
  tab.click("Follow the hen")
  dig_at(tab, "K8")
  expect heading(tab) == "Fresh air!"
  erase_notes(tab)
  tab.click("Change the floors or the glance")
  expect tab.stored(:local, "expeditions") == saved and noted_digs(tab) == []
  expect underway(tab) == "Town 2 of 8, Score 30, 4 floors at a glance of 3 s"

  tab.click("Continue the expedition")
  expect standing(tab) == "Town 2 of 8, Score 30"
  expect_town(tab, 4, 3s)
  expect choices(open_game()) == ["7", "10 s"]
}

fn marking_the_eighth() -> BrowserTab {
  tab = set_out()
  for _ in 0..7 {
    clear_town(tab)
    press_main_button(tab)
  }

  mark(tab, find_true_patch(tab))
  tab
}

test "continuing after a reload in the eighth town finishes the expedition" {
  set_time_limit(2m)
  tab = marking_the_eighth()
  reload(tab)
  expect bests(tab) == [0, 0, 0]
  tab.click("Continue the expedition")
  expect tab.texts(css(".total b")) == ["390"] and tab.is_visible("New best!")
  expect shafts(tab).last() == "Town 8, 7 floors: Forfeited, 0 points"

  erase_notes(tab)
  reload(tab)
  expect bests(tab) == [0, 390, 0]
}

test "abandoning asks first, and leaves the best and the notes" {
  set_time_limit(2m)
  tab = marking_the_eighth()
  reload(tab)
  saved = tab.stored(:local, "expeditions")
  tab.click("Abandon the expedition")
  tab.click("Cancel")
  expect tab.stored(:local, "expeditions") == saved
  expect underway(tab) == "Town 8 of 8, Score 390, 7 floors at a glance of 6 s"

  abandon_expedition(tab)
  reload(tab)
  expect bests(tab) == [0, 0, 0] and noted_digs(tab).size == 7
  expect tab.is_visible("Start an expedition") and not tab.is_visible("See your last expedition")
}

test "a reload during the eighth drill loses neither the best nor the summary" {
  set_time_limit(2m)
  tab = marking_the_eighth()
  tab.click("Start the drill")
  reload(tab)
  expect bests(tab) == [0, 460, 0] and tab.is_visible("Start an expedition")
  tab.click("See your last expedition")
  expect tab.texts(css(".total b")) == ["460"] and tab.is_visible("New best!")
}

fn is_main_button(tab: BrowserTab, label: Str) -> Bool {
  tab.texts(css("main .primary")) == [label] and tab.is_focused(label)
}

test "between towns the main button continues the expedition, but not once a town is begun" {
  tab = set_out()
  clear_town(tab)
  tab.click("Take a break")
  expect is_main_button(tab, "Continue the expedition") and tab.is_visible("Follow the hen")
  reload(tab)
  expect is_main_button(tab, "Continue the expedition")
  tab.press("enter")
  expect heading(tab) == "Floor 1 of 4" and standing(tab) == "Town 2 of 8, Score 30"

  wait(2s)
  reload(tab)
  expect is_main_button(tab, "Follow the hen") and tab.is_visible("Continue the expedition")
}

test "the main button follows another tab, so that Enter never forfeits its town" {
  (first, second) = (set_out(), open_game())
  expect is_main_button(second, "Follow the hen")
  forfeit_town(first)
  expect is_main_button(second, "Continue the expedition")
  press_main_button(first)
  expect is_main_button(second, "Follow the hen")

  second.press("enter")
  clear_town(first)
  expect standing(first) == "Town 2 of 8, Score 30" and standing(second) == ""
}

test "the hen has the main button on a link's screen, and once an expedition is over or abandoned" {
  expect is_main_button(open_after(List.filled(8, Ending.clear)), "Follow the hen")
  tab = open_after([:clear])
  expect is_main_button(open_game("/?town=4540&floors=3&pace=trot"), "Follow the hen")
  expect is_main_button(tab, "Continue the expedition")
  abandon_expedition(tab)
  expect is_main_button(tab, "Follow the hen")
}

test "turning a link down between towns leads to the expedition's button" {
  tab = open_after([:clear])
  tab.visit("/?town=4540&floors=3&pace=trot")
  tab.click("Choose my own town")
  expect is_main_button(tab, "Continue the expedition")
}

test "merely opening the page saves nothing" {
  tab = open_game()
  wait(10s)
  expect tab.stored_keys(:local) == []
}
