// An expedition in several tabs at once, and in a browser that won't save.
import test_tabs { css }
import ./playing {
  abandon_expedition, begun_town, bests, clear_town, dig, find_true_patch, forfeit_town,
  forfeit_towns, heading, noted_digs, open_game, open_only_on, press_for_town, press_main_button,
  read_plans, reload, set_out, standing,
}

with test_tabs

const unscored = "This dig didn't score, since the town was forfeited or abandoned in another tab."
const unsaved = "Your expedition couldn't be saved on this device."

test "opening a second tab changes nothing, but continuing there forfeits the first one's town" {
  first = set_out()
  answer = find_true_patch(first)
  second = open_game()
  dig(first, answer)
  expect standing(first) == "Town 1 of 8, Score 30" and not first.is_visible(unscored)
  press_main_button(first)

  expect second.is_visible("Town 2 was begun but not drilled. Continuing forfeits it.")
  late_answer = find_true_patch(first)
  second.click("Continue the expedition")
  expect heading(second) == "Floor 1 of 3" and standing(second) == "Town 3 of 8, Score 30"
  next_answer = find_true_patch(second)

  dig(first, late_answer)
  expect heading(first) == "Fresh air!" and first.is_visible(unscored)
  expect first.texts(css(".award")) == ["0 points"] and standing(first) == "Town 2 of 8, Score 30"
  dig(second, next_answer)
  expect standing(second) == "Town 3 of 8, Score 60" and standing(first) == "Town 2 of 8, Score 60"
  expect noted_digs(first).size == 3
}

test "a dig in an abandoned town is noted, and doesn't score in the next expedition" {
  first = set_out()
  answer = find_true_patch(first)
  second = open_game()
  abandon_expedition(second)
  if each(false, true) { second.click("Start an expedition") }
  stored = second.stored(:local, "expeditions")

  dig(first, answer)
  expect first.is_visible(unscored) and noted_digs(first).size == 1
  first.click("Back to the first screen")
  expect first.stored(:local, "expeditions") == stored
}

test "giving up a town that's already forfeited doesn't forfeit the other tab's" {
  (first, second) = (set_out(), open_game())
  second.click("Continue the expedition")
  forfeit_town(first)
  clear_town(second)
  expect standing(second) == "Town 2 of 8, Score 30"
}

test "a verdict's main button follows another tab, and warns before it forfeits that one's town" {
  first = set_out()
  clear_town(first)
  expect first.is_visible("Next town: 4 floors") and first.count(css(".caution")) == 0
  open_game().click("Continue the expedition")
  expect first.is_visible("Town 2 was begun but not drilled. Continuing forfeits it.")
  first.click("Next town: 3 floors")
  expect heading(first) == "Floor 1 of 3" and standing(first) == "Town 3 of 8, Score 30"
}

test "a tab that has missed a change catches up, and overwrites nothing" {
  tab = set_out()
  begun = tab.stored(:local, "expeditions")
  reload(tab)
  button = each("Start an expedition", "Continue the expedition")
  if button == "Start an expedition" {
    abandon_expedition(tab)
  } else {
    tab.click(button)
    reload(tab)
  }

  tab.store(:local, "expeditions", begun, is_heard: false)
  tab.click(button)
  expect tab.stored(:local, "expeditions") == begun
  expect tab.is_visible("Town 1 was begun but not drilled. Continuing forfeits it.")
}

test "a yes to abandoning one expedition doesn't abandon the next" {
  (first, second) = (set_out(), open_game())
  second.click("Abandon the expedition")
  forfeit_towns(first, 8)
  first.click("Start another expedition")
  second.click("Abandon")
  clear_town(first)
  expect standing(first) == "Town 1 of 8, Score 30"
}

test "a summary is still there once another tab has started afresh, and can't replace that one" {
  first = set_out()
  forfeit_towns(first, 7)
  clear_town(first)
  second = set_out()
  first.click("See the summary")
  expect first.texts(css(".total b")) == ["30"] and first.is_visible("New best!")

  first.click("Start another expedition")
  expect first.is_visible("Continue the expedition")
  clear_town(second)
  expect standing(second) == "Town 1 of 8, Score 30"
}

test "a link to the town that's begun warns, and then forfeits it, but no other link does" {
  first = set_out()
  (answer, is_same) = (find_true_patch(first), each(true, false))
  floors = if is_same { 3 } else { 4 }
  second = open_game("/?town={begun_town(first).number}&floors={floors}&pace=stroll")
  expect second.is_visible("Your expedition has begun this town. A second look forfeits it.")
    == is_same
  second.click("Follow the hen")
  clear_town(second)

  dig(first, answer)
  expect first.is_visible(unscored) == is_same
  expect standing(first) == if is_same { "Town 1 of 8, Score 0" } else { "Town 1 of 8, Score 30" }
}

test "the town that's begun isn't dealt as a single town, even if it's the last one undug" {
  set_time_limit(2m)
  first = set_out()
  plans = read_plans(first)
  second = open_game()
  press_for_town(second, "Follow the hen", begun_town(first))
  expect read_plans(second) != plans
  dig(first, open_only_on(plans, [0, 1, 2])[0])
  expect standing(first) == "Town 1 of 8, Score 30"
}

test "if the browser won't save, a whole expedition goes on in its tab, with a warning" {
  tab = open_game()
  tab.set_storage_full(true)
  tab.click("Start an expedition")
  expect not tab.is_visible(unsaved)
  clear_town(tab)
  expect tab.is_visible(unsaved) and standing(tab) == "Town 1 of 8, Score 30"
  expect tab.is_visible("Your field notes couldn't be saved on this device.")
  tab.click("Take a break")
  expect tab.is_visible(unsaved)

  tab.click("Continue the expedition")
  forfeit_town(tab)
  expect tab.is_visible(unsaved) and standing(tab) == "Town 2 of 8, Score 30"
  press_main_button(tab)
  forfeit_towns(tab, 6)
  expect tab.is_visible(unsaved) and tab.texts(css(".total b")) == ["30"]
  tab.click("Back to the first screen")
  expect bests(tab) == [0, 30, 0]
}

test "a result that couldn't be saved is saved with the next move" {
  tab = set_out()
  tab.set_storage_full(true)
  clear_town(tab)
  tab.set_storage_full(false)
  press_main_button(tab)
  forfeit_town(tab)
  expect not tab.is_visible(unsaved)
  reload(tab)
  tab.click("Continue the expedition")
  expect standing(tab) == "Town 3 of 8, Score 30"
}

test "a saved expedition that makes no sense is ignored" {
  tab = open_game()
  tab.store(:local, "expeditions", `{"latest": {"serial": 1, "legs": 9}}`)
  reload(tab)
  tab.click("Start an expedition")
  expect read_plans(tab).size == 3
}
