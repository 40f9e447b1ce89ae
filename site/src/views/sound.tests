import test_tabs
import ../playing { dig, heading, open_game, open_only_on, read_plans }

with test_tabs

test "the sound is off until it's asked for, and then stays on" {
  tab = open_game()
  tab.click("Sound off")
  tab.reload()
  expect tab.is_visible("Sound on")
}

test "the browser accepts every sound of a round" {
  tab = open_game()
  tab.click("Sound off")
  tab.click("Follow the hen")
  dig(tab, open_only_on(read_plans(tab), [0, 2])[0])
  expect heading(tab) == "Floor 2 slipped" and tab.browser_messages().is_empty()
}
