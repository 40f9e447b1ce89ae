import test_tabs { css, wait }
import ./playing { open_game, wait_for_plan }

with test_tabs

test "a round can be played with the keyboard alone" {
  tab = open_game("/?town=706&floors=3&pace=trot")
  tab.press("enter")
  for _ in 0..3 {
    wait_for_plan()
    tab.press("space")
  }

  // This is the first screen's example, whose true patch runs from F5 to G7.
  for key in ["left", "left", "up", "enter"] { tab.press(key) }
  wait(5s)
  expect tab.is_visible("Fresh air!")
  tab.press("enter")
  expect tab.is_visible("Floor 1 of 4")
}

test "random clicks, keys and reloads don't break the page" {
  set_time_limit(3m)
  tab = open_game()
  for pause in [2s, 90s, 2s, 10s, 90s] {
    tab.run_random_steps(12)
    wait(pause)
    expect tab.count(css(".story h2")) == 1
  }
}
