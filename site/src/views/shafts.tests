import test_tabs { BrowserTab, css, wait }
import ../playing { forfeit_town, open_after, shafts }

with test_tabs

fn mixed_summary() -> BrowserTab {
  tab = open_after([:clear, :clear, :close, :clear, :clear, :missed, :forfeited, :clear])
  tab.click("See your last expedition")
  tab
}

const depths = [3, 4, 5, 5, 6, 7, 6, 5]

test "the summary has each town's floors, ending and points, and they add up to its total" {
  tab = mixed_summary()
  expect shafts(tab) == [
    "Town 1, 3 floors: Clear, 30 points",
    "Town 2, 4 floors: Clear, 40 points",
    "Town 3, 5 floors: Close, 25 points",
    "Town 4, 5 floors: Clear, 50 points",
    "Town 5, 6 floors: Clear, 60 points",
    "Town 6, 7 floors: Missed, 0 points",
    "Town 7, 6 floors: Forfeited, 0 points",
    "Town 8, 5 floors: Clear, 50 points",
  ]

  expect tab.texts(css(".shafts li > b")) == ["30", "40", "25", "50", "60", "0", "0", "50"]
  expect tab.texts(css(".total b")) == ["255"]
}

test "each ending has a seal of its own shape, which the key names" {
  tab = mixed_summary()
  var seals = Set<Text?>()
  for (town, name) in [(1, "Clear"), (3, "Close"), (6, "Missed"), (7, "Forfeited")] {
    key = "figcaption .ended-{name.lower_ascii()}"
    seal = tab.attribute(css(".shafts li:nth-child({town}) .seal path:first-child"), "d")
    expect tab.attribute(css("{key} .seal path:first-child"), "d") == seal
    expect tab.texts(css(key)) == [name]
    seals.add(seal)
  }

  expect seals.size == 4
}

test "the eight shafts stand side by side, each as deep as its town, on a phone too" {
  set_time_limit(2m)
  tab = mixed_summary()
  for (width, height) in [(320, 568), (390, 664), (844, 390), (820, 1100), (1280, 720)] {
    tab.resize(width, height)
    wait(1s)
    boxes = tab.bounding_boxes(css(".floors"))
    floor_height = boxes[0].height / 3.0
    for i, box in boxes {
      expect box.y == boxes[0].y and box.width > 24.0
      expect (box.height - floor_height * F64(depths[i])).abs() < 3.0
      expect i == 0 or box.x > boxes[i - 1].x + boxes[i - 1].width
    }

    whole = tab.bounding_box(css(".shafts"))
    expect boxes.size == 8 and whole.y + whole.height <= F64(height)
    expect not tab.overflows_horizontally(css("html"))
  }
}

test "after a forfeit, only the towns so far have shafts" {
  tab = open_after([:clear])
  tab.click("Continue the expedition")
  forfeit_town(tab)
  expect shafts(tab)
    == ["Town 1, 3 floors: Clear, 30 points", "Town 2, 4 floors: Forfeited, 0 points"]
}
