import random
import test_tabs { BrowserTab, css, open_tab, wait }
import ../playing {
  abandon_expedition, choices, clear_town, dig, dig_at, enter_town, expect_town, follow_link,
  heading, open_after, open_game, open_only_on, plans_of, press_main_button, read_plans, reload,
  set_out, small_town, wait_for_plan,
}
import ../rules/builder { Address }
import ../rules/expedition { Ending }
import ../rules/round { Pace }
import ../rules/sketch { names }

with test_tabs

test "a friend who opens the link sees the same plans at the same pace" {
  tab = open_game()
  tab.click("4 floors")
  tab.click("3 s")
  tab.click("Follow the hen")
  plans = read_plans(tab)
  dig(tab, plans[0][0])
  tab.click("Send this town to a friend")
  link = tab.copied() else panic("nothing was copied")
  expect link.starts_with("http")

  friend = open_tab("/?{link.cut('?').1 else ""}", browser: "friend")
  friend.set_frame_rate(10)
  expect friend.has_text(css(".invited"), "with 4 floors and a glance of 3 seconds.")
  friend.click("Follow the hen")
  expect read_plans(friend) == plans
}

type RefusingCopier {}

RefusingCopier is Copier {
  fn put(self, _text: Str) -> Copier.put { :refused }
}

fn finish_and_share(tab: BrowserTab) {
  dig(tab, read_plans(tab)[0][0])
  tab.click("Send this town to a friend")
}

test "a copied link has the town, its depth and its pace, and the page says that it's copied" {
  tab = open_game("/?town=4821&floors=4&pace=stroll")
  tab.click("Follow the hen")
  finish_and_share(tab)
  expect tab.copied() == "https://page.test/?town=4821&floors=4&pace=stroll"
  expect tab.is_visible("A link to town 4821 is on your clipboard.")
  expect not tab.has_text(css("body"), "Copy this link")
}

test "if the clipboard is refused, the link is shown for long enough to copy by hand"
    with Copier = RefusingCopier {} {
  tab = enter_town(Address { number: 4821, depth: 4 })
  finish_and_share(tab)
  expect tab.copied() is none and not tab.has_text(css("body"), "on your clipboard")
  wait(25s)
  expect tab.is_visible("Copy this link: https://page.test/?town=4821&floors=4&pace=trot")
}

test "a link that's shown to copy by hand fits on a narrow phone" with Copier = RefusingCopier {} {
  tab = enter_town(Address { number: 4821, depth: 3 })
  tab.resize(320, 568)
  finish_and_share(tab)
  expect not tab.overflows_horizontally(css(".toast"))
}

test "a link that's shown to copy by hand doesn't stay up over the next town"
    with Copier = RefusingCopier {} {
  tab = enter_town(Address { number: 4821, depth: 4 })
  finish_and_share(tab)
  expect tab.has_text(css("body"), "Copy this link")
  press_main_button(tab)
  wait_for_plan()
  expect tab.count(css(".plan")) == 1 and not tab.has_text(css("body"), "Copy this link")
}

test "the page draws the very town that the rules build" {
  address = Address { number: each(1, 4821, 9999), depth: each(3, 4, 5, 6, 7) }
  expect read_plans(enter_town(address)) == plans_of(address)
}

// These are written out, since a link that has been sent can't follow a change to the code.
test "an old link still has the same pace and the same answer" {
  (link, seconds, answer) = each(
    ("/?town=4821&floors=3&pace=stroll", 10, "I2 J2 I3 J3"),
    ("/?town=4821&floors=4&pace=trot", 6, "F1 G1 F2 G2"),
    ("/?town=4821&floors=5&pace=sprint", 3, "H4 I4 H5 I5"),
    ("/?town=4821&floors=6&pace=trot", 6, "A6 B6 C6 A7 B7 C7"),
    ("/?town=4821&floors=7&pace=trot", 6, "K1 L1 K2 L2"),
  )

  tab = open_game(link)
  expect tab.has_text(css(".invited"), "a glance of {seconds} seconds.")
  tab.click("Follow the hen")
  plans = read_plans(tab)
  expect names(open_only_on(plans, List.filled_by(plans.size, level => level))) == answer
}

test "an invitation goes once it's taken up or turned down" {
  tab = open_game("/?town=4821&floors=5&pace=sprint")
  if each(true, false) {
    tab.click("Follow the hen")
    tab.click("Give up")
  } else {
    tab.click("Choose my own town")
  }

  tab.click("Follow the hen")
  wait(5s)
  expect heading(tab) == "Floor 1 of 3"
}

// From floor 2, this digs where the last floor is solid and the one above it is open.
fn miss_town(tab: BrowserTab) {
  [.., above, last] = read_plans(tab) else panic("there are too few plans")
  dig(tab, open_only_on([above, last], [0])[0])
}

test "trying other towns after a friend's link keeps its glance, and leaves her choices alone" {
  tab = open_game()
  tab.click("3 floors")
  tab.click("10 s")
  follow_link(tab, "/?town=4321&floors=7&pace=sprint")
  dig_at(tab, "F6")
  tab.click("Try another town")
  expect_town(tab, 7, 3s)
  miss_town(tab)
  tab.click("Try another town")
  expect_town(tab, 7, 3s)
  tab.click("Give up")
  reload(tab)
  expect choices(tab) == ["3", "10 s"]
}

test "going deeper saves the floors in a run that she began, but not in one that a link did" {
  tab = enter_town(small_town)
  dig_at(tab, "K8")
  tab.click("Go deeper: 4 floors")
  tab.click("Give up")
  expect choices(tab) == ["3", "6 s"]

  tab.click("Follow the hen")
  clear_town(tab)
  tab.click("Go deeper: 4 floors")
  tab.click("Give up")
  expect choices(tab) == ["4", "6 s"]
}

test "however a run from a link goes, it keeps the link's glance and saves no choice" {
  set_time_limit(2m)
  (floors, pace) = each((3, Pace.sprint), (4, Pace.stroll), (6, Pace.trot), (7, Pace.sprint))
  var rng = random.new(floors), depth = floors
  tab = open_game()
  if floors != 3 {
    tab.click("5 floors")
    tab.click(if pace == :trot { "3 s" } else { "6 s" })
  }

  chosen = tab.stored(:local, "settings")
  follow_link(tab, "/?town=4821&floors={floors}&pace={pace.name}")
  for _ in 0..6 {
    if rng.below(3) == 0 { tab.click("Start over") }
    if rng.below(2) == 0 {
      clear_town(tab)
      depth = min(depth + 1, 7)
    } else {
      expect_town(tab, depth, 1ms * pace.glance)
      miss_town(tab)
    }

    tab.click("Send this town to a friend")
    expect (tab.copied() else "").ends_with("&pace={pace.name}")
    press_main_button(tab)
    expect heading(tab) == "Floor 1 of {depth}" and tab.stored(:local, "settings") == chosen
  }

  tab.click("Give up")
  expect tab.stored(:local, "settings") == chosen
}

const damaged = "That link is damaged, so this isn't the town you were sent. Ask for it again."

test "a damaged link opens the usual first screen, which says so until she starts a town" {
  query = each(
    "town=0&floors=3&pace=trot",
    "town=4821&floors=8&pace=trot",
    "town=x&floors=3&pace=trot",
    "town=4821",
    "town=4540&floors=3&pace=trot.",
    "town=4540&floors=3",
    "town=4540&floors=8&pace=trot",
  )
  tab = open_game("/?{query}")
  expect tab.count(css(".invited")) == 0 and tab.is_visible("3 floors")
  expect tab.is_visible(damaged) and tab.is_focused("Follow the hen")
  tab.click("Follow the hen")
  expect tab.is_focused("Next floor")
  tab.click("Give up")
  expect not tab.is_visible(damaged)
  reload(tab)
  expect not tab.is_visible(damaged)
}

test "the other parts of an address are ignored" {
  tab = open_game("/?utm_source=mail")
  expect not tab.is_visible(damaged) and tab.is_visible("3 floors")
  tab.click("Follow the hen")
  expect tab.address() == "/?utm_source=mail"

  tab.visit("/?town=4540&floors=3&pace=trot&utm_source=mail")
  expect not tab.is_visible(damaged) and tab.has_text(css(".invited"), "town 4540, with 3 floors")
}

test "every address is an invitation, or is called damaged, or has no part of a link" {
  set_time_limit(2m)
  tab = open_game()

  // In each list the part is missing, then good, and then bad in various ways.
  for i, town in ["", "&town=4540", "&town", "&town=10000", "&town=%E0%"] {
    for j, floors in ["", "&floors=3", "&floors=", "&floors=2"] {
      for k, pace in ["", "&pace=trot", "&pace=tro", "&pace=trot)"] {
        tab.visit("/?from=mail{town}{floors}{pace}")
        is_good = (i, j, k) == (1, 1, 1)
        expect tab.is_visible(css(".invited")) == is_good
          and tab.is_visible(css(".offer")) != is_good
        expect tab.is_visible(damaged) == (not is_good and (i, j, k) != (0, 0, 0))
      }
    }
  }
}

test "word of a damaged link outlasts choices and reloads, but not a town of any kind" {
  (endings, button) = each(
    (0, "Follow the hen"),
    (0, "Start an expedition"),
    (1, "Follow the hen"),
    (1, "Continue the expedition"),
    (8, "Start another expedition"),
  )

  tab = if endings == 0 { open_game() } else { open_after(List.filled(endings, Ending.clear)) }
  tab.visit("/?town=4540&floors=3&pace=trot.")
  tab.click("4 floors")
  reload(tab)
  expect tab.is_visible(damaged)
  if endings == 8 { tab.click("See your last expedition") }
  tab.click(button)
  wait_for_plan()
  expect tab.is_focused("Next floor")
  tab.click("Give up")
  if tab.is_visible("Take a break") { tab.click("Take a break") }
  expect tab.is_visible("3 floors") and not tab.is_visible(damaged)
  reload(tab)
  expect not tab.is_visible(damaged)
}

test "word of a damaged link outlasts abandoning an expedition, and the main button has the focus" {
  tab = set_out()
  clear_town(tab)
  tab.visit("/?town=4540&floors=3")
  expect tab.is_visible(damaged) and tab.is_focused("Continue the expedition")
  abandon_expedition(tab)
  expect tab.is_visible(damaged) and tab.is_focused("Follow the hen")
}
