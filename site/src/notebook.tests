// A town whose answer she has seen doesn't count again, and isn't dealt while another is left.
import random
import test_tabs { BrowserTab, css }
import ./playing {
  begun_town, clear_town, dig, dig_at, enter_town, erase_notes, figures, follow_link, heading,
  link_to, noted_digs, open_game, open_only_on, plans_of, press_for_town, read_plans, reload,
  save_journal, small_town, unnoted, visit,
}
import ./rules/builder { Address }
import ./rules/sketch { journal_of_all_but }

with test_tabs

const dug_before = "You've dug there before, so it won't go in your notes."
const is_example = "That's the example on this page, so it won't go in your notes."

test "a town that's dug again doesn't change the notes" {
  link = "/?town=4821&floors=3&pace=trot"
  tab = open_game(link)
  expect not tab.has_text(css(".invited"), "dug there before")
  tab.click("Follow the hen")
  dig(tab, open_only_on(read_plans(tab), [1, 2])[0])

  again = open_game(link)
  expect again.has_text(css(".invited"), "dug there before")
  again.click("Follow the hen")
  dig(again, open_only_on(read_plans(again), [0, 1, 2])[0])
  expect heading(again) == "Fresh air!"
  expect figures(again) == ["1 of 1 slipped", "0 of 1 slipped", "0 of 1 slipped"]
}

test "starting over in a town that's in the notes leaves its first dig there" {
  tab = enter_town(small_town)
  dig_at(tab, "K8")
  follow_link(tab, link_to(small_town))
  tab.click("Start over")
  dig_at(tab, "K9")
  expect heading(tab) == "Fresh air!" and tab.is_visible(unnoted)
  expect noted_digs(tab) == [Dig { address: small_town, slipped_levels: [] }]
}

test "a town that she started over and drilled counts as dug, until the notes are erased" {
  tab = enter_town(small_town)
  tab.click("Start over")
  dig_at(tab, "J7")
  expect heading(tab) == "Floor 1 slipped"

  reload(tab)
  visit(tab, link_to(small_town))
  expect tab.has_text(css(".invited"), dug_before)
  tab.click("Follow the hen")
  dig_at(tab, "K8")
  expect heading(tab) == "Fresh air!" and noted_digs(tab) == []
  expect tab.has_text(css(".pattern"), "Dig a few shafts")

  tab.click("Go deeper: 4 floors")
  clear_town(tab)
  erase_notes(tab)
  follow_link(tab, link_to(small_town))
  dig_at(tab, "K8")
  expect noted_digs(tab) == [Dig { address: small_town, slipped_levels: [] }]
}

test "a player who has dug all the towns but one is dealt that one" {
  set_time_limit(2m)
  (tab, left) = (open_game(), Address { number: 5000, depth: 3 })
  save_journal(tab, journal_of_all_but([left]))
  tab.click("Follow the hen")
  expect read_plans(tab) == plans_of(left)
}

test "the town that she has just dug isn't dealt next, even if it's the last one not in the notes" {
  set_time_limit(2m)
  tab = enter_town(small_town)
  tab.click("Start over")
  plans = read_plans(tab)
  dig(tab, open_only_on(plans, [0])[0])
  press_for_town(tab, "Try another town", small_town)
  expect read_plans(tab) != plans
}

test "a town that she started over and drilled isn't dealt while another is left" {
  set_time_limit(2m)
  (tab, left) = (open_game(), Address { number: 4541, depth: 3 })
  save_journal(tab, journal_of_all_but([small_town, left]))
  follow_link(tab, link_to(small_town))
  tab.click("Start over")
  dig_at(tab, "J7")
  reload(tab)
  button = each("Start an expedition", "Follow the hen")
  tab.click(button)
  expect button == "Follow the hen" or begun_town(tab) == left
  expect read_plans(tab) == plans_of(left)
}

test "a town that she started over and gave up still counts, but the example never does" {
  tab = enter_town(small_town)
  tab.click("Start over")
  tab.click("Give up")
  follow_link(tab, link_to(small_town))
  dig_at(tab, "K8")
  notes = [Dig { address: small_town, slipped_levels: [] }]
  expect noted_digs(tab) == notes

  visit(tab, "/?town=706&floors=3&pace=trot")
  expect tab.texts(css(".invited"))
    == ["You've been sent town 706, with 3 floors and a glance of 6 seconds. {is_example}"]
  tab.click("Follow the hen")
  dig_at(tab, "F5")
  expect heading(tab) == "Fresh air!" and noted_digs(tab) == notes

  visit(tab, "/?town=706&floors=4&pace=trot")
  expect not tab.has_text(css(".invited"), "notes")
}

// One of a player's tabs, and the town that she's marking in it.
data Seat { tab: BrowserTab, marking: Address? = none, has_started_over: Bool = false }

test "in two tabs that move in any order, only a first try at an unseen answer is noted" {
  set_time_limit(2m)
  example = Address { number: 706, depth: 3 }
  towns = [small_town, Address { number: 706, depth: 4 }, example]
  var rng = random.new(each(0..4)), seats = [Seat { tab: open_game() }, Seat { tab: open_game() }]
  var drilled = Set<Address>(), noted = List<Address>()
  for _ in 0..60 {
    edit seat = seats[rng.below(2)]
    match (seat.marking, rng.below(6)) {
      (none, 0) if not noted.is_empty() => {
        erase_notes(seat.tab)
        drilled = Set<Address>()
        noted = []
      }
      (none, _) => {
        town = towns[rng.below(3)]
        visit(seat.tab, link_to(town))
        expect seat.tab.has_text(css(".invited"), "won't go in your notes")
          == (drilled.has(town) or town == example)
        seat.tab.click("Follow the hen")
        _ = read_plans(seat.tab)
        seat = Seat { tab: seat.tab, marking: town }
      }
      (some(_), 0) => {
        if rng.below(2) == 0 { seat.tab.click("Give up") } else { reload(seat.tab) }
        seat.marking = none
      }
      (some(_), 1 | 2) => {
        seat.tab.click("Start over")
        _ = read_plans(seat.tab)
        seat.has_started_over = true
      }
      (some(town), _) => {
        dig(seat.tab, builder.build(town).true_patch[0])
        if not (drilled.has(town) or town == example or seat.has_started_over) { noted.push(town) }
        drilled.add(town)
        seat.marking = none
      }
    }

    expect noted_digs(seat.tab).map(dug => dug.address) == noted
  }
}

test "notes that were saved with nothing but their digs still load, and are kept" {
  tab = open_game()
  old_notes = `{"digs":[{"address":{"number":4821,"depth":3},"slipped_levels":[0]}]}`
  tab.store(:local, "journal", old_notes)
  follow_link(tab, link_to(small_town))
  tab.click("Start over")
  dig_at(tab, "K8")
  reload(tab)
  expect figures(tab) == ["1 of 1 slipped", "0 of 1 slipped", "0 of 1 slipped"]
}

test "a saved town that counts as dug but isn't noted shows on its link, and not in the notes" {
  tab = open_game()
  tab.store(:local, "journal", `{"digs":[],"unnoted":[{"number":4540,"depth":3}]}`)
  visit(tab, link_to(small_town))
  expect tab.has_text(css(".invited"), dug_before)
  expect tab.has_text(css(".pattern"), "Dig a few shafts")
  expect not tab.is_visible("Erase these notes")

  visit(tab, "/?town=4540&floors=4&pace=trot")
  expect not tab.has_text(css(".invited"), "notes")
}

test "the example's link still calls it the example once she has started it over and dug there" {
  tab = enter_town(builder.example)
  tab.click("Start over")
  dig_at(tab, "G8")
  expect heading(tab) == "So close"
  expect tab.is_visible(unnoted)

  visit(tab, "/?town=706&floors=3&pace=trot")
  expect tab.has_text(css(".invited"), is_example) and not tab.has_text(css(".invited"), dug_before)
}
