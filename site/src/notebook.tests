// A town whose answer she has seen doesn't count again.
import test_tabs { BrowserTab, css }
import ./playing {
  begun_town, clear_town, dig, enter_town, follow_link, heading, link_to, note_all_but, noted_digs,
  open_game, read_plans, reload, visit,
}
import ./rules/builder { Address }
import ./rules/sketch { at }

with test_tabs

const small_town = Address { number: 4540, depth: 3 }
const dug_before = "You've dug there before, so it won't go in your notes."
const is_example = "That's the example on this page, so it won't go in your notes."

fn dig_at(tab: BrowserTab, square: Str) {
  _ = read_plans(tab)
  dig(tab, at(square))
}

fn erase_notes(tab: BrowserTab) {
  tab.click("Erase these notes")
  tab.click("Erase")
}

test "a town that she started over and drilled counts as dug, until the notes are erased" {
  tab = enter_town(small_town)
  tab.click("Start over")
  dig_at(tab, "J7")
  expect heading(tab) == "Floor 1 slipped"

  reload(tab)
  visit(tab, link_to(small_town))
  expect tab.has_text(css(".invited"), dug_before)
  tab.click("Follow the hen")
  dig_at(tab, "K8")
  expect heading(tab) == "Fresh air!" and noted_digs(tab) == []
  expect tab.has_text(css(".pattern"), "Dig a few shafts")

  tab.click("Go deeper: 4 floors")
  clear_town(tab)
  erase_notes(tab)
  follow_link(tab, link_to(small_town))
  dig_at(tab, "K8")
  expect noted_digs(tab) == [Dig { address: small_town, slipped_levels: [] }]
}

test "a town that she started over and drilled isn't dealt while another is left" {
  set_time_limit(2m)
  (tab, left) = (open_game(), Address { number: 4541, depth: 3 })
  note_all_but(tab, [small_town, left])
  follow_link(tab, link_to(small_town))
  tab.click("Start over")
  dig_at(tab, "J7")
  reload(tab)
  button = each("Start an expedition", "Follow the hen")
  tab.click(button)
  expect button == "Follow the hen" or begun_town(tab) == left
  expect read_plans(tab) == builder.build(left).floors.map(floor => floor.open_cells())
}

test "a town that she started over and gave up still counts, but the example never does" {
  tab = enter_town(small_town)
  tab.click("Start over")
  tab.click("Give up")
  follow_link(tab, link_to(small_town))
  dig_at(tab, "K8")
  notes = [Dig { address: small_town, slipped_levels: [] }]
  expect noted_digs(tab) == notes

  visit(tab, "/?town=706&floors=3&pace=trot")
  expect tab.texts(css(".invited"))
    == ["You've been sent town 706, with 3 floors and a glance of 6 seconds. {is_example}"]
  tab.click("Follow the hen")
  dig_at(tab, "F5")
  expect heading(tab) == "Fresh air!" and noted_digs(tab) == notes

  visit(tab, "/?town=706&floors=4&pace=trot")
  expect not tab.has_text(css(".invited"), "notes")
}
