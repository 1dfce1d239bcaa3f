// Going from room to room, by Next room and by the Rooms dialog with its unfinished orders.
import json
import test_tabs { BrowserTab, css, open_tab }
import ./helpers { old_save, solved }
import ./house { entries }
import ./offers
import ./player {
  cupboard_keys, floor, follow_hints, gauges, open_with, press_all, save_begun, save_with, tally,
  wait_for,
}
import ./speech { describe }
import ./workshop { Order, Scale, Style }

with test_tabs

test "a win leads to the next room, and is remembered even once the floor is cleared" {
  tab = open_tab("/")
  expect not tab.is_visible("Next room") and tab.texts(css(".top small")) == ["0/20"]
  press_all(tab, cupboard_keys)
  tab.click("Next room")
  expect tab.texts(css("h1")) == ["The Pantry"] and tab.is_disabled("Undo")
  tab.back()
  expect tab.is_visible("Next room")
  tab.click("Clear")
  tab.reload()
  expect tab.texts(css(".top small")) == ["1/20"] and tally(tab)[1] == "0 of 3 carpets down"
  tab.click("Rooms")
  expect tab.is_visible("The Broom Cupboard, solved") and tab.count(css(".solved")) == 1
}

test "Next room leads through the whole house in order" {
  wins = offers.check_house().map(checked => (checked.id, solved(checked.room)))
  tab = open_with(save_with(wins), address: "/?room=cupboard")
  for entry in entries[1..] {
    tab.click("Next room")
    expect tab.texts(css("h1")) == [entry.name]
  }

  expect tab.is_visible("More rooms") and tab.texts(css(".top small")) == ["20/20"]
}

test "the last room is won with a level top, and leads back to the list" {
  tab = open_tab("/?room=ballroom")
  follow_hints(tab)
  expect gauges(tab)
    == "2/2 2/2 2/2 2/2 2/2 3/3 2/2 2/2 2/2 3/3 3/3 3/3 2/2 2/2 2/2 3/3 2/2 2/2 2/2 2/2 2/2"
  tab.click("More rooms")
  expect tab.is_visible("The Ballroom, solved")
}

test "every room is open from the start, behind the door that has its name" {
  tab = open_tab("/")
  for entry in entries.reversed() {
    tab.click("Rooms")
    tab.click(entry.name)
    expect tab.texts(css("h1")) == [entry.name]
  }
}

test "later rooms ask for three layers, or for a level top over a sunken floor" {
  tab = open_tab("/")
  tab.click("Rooms")
  expect tab.count(css(".doors a")) == 20
  tab.click("The Reading Nook")
  expect tab.texts(css("hgroup p")) == ["Room 11 · Exactly 3 deep"]
    and tab.count(css("dialog")) == 0
  expect gauges(tab) == "0/3 0/3 0/3 0/3 0/3 0/3 0/3 0/3"
  tab.visit("/?room=stairs")
  expect tab.texts(css("hgroup p")) == ["Room 18 · A level top, 2 to 4 deep"]
  expect gauges(tab) == "0/2 0/2 0/3 0/4 0/2 0/2 0/3 0/4 0/2 0/2 0/3"
}

test "a thumbnail shows the top carpet on each square" {
  tab = open_tab("/")
  press_all(tab, "1 right enter 3 enter")
  tab.click("Rooms")
  expect tab.count(css("[aria-current] .dye-saffron")) == 4
  expect tab.count(css("[aria-current] .dye-crimson")) == 2
  expect tab.count(css("[aria-label='The Old Well'] .sunken")) == 1
}

const two_small_3 = "Order No. 3 · Two deep · Small"
const two_small_12 = "Order No. 12 · Two deep · Small"
const three_small_5 = "Order No. 5 · Three deep · Small"

fn listed(tab: BrowserTab) -> List<Text> {
  tab.click("Rooms")
  links = tab.texts(css(".orders a"))
  tab.click("Close")
  links
}

test "an order is listed while it has a carpet down, until it's won" {
  set_time_limit(120s)
  tab = open_tab("/")
  for (kind, number) in [("three-small", 5), ("two-small", 12), ("two-small", 3)] {
    tab.visit("/?room={kind}-{number}")
    wait_for(tab, "Order No. {number}")
    press_all(tab, "1 enter")
  }

  tab.visit("/?room=two-medium-1")
  wait_for(tab, "Order No. 1")
  tab.visit("/?room=pantry")
  expect listed(tab) == [two_small_3, two_small_12, three_small_5]

  tab.click("Rooms")
  expect tab.texts(css("[aria-current]")) == ["Pantry"]
  tab.click(three_small_5)
  wait_for(tab, "Order No. 5")
  expect gauges(tab) == "1/3 1/3 1/3 0/3 1/3 1/3 0/3 1/3 0/3 0/3"
  expect tab.name_of(floor()).contains("Row 1: 1 of 3, 1 of 3, 1 of 3, wall.")
  tab.click("Rooms")
  expect tab.texts(css("[aria-current='page']")) == [three_small_5]
  tab.click("Close")

  tab.click("Clear")
  expect listed(tab) == [two_small_3, two_small_12]
  tab.click("Undo")
  expect listed(tab) == [two_small_3, two_small_12, three_small_5]

  tab.click("Clear")
  follow_hints(tab)
  press_all(tab, "2 backspace")
  expect tally(tab)[1] == "4 of 5 carpets down"
  expect listed(tab) == [two_small_3, two_small_12] and tab.texts(css(".top small")) == ["0/20"]
}

test "there's no list until an order has a carpet down, which another tab may lay" {
  tab = open_tab("/")
  press_all(tab, "1 enter")
  tab.click("Rooms")
  other = open_tab("/?room=three-small-5")
  wait_for(other, "Order No. 5")
  expect tab.count(css(".orders")) == 0
  press_all(other, "1 enter")
  expect tab.texts(css(".orders")) == [three_small_5]
}

test "the orders in an old save are listed in the form's order, and each opens as it was left" {
  set_time_limit(120s)
  tab = open_with(old_save)
  expect tab.texts(css(".top small")) == ["3/20"]
  links = listed(tab)
  expect links == [
    "Order No. 1 · Two deep · Small",
    "Order No. 1 · Two deep · Medium",
    "Order No. 1 · Two deep · Large",
    "Order No. 1 · Three deep · Small",
    "Order No. 1 · Three deep · Medium",
    "Order No. 1 · Three deep · Large",
    "Order No. 1 · Sunken floor · Small",
    "Order No. 1 · Sunken floor · Medium",
    "Order No. 1 · Sunken floor · Large",
  ]

  for at, link in links {
    tab.click("Rooms")
    tab.click(link)
    offer =
      await offers.fill(Order { style: Style.all[at / 3], scale: Scale.all[at % 3], number: 1 })
    wait_for(tab, "Order No. 1")
    expect tab.name_of(floor()) == describe(json.decode<Progress>(old_save).game(offer))
  }
}

test "an id that no order is saved under isn't listed" {
  ids: List<Text> = ["two-small-03", "two-small-+3", "two-small-0", "two-huge-3", "two-small-12"]
  expect listed(open_with(save_begun(ids))) == [two_small_12]
}
