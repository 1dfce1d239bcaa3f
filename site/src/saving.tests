// What the browser keeps between visits.
import test_tabs { css, open_blank_tab, open_tab }
import ./helpers { old_save }
import ./player { cupboard_keys, follow_hints, gauges, open_with, press_all, tally, wait_for }

with test_tabs

test "the page comes back to the room that was left, as it was left" {
  tab = open_tab("/?room=pantry")
  press_all(tab, "2 enter 1")
  left = gauges(tab)
  expect left.contains("1/2")
  tab.visit("/")
  expect tab.texts(css("h1")) == ["The Pantry"] and gauges(tab) == left
}

test "an order comes back as it was left, and is the room that the page reopens" {
  tab = open_tab("/?room=pantry")
  tab.visit("/?room=three-small-5")
  wait_for(tab, "Order No. 5")
  follow_hints(tab)
  press_all(tab, "2 backspace")
  left = gauges(tab)
  expect tally(tab)[1] == "4 of 5 carpets down"
  tab.visit("/")
  wait_for(tab, "Order No. 5")
  expect gauges(tab) == left

  // The same number in another size is another room, with a save of its own.
  tab.visit("/?room=three-medium-5")
  wait_for(tab, "Order No. 5")
  expect tally(tab)[1] == "0 of 6 carpets down"
  tab.visit("/?room=three-small-5")
  wait_for(tab, "Order No. 5")
  expect gauges(tab) == left
}

test "every kind of change is kept, and a carpet in the hand is kept where it lay" {
  (keys, kept) = each(
    ("1 left enter", "2/2 2/2 1/2 2/2 1/2 0/2"),
    ("1 backspace", "1/2 1/2 1/2 1/2 0/2 0/2"),
    ("ctrl+z", "0/2 1/2 1/2 0/2 1/2 1/2"),
    ("ctrl+z ctrl+z ctrl+shift+z", "0/2 1/2 1/2 0/2 1/2 1/2"),
    ("ctrl+z ctrl+z", "0/2 0/2 0/2 0/2 0/2 0/2"),
    ("1 left", "1/2 2/2 2/2 1/2 1/2 1/2"),
  )

  tab = open_tab("/")
  press_all(tab, "1 right enter 3 enter {keys}")
  tab.reload()
  expect gauges(tab) == kept and tab.is_disabled("Undo")
}

test "a save from an earlier visit is found, with its room, its carpets and its marks" {
  tab = open_with(old_save)
  expect tab.texts(css("h1")) == ["The Pantry"]
  expect gauges(tab) == "1/2 1/2 2/2 2/2 +1 +1 1/2 2/2 +1"
  tab.click("Rooms")
  expect tab.texts(css(".doors a:has(.solved)")) == ["Broom Cupboard", "Pantry", "Porch"]
}

test "an unknown room, or a damaged save, gives the first room" {
  off_the_floor = `{"visits":{"cupboard":{"laid":[{"carpet":0,"pose":{"turn":"north","x":2,"y":0}},{"carpet":7,"pose":{"turn":"north","x":0,"y":0}}]}}}`
  tab = open_with(each("nonsense", off_the_floor), address: "/?room=dungeon")
  expect gauges(tab) == "0/2 0/2 0/2 0/2 0/2 0/2"
}

test "a room can be won though nothing can be saved, and the player is told" {
  tab = open_blank_tab()
  tab.set_storage_full(true)
  tab.visit("/")
  press_all(tab, cupboard_keys)
  expect gauges(tab) == "2/2 2/2 2/2 2/2 2/2 2/2" and tab.stored(:local, "carpets") is none
  expect tab.screen().contains("couldn't be saved")
}

test "moves that couldn't be saved stay on the floor, and are saved once there's room" {
  tab = open_tab("/")
  press_all(tab, "1 right enter")
  tab.set_storage_full(true)
  press_all(tab, "2 r r r enter")
  expect gauges(tab) == "1/2 1/2 1/2 1/2 2/2 2/2"
  tab.set_storage_full(false)
  press_all(tab, "3 enter")
  tab.reload()
  expect gauges(tab) == "2/2 2/2 2/2 2/2 2/2 2/2"
}
