// What the player is told of a save that can't be read, or can't be written.
import test_tabs { BoundingBox, BrowserTab, css, open_blank_tab, open_tab, role, wait }
import ./helpers { old_save }
import ./player { ell_along_top, floor, gauges, layers, open_with, press_all, wait_for }

with test_tabs

fn is_told(tab: BrowserTab) -> Bool {
  tab.texts(role(:alert)).has("Your saved rooms couldn't be read, so you're starting afresh.")
}

test "a save that can't be read is kept, and the player is told until a reload finds a good one" {
  bad = each("nonsense", "", `{"visits":{"pantry":{"laid":[{"carpet":0}]}}}`)
  tab = open_with(bad)
  expect tab.texts(css("h1")) == ["The Broom Cupboard"] and is_told(tab)
  expect tab.stored(:local, "carpets.unread") == bad
  press_all(tab, "3 enter")
  expect gauges(tab) == ell_along_top and is_told(tab)
  tab.reload()
  expect gauges(tab) == ell_along_top and not is_told(tab)
}

test "a first visit has no notice, and nor has an old save" {
  expect not is_told(open_tab("/", browser: "new")) and not is_told(open_with(old_save))
}

test "the notice stays from room to room, until it's dismissed" {
  tab = open_with("nonsense", address: "/?room=three-small-5")
  always(
    () => is_told(tab),
    () => {
      wait_for(tab, "Order No. 5")
      tab.click("Rooms")
      tab.click("Make a room")
      wait(10m)
      tab.back()
      wait_for(tab, "Order No. 5")
    },
  )

  tab.click("Dismiss")
  expect not is_told(tab)
  tab.click("Rooms")
  tab.click("The Pantry")
  expect not is_told(tab)
}

test "Enter on Dismiss lays nothing, and the keys play on before it and after" {
  tab = open_with("nonsense")
  tab.press_in("Dismiss", "3")
  tab.press_in("Dismiss", "enter")
  expect not is_told(tab) and gauges(tab) == "0/2 0/2 0/2 0/2 0/2 0/2"
  tab.press("enter")
  expect gauges(tab) == ell_along_top
}

test "a reload tells the player again if the bad save couldn't be replaced" {
  tab = open_blank_tab()
  tab.store(:local, "carpets", "nonsense")
  tab.set_storage_full(true)
  tab.visit("/")
  tab.click(css(".lost-save button"))
  press_all(tab, "3 enter")
  expect not is_told(tab) and times_told_unsaved(tab) == 1
  tab.reload()
  expect is_told(tab)
}

test "the player is told of a save that goes bad while the page is open" {
  tab = open_tab("/")
  tab.store(:local, "carpets", "nonsense", is_heard: each(true, false))
  press_all(tab, "3 enter")
  expect is_told(tab) and tab.stored(:local, "carpets.unread") == "nonsense"
}

test "a dismissed notice comes back if the save goes bad again" {
  tab = open_tab("/?room=cupboard")
  for expected in ["1 1 0 / 1 1 0", "0 1 1 / 0 1 1"] {
    tab.store(:local, "carpets", "nonsense", is_heard: false)
    press_all(tab, "1 n")
    expect is_told(tab) and layers(tab) == expected
    tab.click("Dismiss")
    expect not is_told(tab)
  }
}

const unsaved = "Your changes couldn't be saved on this device."

fn times_told_unsaved(tab: BrowserTab) -> Int {
  tab.texts(role(:alert)).count(text => text.contains(unsaved))
}

fn expect_game_uncovered(tab: BrowserTab, notice: BoundingBox) {
  for part in [floor(), css(".stock"), css(".toolbar"), css(".top"), css("h1"), css(".bubble")] {
    expect not notice.overlaps(tab.bounding_box(part))
  }
}

test "the notice of a failed save covers nothing on a small phone, and stays away once dismissed" {
  tab = open_blank_tab()
  tab.resize(360, 640)
  tab.add_touch_screen()
  tab.set_storage_full(true)
  tab.visit("/?room=ballroom")
  expect times_told_unsaved(tab) == 1
  expect_game_uncovered(tab, tab.bounding_box(css("[role=alert]", showing: unsaved)))
  tab.tap("Crimson carpet")
  tab.tap("Next place")
  first_place = "wall 1 1 1 wall / 0 1 1 0 0 / 0 1 0 0 0 / 0 0 0 0 0 / wall 0 0 0 wall"
  expect layers(tab) == first_place and times_told_unsaved(tab) == 1
  tab.tap("Dismiss")
  tab.tap("Next place")
  expect layers(tab) != first_place and times_told_unsaved(tab) == 0
}

test "no notice covers the game or another notice, whatever has gone wrong with the save" {
  set_time_limit(120s)
  (is_unreadable, is_full) = each((true, false), (false, true), (true, true))
  tab = open_blank_tab()
  if is_unreadable { tab.store(:local, "carpets", "nonsense") }
  tab.set_storage_full(is_full)
  tab.visit("/?room={each("cupboard", "ballroom")}")
  expect is_told(tab) == is_unreadable and times_told_unsaved(tab) == Int(is_full)
  for (width, height) in [(1280, 800), (360, 640), (844, 390)] {
    tab.resize(width, height)
    notices = tab.bounding_boxes(css(":has(> [role=alert])"))
    expect notices.size == Int(is_unreadable) + Int(is_full)
    for notice in notices {
      expect_game_uncovered(tab, notice)
      expect notices.count(other => other.overlaps(notice)) == 1
    }
  }
}

test "the notice of a failed save stays until it's dismissed, and then away until a reload" {
  tab = open_tab("/")
  expect times_told_unsaved(tab) == 0
  for (is_full, keys) in [(true, "1 n"), (false, "2 n")] {
    tab.set_storage_full(is_full)
    press_all(tab, keys)
    wait(10m)
    expect times_told_unsaved(tab) == 1
  }

  tab.click("Rooms")
  tab.click("The Pantry")
  expect times_told_unsaved(tab) == 1
  tab.click("Dismiss")
  tab.set_storage_full(true)
  press_all(tab, "1 n")
  tab.click("Rooms")
  tab.click("The Porch")
  expect times_told_unsaved(tab) == 0
  tab.reload()
  expect times_told_unsaved(tab) == 1
}
