import test_tabs { BrowserTab, becomes_true, css, open_blank_tab, open_tab }
import ./helpers { old_save, solved }
import ./house { entries }
import ./player {
  cupboard_keys, floor, follow_hints, gauges, open_with, press_all, save_with, tally, wait_for,
}
import ./shapes { filled }
import ./speech { describe }
import ./workshop { Scale, Style }

with test_tabs

test "the first room has six bare squares that need two layers each" {
  tab = open_tab("/")
  expect tab.count(css(".square")) == 6 and tab.count(css(".missing")) == 12
  expect tab.texts(css("hgroup > *")) == ["Room 1 · Exactly 2 deep", "The Broom Cupboard"]
}

test "a win leads to the next room, and is remembered even once the floor is cleared" {
  tab = open_tab("/")
  expect not tab.is_visible("Next room") and tab.texts(css(".top small")) == ["0/20"]
  press_all(tab, cupboard_keys)
  tab.click("Next room")
  expect tab.texts(css("h1")) == ["The Pantry"] and tab.is_disabled("Undo")
  tab.back()
  expect tab.is_visible("Next room")
  tab.click("Clear")
  tab.reload()
  expect tab.texts(css(".top small")) == ["1/20"] and tally(tab)[1] == "0 of 3 carpets down"
  tab.click("Rooms")
  expect tab.is_visible("The Broom Cupboard, solved") and tab.count(css(".solved")) == 1
}

test "every room is open from the start, behind the door that has its name" {
  tab = open_tab("/")
  for entry in entries.reversed() {
    tab.click("Rooms")
    tab.click(entry.name)
    expect tab.texts(css("h1")) == [entry.name]
  }
}

test "Next room leads through the whole house in order" {
  wins = offers.check_house().map(checked => (checked.id, solved(checked.room)))
  tab = open_with(save_with(wins), address: "/?room=cupboard")
  for entry in entries[1..] {
    tab.click("Next room")
    expect tab.texts(css("h1")) == [entry.name]
  }

  expect tab.is_visible("More rooms") and tab.texts(css(".top small")) == ["20/20"]
}

test "an address that names no room gives the first, and not the one that was left" {
  tab = open_tab("/?room=pantry")
  tab.visit("/?room={each("dungeon", "", "two-small-0", "two-small-1000000")}")
  expect tab.texts(css("h1")) == ["The Broom Cupboard"]
}

test "later rooms ask for three layers, or for a level top over a sunken floor" {
  tab = open_tab("/")
  tab.click("Rooms")
  expect tab.count(css(".doors a")) == 20
  tab.click("The Reading Nook")
  expect tab.texts(css("hgroup p")) == ["Room 11 · Exactly 3 deep"]
    and tab.count(css("dialog")) == 0
  expect gauges(tab) == "0/3 0/3 0/3 0/3 0/3 0/3 0/3 0/3"
  tab.visit("/?room=stairs")
  expect tab.texts(css("hgroup p")) == ["Room 18 · A level top, 2 to 4 deep"]
  expect gauges(tab) == "0/2 0/2 0/3 0/4 0/2 0/2 0/3 0/4 0/2 0/2 0/3"
}

test "the page comes back to the room that was left, as it was left" {
  tab = open_tab("/?room=pantry")
  press_all(tab, "2 enter 1")
  left = gauges(tab)
  expect left.contains("1/2")
  tab.visit("/")
  expect tab.texts(css("h1")) == ["The Pantry"] and gauges(tab) == left
}

test "an order comes back as it was left, and is the room that the page reopens" {
  tab = open_tab("/?room=pantry")
  tab.visit("/?room=three-small-5")
  wait_for(tab, "Order No. 5")
  follow_hints(tab)
  press_all(tab, "2 backspace")
  left = gauges(tab)
  expect tally(tab)[1] == "4 of 5 carpets down"
  tab.visit("/")
  wait_for(tab, "Order No. 5")
  expect gauges(tab) == left

  // The same number in another size is another room, with a save of its own.
  tab.visit("/?room=three-medium-5")
  wait_for(tab, "Order No. 5")
  expect tally(tab)[1] == "0 of 6 carpets down"
  tab.visit("/?room=three-small-5")
  wait_for(tab, "Order No. 5")
  expect gauges(tab) == left
}

test "an order that's reopened has its own address, since the seller says to share that" {
  tab = open_tab("/?room=three-small-5")
  wait_for(tab, "Order No. 5")
  tab.visit("/")
  wait_for(tab, "Order No. 5")
  expect tab.address() == "/?room=three-small-5"
  wait_for(open_tab(tab.address(), browser: "friend"), "Order No. 5")
}

test "Back from an order returns to the room that the bare address opened, even after a reload" {
  tab = open_tab("/")
  tab.click("Rooms")
  tab.click("Make a room")
  expect becomes_true(5s, () => tab.is_visible("Made to measure · Exactly 2 deep"))
  address = tab.address()
  tab.reload()
  tab.back()
  expect tab.texts(css("h1")) == ["The Broom Cupboard"] and tab.address() == "/?room=cupboard"
  tab.forward()
  expect becomes_true(5s, () => tab.is_visible("Made to measure · Exactly 2 deep"))
  expect tab.address() == address
}

test "every kind of change is kept, and a carpet in the hand is kept where it lay" {
  (keys, kept) = each(
    ("1 left enter", "2/2 2/2 1/2 2/2 1/2 0/2"),
    ("1 backspace", "1/2 1/2 1/2 1/2 0/2 0/2"),
    ("ctrl+z", "0/2 1/2 1/2 0/2 1/2 1/2"),
    ("ctrl+z ctrl+z ctrl+shift+z", "0/2 1/2 1/2 0/2 1/2 1/2"),
    ("ctrl+z ctrl+z", "0/2 0/2 0/2 0/2 0/2 0/2"),
    ("1 left", "1/2 2/2 2/2 1/2 1/2 1/2"),
  )

  tab = open_tab("/")
  press_all(tab, "1 right enter 3 enter {keys}")
  tab.reload()
  expect gauges(tab) == kept and tab.is_disabled("Undo")
}

test "two tabs in the same room play one floor, and an earlier win is kept" {
  (first, second) = (open_tab("/"), open_tab("/"))
  press_all(first, cupboard_keys)

  // Handling a carpet or asking for a hint is no move.
  press_all(second, "2 r escape h")
  expect gauges(open_tab("/")) == "2/2 2/2 2/2 2/2 2/2 2/2"

  press_all(second, "1 backspace 2 backspace")
  third = open_tab("/")
  expect gauges(third) == "1/2 1/2 1/2 1/2 0/2 0/2" and third.texts(css(".top small")) == ["1/20"]
  expect gauges(first) == gauges(third)
}

test "Undo brings back a floor that another tab has cleared" {
  (first, second) = (open_tab("/"), open_tab("/"))
  press_all(first, "1 right enter")
  second.click("Clear")
  expect gauges(first) == "0/2 0/2 0/2 0/2 0/2 0/2"
  first.click("Undo")
  expect gauges(first) == "0/2 1/2 1/2 0/2 1/2 1/2" and gauges(second) == gauges(first)
}

test "a move in another room's tab leaves the carpet in the hand" {
  (first, second) = (open_tab("/"), open_tab("/?room=pantry"))
  press_all(first, "1 right")
  press_all(second, "2 enter")
  first.press("enter")
  expect gauges(first) == "0/2 1/2 1/2 0/2 1/2 1/2"
}

test "a room can be won though nothing can be saved, and the player is told" {
  tab = open_blank_tab()
  tab.set_storage_full(true)
  tab.visit("/")
  press_all(tab, cupboard_keys)
  expect gauges(tab) == "2/2 2/2 2/2 2/2 2/2 2/2" and tab.stored(:local, "carpets") is none
  expect tab.screen().contains("couldn't be saved")
}

test "a move in a tab that was left open keeps the carpets that were laid in another" {
  (first, second) = (open_tab("/"), open_tab("/"))
  press_all(first, "1 right enter 3 enter")
  press_all(second, "2 r r r enter")
  expect gauges(open_tab("/")) == "2/2 2/2 2/2 2/2 2/2 2/2"
}

test "opening a room in a tab that slept through a save doesn't clear that room" {
  played = open_tab("/?room=pantry", browser: "other")
  press_all(played, "2 enter")
  tab = open_tab("/")
  tab.store(:local, "carpets", played.stored(:local, "carpets"), is_heard: false)
  tab.click("Rooms")
  tab.click("The Pantry")
  expect gauges(tab) == "1/2 1/2 0/2 0/2 1/2 0/2 0/2 1/2 0/2"
  expect gauges(open_tab("/")) == gauges(tab)
}

test "a move that gives way to a save that the tab had missed is one Undo away" {
  played = open_tab("/", browser: "other")
  press_all(played, "3 enter")
  tab = open_tab("/")
  tab.store(:local, "carpets", played.stored(:local, "carpets"), is_heard: false)
  press_all(tab, "1 right enter")
  expect gauges(tab) == "1/2 1/2 1/2 1/2 0/2 0/2"
  tab.click("Undo")
  expect gauges(tab) == "0/2 1/2 1/2 0/2 1/2 1/2" and gauges(open_tab("/")) == gauges(tab)
}

test "moves that couldn't be saved stay on the floor, and are saved once there's room" {
  tab = open_tab("/")
  press_all(tab, "1 right enter")
  tab.set_storage_full(true)
  press_all(tab, "2 r r r enter")
  expect gauges(tab) == "1/2 1/2 1/2 1/2 2/2 2/2"
  tab.set_storage_full(false)
  press_all(tab, "3 enter")
  tab.reload()
  expect gauges(tab) == "2/2 2/2 2/2 2/2 2/2 2/2"
}

test "two tabs keep their own rooms, and neither loses the other's win" {
  first = open_tab("/")
  second = open_tab("/?room=porch")
  press_all(first, cupboard_keys)
  press_all(second, "1 enter")
  expect first.texts(css("h1")) == ["The Broom Cupboard"]
  expect second.texts(css(".top small")) == ["1/20"] and first.texts(css(".top small")) == ["1/20"]
}

test "a save from an earlier visit is found, with its room, its carpets and its marks" {
  tab = open_with(old_save)
  expect tab.texts(css("h1")) == ["The Pantry"]
  expect gauges(tab) == "1/2 1/2 2/2 2/2 +1 +1 1/2 2/2 +1"
  tab.click("Rooms")
  expect tab.texts(css(".doors a:has(.solved)")) == ["Broom Cupboard", "Pantry", "Porch"]
}

test "an unknown room, or a damaged save, gives the first room" {
  off_the_floor = `{"visits":{"cupboard":{"laid":[{"carpet":0,"pose":{"turn":"north","x":2,"y":0}},{"carpet":7,"pose":{"turn":"north","x":0,"y":0}}]}}}`
  tab = open_with(each("nonsense", off_the_floor), address: "/?room=dungeon")
  expect gauges(tab) == "0/2 0/2 0/2 0/2 0/2 0/2"
}

test "a room is made to order, and its address gives a friend the same one" {
  tab = open_tab("/")
  tab.click("Rooms")
  tab.type("Floor", "Three deep")
  tab.type("Size", "Small")
  tab.click("Make a room")
  expect becomes_true(5s, () => tab.is_visible("Made to measure · Exactly 3 deep"))
  expect tab.count(css(".place")) == 5 and tab.count(css("dialog")) == 0

  friend = open_tab(tab.address(), browser: "friend")
  expect becomes_true(5s, () => friend.is_visible("Made to measure · Exactly 3 deep"))
  for number in 1..=5 {
    shape = css(".place:nth-child({number}) .rug > :first-child")
    expect friend.attribute(shape, "d") == tab.attribute(shape, "d")
  }

  tab.back()
  expect tab.texts(css("h1")) == ["The Broom Cupboard"]
}

// The records in offers.tests are checked on native code, and the page runs as JavaScript.
test "the page makes the same room from an address as the records have" {
  asked = Order { style: each(Style.all), scale: each(Scale.all), number: 1 }
  recorded = (await offers.fill(asked)).room
  tab = open_tab("/?room={asked.id()}")
  wait_for(tab, "Order No. 1")
  expect tab.name_of(floor()) == describe(Game(recorded))
  for index, carpet in recorded.plan.carpets {
    shape = css(".place:nth-child({index + 1}) .rug > :first-child")
    expect tab.attribute(shape, "d") == filled(carpet.outline(:north))
  }
}

test "the largest room fits a laptop and a phone without scrolling" {
  tab = open_tab("/?room=ballroom")
  for (width, height) in [(1366, 660), (1360, 800), (1600, 900), (360, 720), (844, 390)] {
    tab.resize(width, height)
    expect not tab.overflows_horizontally(css("html"))
    expect tab.bounding_box(css("main")).height <= F64(height)
  }
}

test "the help's picture matches its captions, and keys don't reach the game behind it" {
  tab = open_tab("/")
  tab.click("How to play")
  expect tab.texts(css("figcaption span")) == ["Too thick", "Level", "Too thin"]
  expect tab.count(css("figure .bump:nth-child(3n + 1)")) == 2
  expect tab.count(css("figure .level:nth-child(3n + 2)")) == 2
  expect tab.count(css("figure .square:nth-child(3n) .missing")) == 2
  press_all(tab, "1 escape")
  expect tab.count(css("dialog")) == 0 and tab.is_disabled("Turn")
}

test "the help explains the three tools, and lists their keys" {
  tab = open_tab("/")
  tab.click("How to play")
  expect tab.texts(css(".helpers dt")) == ["Next place (N)", "Tack (T)", "Look under (L)"]
  tab.click(css("summary"))
  for label in ["Next place", "Tack or free a carpet", "Look under"] {
    expect tab.has_text(css(".shortcuts"), label)
  }
}

test "a right click on a door doesn't turn the carpet that's in the hand behind it" {
  tab = open_tab("/")
  tab.press("2")
  tab.click("Rooms")
  tab.right_click("The Pantry")
  expect tab.attribute(css(".place.dye-indigo .spin"), "style") == "rotate: 90deg;"
}

// A point in the open dialog, near its left edge and so over the room.
fn point_in_dialog(tab: BrowserTab) {
  tab.point_at(css("dialog"), 8.0, tab.bounding_box(css("dialog")).height / 2.0)
}

test "nothing that's done in a dialog reaches the game behind it" {
  tab = open_tab("/")
  press_all(tab, "1 right enter 2 right")
  before = (gauges(tab), tab.texts(css(".stage .sr-only")))
  tab.click(each("Rooms", "How to play"))
  point_in_dialog(tab)
  match each("move", "click", "right click", "tap", "keys") {
    "move" => {}
    "click" => tab.double_click(css("dialog h2"))
    "right click" => tab.right_click(css("dialog h2"))
    "tap" => tab.tap(css("dialog h2"))
    else => press_all(tab, "r left 3 backspace h ctrl+z n t l")
  }

  tab.click("Close")
  expect (gauges(tab), tab.texts(css(".stage .sr-only"))) == before

  // The keys are the game's again.
  tab.press("escape")
  expect tab.is_disabled("Turn")
}

test "the last room is won with a level top, and leads back to the list" {
  tab = open_tab("/?room=ballroom")
  follow_hints(tab)
  expect gauges(tab)
    == "2/2 2/2 2/2 2/2 2/2 3/3 2/2 2/2 2/2 3/3 3/3 3/3 2/2 2/2 2/2 3/3 2/2 2/2 2/2 2/2 2/2"
  tab.click("More rooms")
  expect tab.is_visible("The Ballroom, solved")
}

test "winning an order leads to another, and isn't counted among the house's rooms" {
  tab = open_tab("/?room=three-small-5")
  expect becomes_true(5s, () => tab.is_visible("Order No. 5"))
  follow_hints(tab)
  expect tab.texts(css(".top small")) == ["0/20"]
  tab.click("Another like it")
  expect becomes_true(5s, () => tab.is_visible("Clear") and tab.is_disabled("Clear"))
  expect tab.address().contains("three-small-") and not tab.is_visible("Order No. 5")
}

test "another like it has the same floor and size" {
  tab = open_tab("/?room=sunken-medium-1")
  wait_for(tab, "Order No. 1")
  follow_hints(tab)
  tab.click("Another like it")
  expect tab.address().starts_with("/?room=sunken-medium-")
}

test "one order is never shown at another's address while that's being filled" {
  // This order takes many tries, so the page has to wait for it.
  tab = open_tab("/?room=three-small-5")
  wait_for(tab, "Order No. 5")
  tab.click("Rooms")
  tab.click("Make a room")
  expect becomes_true(5s, () => tab.is_visible("Made to measure · Exactly 2 deep"))
  always(
    () => not (tab.address() == "/?room=three-small-5" and tab.count(css(".place")) == 6),
    () => {
      tab.back()
      wait_for(tab, "Order No. 5")
    },
  )
}

test "a thumbnail shows the top carpet on each square" {
  tab = open_tab("/")
  press_all(tab, "1 right enter 3 enter")
  tab.click("Rooms")
  expect tab.count(css("[aria-current] .dye-saffron")) == 4
  expect tab.count(css("[aria-current] .dye-crimson")) == 2
  expect tab.count(css("[aria-label='The Old Well'] .sunken")) == 1
}

test "random use never breaks the page" {
  set_time_limit(120s)
  tab = open_tab("/")
  tab.run_random_steps(150)
}
