// Playing by the keys: where the focus goes, and what Enter then does.
import test_tabs { BrowserTab, css, open_tab, wait }
import ./player {
  bare, click_floor, cupboard_keys, ell_along_top, floor, gauges, is_held, press_all,
  square_on_right,
}

with test_tabs

test "a room can be played by the keyboard alone" {
  tab = open_tab("/")
  tab.press("1")
  tab.press("right")
  tab.press("enter")
  expect gauges(tab) == square_on_right
  tab.press_in("Indigo carpet", "enter")
  tab.press("enter")
  expect gauges(tab) == square_on_right and is_held(tab, "Indigo carpet")
  press_all(tab, "r r r enter")
  expect gauges(tab) == "1/2 1/2 1/2 1/2 2/2 2/2"

  press_all(tab, "1 left escape")
  expect gauges(tab) == "1/2 1/2 1/2 1/2 2/2 2/2"
  press_all(tab, "2 backspace")
  expect gauges(tab) == square_on_right
  tab.press("ctrl+z")
  expect gauges(tab) == "1/2 1/2 1/2 1/2 2/2 2/2"
}

test "Enter on Put back puts the carpet back" {
  tab = open_tab("/")
  press_all(tab, "1 right")
  tab.press_in("Put back", "enter")
  expect gauges(tab) == bare and not is_held(tab, "Crimson carpet")
  press_all(tab, "3 enter")
  expect gauges(tab) == ell_along_top
}

test "Enter on Rooms opens it, and lays nothing" {
  tab = open_tab("/")
  press_all(tab, "1 right")
  tab.press_in("Rooms", "enter")
  expect tab.count(css("dialog.rooms")) == 1
  tab.click("Close")
  expect gauges(tab) == bare and is_held(tab, "Crimson carpet")
}

test "Enter on Turn goes on turning the carpet, until an arrow moves it" {
  tab = open_tab("/")
  press_all(tab, "1 right")
  tab.focus("Turn")
  press_all(tab, "enter enter enter enter")
  expect gauges(tab) == bare and is_held(tab, "Crimson carpet") and tab.is_focused("Turn")
  press_all(tab, "left right enter")
  expect gauges(tab) == square_on_right
}

test "a number and Enter lay a carpet, though Hint had the focus" {
  tab = open_tab("/")
  tab.click("Hint")
  press_all(tab, "3 enter")
  expect gauges(tab) == ell_along_top
}

test "Enter picks a carpet from the stock, and the next Enter lays it" {
  tab = open_tab("/")
  tab.focus("Crimson carpet")
  press_all(tab, "enter right enter")
  expect gauges(tab) == square_on_right
}

// The name of every button and link that can be pressed now. `screen` has each in brackets.
fn controls(tab: BrowserTab) -> List<Text> {
  var names = List<Text>()
  for piece in tab.screen().split('[').list()[1..] {
    name = piece.cut(']').0.cut(':').0.cut(',').0
    if tab.is_enabled(name) { names.push(name) }
  }

  names
}

// Every tool can be pressed after these.
const busy_keys = "3 enter 1 enter ctrl+z 2 right"

test "Enter on any button or link does what a click does, whatever is in the hand" {
  set_time_limit(120s)
  keys = each("1 right enter", busy_keys, cupboard_keys)
  (keyed, clicked) = (open_tab("/"), open_tab("/", browser: "mouse"))
  for tab in [keyed, clicked] { press_all(tab, keys) }
  control = each(controls(keyed))
  is_in_stock =
    keyed.count(css(".stock-box[aria-pressed='false']:not(.down)[aria-label='{control}']")) == 1

  keyed.press_in(control, "enter")
  clicked.click(control)

  // A carpet that's clicked out of the stock has yet to be brought over the floor.
  if is_in_stock { clicked.press("right") }
  expect keyed.screen() == clicked.screen() and gauges(keyed) == gauges(clicked)
}

test "a key that picks a carpet up, moves it or turns it focuses the floor, wherever that was" {
  tab = open_tab("/")
  press_all(tab, busy_keys)
  for control in controls(tab) {
    for key in "2 1 1 r up down left right".words() {
      tab.press_in(control, key)
      expect tab.is_focused(floor())
    }
  }
}

test "any other way of picking a carpet up focuses the floor too" {
  set_time_limit(120s)
  tab = open_tab("/")
  press_all(tab, "1 right enter")
  tab.focus("Hint")
  match each("click", "tap", "enter", "space", "click the floor", "touch the floor") {
    "click" => tab.click("Crimson carpet")
    "tap" => tab.tap("Crimson carpet")
    "enter" => tab.press_in("Crimson carpet", "enter")
    "space" => tab.press_in("Crimson carpet", "space")
    "click the floor" => click_floor(tab, 2.0, 0.0)
    else => tab.finger_down(floor(), 250.0, 30.0)
  }

  expect is_held(tab, "Crimson carpet") and tab.is_focused(floor())
}

test "Enter on the held carpet in the stock turns it, and keeps the focus as Turn does" {
  tab = open_tab("/")
  tab.press("2")
  tab.focus("Indigo carpet")
  press_all(tab, "enter enter")
  expect tab.is_focused("Indigo carpet")
  press_all(tab, "r enter")
  expect gauges(tab) == "1/2 0/2 0/2 1/2 1/2 1/2"
}

test "an Enter that's held down picks a carpet up, and doesn't lay it" {
  tab = open_tab("/")
  tab.focus("Crimson carpet")
  tab.key_down("enter")
  tab.key_repeat("enter")
  tab.key_up("enter")
  expect gauges(tab) == bare and is_held(tab, "Crimson carpet")
}

test "Enter still lays the carpet once a click on the heading has taken the focus away" {
  tab = open_tab("/")
  press_all(tab, "1 right")
  tab.click(css("h1"))
  expect not tab.is_focused(floor())
  tab.press("enter")
  expect gauges(tab) == square_on_right
}

test "the floor shows its focus to the keys and not to the mouse, and can be tabbed back to" {
  ring = css(".shows-focus:focus")
  tab = open_tab("/")
  tab.click("Crimson carpet")
  expect tab.count(ring) == 0
  press_all(tab, "right right")
  expect tab.count(ring) == 1
  tab.press("tab")
  expect tab.count(ring) == 0 and tab.is_focused("Crimson carpet")
  press_all(tab, "shift+tab enter")
  expect tab.count(ring) == 1 and gauges(tab) == square_on_right
}

test "picking a carpet up doesn't scroll a window that's too short to show the floor" {
  tab = open_tab("/?room=library")
  tab.resize(360, 300)
  tab.focus("Hint")
  before = tab.bounding_box(floor())
  expect before.y < 0.0
  match each("number", "enter", "click") {
    "number" => tab.press("6")
    "enter" => tab.press_in("Ivory carpet", "enter")
    else => tab.click("Ivory carpet")
  }

  wait(1s)
  expect tab.is_focused(floor()) and tab.bounding_box(floor()) == before
}
