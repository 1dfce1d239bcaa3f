// A dialog keeps the pointer and the keys from the game behind it.
import test_tabs { BrowserTab, css, open_tab }
import ./player { gauges, press_all }

with test_tabs

test "a right click on a door doesn't turn the carpet that's in the hand behind it" {
  tab = open_tab("/")
  tab.press("2")
  tab.click("Rooms")
  tab.right_click("The Pantry")
  expect tab.attribute(css(".stock-box.dye-indigo .spin"), "style") == "rotate: 90deg;"
}

// A point in the open dialog, near its left edge and so over the room.
fn point_in_dialog(tab: BrowserTab) {
  tab.point_at(css("dialog"), 8.0, tab.bounding_box(css("dialog")).height / 2.0)
}

test "nothing that's done in a dialog reaches the game behind it" {
  tab = open_tab("/")
  press_all(tab, "1 right enter 2 right")
  before = (gauges(tab), tab.texts(css(".stage .sr-only")))
  tab.click(each("Rooms", "How to play"))
  point_in_dialog(tab)
  match each("move", "click", "right click", "tap", "keys") {
    "move" => {}
    "click" => tab.double_click(css("dialog h2"))
    "right click" => tab.right_click(css("dialog h2"))
    "tap" => tab.tap(css("dialog h2"))
    else => press_all(tab, "r left 3 backspace h ctrl+z n t l")
  }

  tab.click("Close")
  expect (gauges(tab), tab.texts(css(".stage .sr-only"))) == before

  // The keys are the game's again.
  tab.press("escape")
  expect tab.is_disabled("Turn")
}
