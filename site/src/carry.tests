// How far a pointer carries a carpet that it has taken off the floor.
import test_tabs { BrowserTab, css, open_tab }
import ./player { drag_in, floor, layers, press_all }

with test_tabs

// How many of the drawing's units there are to a pixel, in a room that's four squares wide.
fn pixel(tab: BrowserTab) -> F64 { 400.0 / tab.bounding_box(css(".subfloor")).width }

// All four numbers are in the drawing's units, of which a square has 100.
fn drag(tab: BrowserTab, x: F64, y: F64, right: F64, down: F64) {
  tab.point_at(floor(), x, y)
  tab.pointer_down()
  tab.point_at(floor(), x + right, y + down)
  tab.pointer_up()
  expect tab.is_disabled("Turn")
}

const tower = "wall 1 1 wall / 0 0 1 1 / 0 0 0 0 / wall 0 0 wall"

// One layer in row 2 is drawn from 91 down to 191.
test "a carpet that's pressed near its lower edge goes only as far as it's dragged" {
  tab = open_tab("/?room=tower")
  press_all(tab, "1 n")
  expect layers(tab) == tower
  drag(tab, 250.0, 185.0, -10.0 * pixel(tab), 0.0)
  expect layers(tab) == tower
  drag(tab, 250.0, 185.0, 0.0, 100.0)
  expect layers(tab) == "wall 0 0 wall / 0 1 1 0 / 0 0 1 1 / wall 0 0 wall"
}

test "two taps near a carpet's lower edge lay it where it lay" {
  tab = open_tab("/?room=tower")
  tab.resize(390, 844)
  press_all(tab, "1 n")
  for _ in 0..2 {
    tab.finger_down(floor(), 250.0, 185.0)
    tab.finger_up()
  }

  expect layers(tab) == tower and tab.is_disabled("Turn")
}

const library = "1 1 1 0 / 1 0 0 0 / 0 0 0 0 / 0 0 0 0"

test "a carpet that's pressed near a square's right edge doesn't jump a column" {
  tab = open_tab("/?room=library")
  press_all(tab, "1 n")
  expect layers(tab) == library
  drag(tab, 100.0 - 5.0 * pixel(tab), 141.0, 10.0 * pixel(tab), 0.0)
  expect layers(tab) == library
  drag(tab, 50.0, 191.0 - 5.0 * pixel(tab), 100.0, 0.0)
  expect layers(tab) == "0 1 1 1 / 0 1 0 0 / 0 0 0 0 / 0 0 0 0"
}

// The wall is thinner than a quarter of a square.
test "a short drag doesn't put a carpet back, even if the pointer crosses the wall" {
  tab = open_tab("/?room=library")
  press_all(tab, "1 n")
  drag(tab, 1.0, 141.0, -24.5, 0.0)
  expect layers(tab) == library
  drag(tab, 1.0, 141.0, -60.0, 0.0)
  expect layers(tab) == "0 0 0 0 / 0 0 0 0 / 0 0 0 0 / 0 0 0 0"
}

test "a drag from the stock holds a square by its middle, wherever the floor was pressed before" {
  tab = open_tab("/?room=tower")
  press_all(tab, "1 n")
  tab.point_at(floor(), 250.0, 185.0)
  tab.pointer_down()
  tab.pointer_up()
  drag_in(tab, "Crimson carpet", 2.0, 2.0)
  expect layers(tab) == "wall 0 0 wall / 0 1 1 0 / 0 0 1 1 / wall 0 0 wall"
}
