// How far a pointer carries a carpet that it has taken off the floor.
import test_tabs { BrowserTab, css, open_tab }
import ./player { drag, layers, middle_of, on_floor, on_square, press_all }

with test_tabs

// How many of the drawing's units there are to a pixel, in a room that's four squares wide.
fn pixel(tab: BrowserTab) -> F64 { 400.0 / tab.bounding_box(css(".subfloor")).width }

fn expect_laid(tab: BrowserTab, expected: Str) {
  expect layers(tab) == expected and tab.is_disabled("Turn")
}

const tower = "wall 1 1 wall / 0 0 1 1 / 0 0 0 0 / wall 0 0 wall"

// One layer in row 2 is drawn from 91 down to 191.
test "a carpet that's pressed near its lower edge goes only as far as it's dragged" {
  tab = open_tab("/?room=tower")
  press_all(tab, "1 n")
  expect layers(tab) == tower
  drag(tab, [on_floor(250.0, 185.0), on_floor(250.0 - 10.0 * pixel(tab), 185.0)])
  expect_laid(tab, tower)
  drag(tab, [on_floor(250.0, 185.0), on_floor(250.0, 285.0)])
  expect_laid(tab, "wall 0 0 wall / 0 1 1 0 / 0 0 1 1 / wall 0 0 wall")
}

test "two taps near a carpet's lower edge lay it where it lay" {
  tab = open_tab("/?room=tower")
  tab.resize(390, 844)
  press_all(tab, "1 n")
  for _ in 0..2 { drag(tab, [on_floor(250.0, 185.0)], by_finger: true) }
  expect_laid(tab, tower)
}

const library = "1 1 1 0 / 1 0 0 0 / 0 0 0 0 / 0 0 0 0"

test "a carpet that's pressed near a square's right edge doesn't jump a column" {
  tab = open_tab("/?room=library")
  press_all(tab, "1 n")
  expect layers(tab) == library
  hair = 5.0 * pixel(tab)
  drag(tab, [on_floor(100.0 - hair, 141.0), on_floor(100.0 + hair, 141.0)])
  expect_laid(tab, library)
  drag(tab, [on_floor(50.0, 191.0 - hair), on_floor(150.0, 191.0 - hair)])
  expect_laid(tab, "0 1 1 1 / 0 1 0 0 / 0 0 0 0 / 0 0 0 0")
}

// The wall is thinner than a quarter of a square.
test "a short drag doesn't put a carpet back, even if the pointer crosses the wall" {
  tab = open_tab("/?room=library")
  press_all(tab, "1 n")
  drag(tab, [on_floor(1.0, 141.0), on_floor(-23.5, 141.0)])
  expect_laid(tab, library)
  drag(tab, [on_floor(1.0, 141.0), on_floor(-59.0, 141.0)])
  expect_laid(tab, "0 0 0 0 / 0 0 0 0 / 0 0 0 0 / 0 0 0 0")
}

test "a drag from the stock holds a square by its middle, wherever the floor was pressed before" {
  tab = open_tab("/?room=tower")
  press_all(tab, "1 n")
  drag(tab, [on_floor(250.0, 185.0)])
  drag(tab, [middle_of(tab, "Crimson carpet"), on_square(2.0, 2.0)])
  expect layers(tab) == "wall 0 0 wall / 0 1 1 0 / 0 0 1 1 / wall 0 0 wall"
}
