// Carrying a carpet by a mouse or a finger. gesture.tests tries that from thousands of spots.
import test_tabs { BrowserTab, css, open_tab }
import ./player {
  bare, click_floor, drag, floor, gauges, is_held, layers, middle_of, on_floor, on_square, point,
  press_all, square_on_left, square_on_right, turn_of,
}

with test_tabs

// The floor has these layers, and the hand is empty.
fn expect_laid(tab: BrowserTab, expected: Str) {
  expect layers(tab) == expected and tab.is_disabled("Turn")
}

test "a carpet is dragged in, across and out again" {
  tab = open_tab("/")
  expect gauges(tab) == bare
  drag(tab, [middle_of(tab, "Crimson carpet"), on_square(2.0, 0.5)])
  expect gauges(tab) == square_on_right and not is_held(tab, "Crimson carpet")

  drag(tab, [on_square(2.0, 0.0), on_square(1.0, 0.0)])
  expect gauges(tab) == square_on_left

  tab.pointer_down()
  tab.hover("Saffron carpet")
  expect tab.count(css(".carried")) == 1
  tab.pointer_up()
  expect gauges(tab) == bare and tab.count(css(".carried")) == 0
}

test "a carpet is picked up by one click, turned by the next, and laid by a third" {
  tab = open_tab("/")
  tab.click("Indigo carpet")
  expect is_held(tab, "Indigo carpet")

  // It starts out upright, and so is too long for the room.
  click_floor(tab, 1.0, 0.5)
  expect gauges(tab) == bare and is_held(tab, "Indigo carpet")
  tab.click("Indigo carpet")
  click_floor(tab, 1.0, 0.5)
  expect gauges(tab) == "1/2 1/2 1/2 0/2 0/2 1/2"
}

test "a click takes the top carpet, and the stock reaches one that's buried" {
  tab = open_tab("/")
  drag(tab, [middle_of(tab, "Crimson carpet"), on_square(2.0, 0.5)])
  drag(tab, [middle_of(tab, "Saffron carpet"), on_square(1.0, 0.5)])
  expect gauges(tab) == "1/2 2/2 2/2 1/2 1/2 1/2"
  click_floor(tab, 2.0, 0.0)
  expect is_held(tab, "Saffron carpet") and gauges(tab) == square_on_right
  tab.click("Crimson carpet")
  expect is_held(tab, "Crimson carpet") and gauges(tab) == "1/2 1/2 1/2 1/2 0/2 0/2"
}

test "a press on a carpet's near edge picks it up, though it lies below the finished top" {
  tab = open_tab("/?room=nook")
  press_all(tab, "1 up left enter")
  expect gauges(tab) == "1/3 1/3 0/3 1/3 1/3 0/3 0/3 0/3"

  // One layer is drawn 9 units up, so the carpet's top reaches down to 191.
  drag(tab, [on_floor(150.0, 185.0)])
  expect is_held(tab, "Crimson carpet")
}

test "a right click turns the carpet in the hand" {
  tab = open_tab("/")
  tab.click("Indigo carpet")
  tab.right_click(floor())
  expect gauges(tab) == bare
  click_floor(tab, 1.0, 0.5)
  expect gauges(tab) == "1/2 1/2 1/2 0/2 0/2 1/2"
}

// The middle of the floor is on crimson. test/resting_finger.py can aim at a square, and does.
test "a right click with an empty hand does nothing, on the floor or in the stock" {
  tab = open_tab("/?room=cupboard")
  tab.resize(1280, 800)
  press_all(tab, "1 n")
  for target in [floor(), "Indigo carpet"] {
    tab.right_click(target)
    expect_laid(tab, "1 1 0 / 1 1 0")
  }
}

test "a second finger turns the carpet that the first is dragging" {
  tab = open_tab("/")
  drag(tab, [middle_of(tab, "Saffron carpet"), on_square(1.0, 0.5)])
  tab.finger_down(floor(), 150.0, 30.0)
  tab.finger_move(floor(), 150.0, 130.0)
  for _ in 0..2 {
    tab.finger_down(floor(), 250.0, 130.0, finger: 2)
    tab.finger_up(finger: 2)
  }

  expect is_held(tab, "Saffron carpet")
  tab.finger_up()
  expect gauges(tab) == "0/2 0/2 1/2 1/2 1/2 1/2"
}

test "a second finger in the stock turns the dragged carpet, and picks no other up" {
  tab = open_tab("/?room=cupboard")
  tab.resize(390, 844)
  (from, to) = (middle_of(tab, "Indigo carpet"), on_square(1.0, 0.0))
  other = middle_of(tab, "Saffron carpet")
  tab.finger_down(from.target, from.x, from.y)
  tab.finger_move(to.target, to.x, to.y)
  expect turn_of(tab, "indigo") == "rotate: 90deg;"
  tab.finger_down(other.target, other.x, other.y, finger: 2)
  tab.finger_up(finger: 2)
  expect turn_of(tab, "indigo") == "rotate: 180deg;" and is_held(tab, "Indigo carpet")
  tab.finger_up()
  expect_laid(tab, "1 1 1 / 0 0 1")
}

test "a drag that's interrupted leaves the carpet where it lay" {
  tab = open_tab("/")
  drag(tab, [middle_of(tab, "Crimson carpet"), on_square(2.0, 0.5)])
  tab.finger_down(floor(), 250.0, 30.0)
  tab.finger_move(floor(), 150.0, 30.0)
  expect gauges(tab) == bare
  tab.cancel_touch()
  expect gauges(tab) == square_on_right and not is_held(tab, "Crimson carpet")
}

test "Escape gives up a drag, and letting go then lays nothing" {
  tab = open_tab("/")
  tab.hover("Crimson carpet")
  tab.pointer_down()
  point(tab, on_square(2.0, 0.5))
  tab.press("escape")
  tab.pointer_up()
  expect gauges(tab) == bare and not is_held(tab, "Crimson carpet")
}

test "scrolling the page with a finger doesn't drop the carpet in the hand" {
  tab = open_tab("/")
  tab.tap("Crimson carpet")
  tab.finger_down(css("h1"), 20.0, 10.0)
  tab.cancel_touch()
  expect is_held(tab, "Crimson carpet")
  drag(tab, [on_floor(250.0, 80.0)], by_finger: true)
  expect gauges(tab) == square_on_right
}

test "a carpet that's tapped up off the floor goes back down where it hovers" {
  tab = open_tab("/")
  press_all(tab, "1 right enter")
  for x in [250.0, 120.0] { drag(tab, [on_floor(x, 30.0)], by_finger: true) }

  expect gauges(tab) == square_on_right
}

// How many of the drawing's units there are to a pixel, in a room that's this many squares wide.
fn pixel(tab: BrowserTab, columns: F64 = 4.0) -> F64 {
  100.0 * columns / tab.bounding_box(css(".subfloor")).width
}

test "a press on the floor that moves 6 pixels is a tap, and one that moves 8 is a drag" {
  tab = open_tab("/?room=pantry")
  tab.resize(1280, 800)
  press_all(tab, "1 n")
  expect layers(tab) == "1 1 1 / 0 1 0 / 0 1 0"
  (start, step) = (on_square(1.0, 0.0), pixel(tab, columns: 3.0))
  drag(tab, [start, on_floor(start.x + 6.0 * step, start.y)])
  expect is_held(tab, "Crimson carpet")
  tab.press("escape")
  drag(tab, [start, on_floor(start.x + 8.0 * step, start.y)])
  expect_laid(tab, "1 1 1 / 0 1 0 / 0 1 0")
}

const tower = "wall 1 1 wall / 0 0 1 1 / 0 0 0 0 / wall 0 0 wall"

// One layer in row 2 is drawn from 91 down to 191.
test "a carpet that's pressed near its lower edge goes only as far as it's dragged" {
  tab = open_tab("/?room=tower")
  press_all(tab, "1 n")
  expect layers(tab) == tower
  drag(tab, [on_floor(250.0, 185.0), on_floor(250.0 - 10.0 * pixel(tab), 185.0)])
  expect_laid(tab, tower)
  drag(tab, [on_floor(250.0, 185.0), on_floor(250.0, 285.0)])
  expect_laid(tab, "wall 0 0 wall / 0 1 1 0 / 0 0 1 1 / wall 0 0 wall")
}

test "two taps near a carpet's lower edge lay it where it lay" {
  tab = open_tab("/?room=tower")
  tab.resize(390, 844)
  press_all(tab, "1 n")
  for _ in 0..2 { drag(tab, [on_floor(250.0, 185.0)], by_finger: true) }
  expect_laid(tab, tower)
}

const library = "1 1 1 0 / 1 0 0 0 / 0 0 0 0 / 0 0 0 0"

test "a carpet that's pressed near a square's right edge doesn't jump a column" {
  tab = open_tab("/?room=library")
  press_all(tab, "1 n")
  expect layers(tab) == library
  hair = 5.0 * pixel(tab)
  drag(tab, [on_floor(100.0 - hair, 141.0), on_floor(100.0 + hair, 141.0)])
  expect_laid(tab, library)
  drag(tab, [on_floor(50.0, 191.0 - hair), on_floor(150.0, 191.0 - hair)])
  expect_laid(tab, "0 1 1 1 / 0 1 0 0 / 0 0 0 0 / 0 0 0 0")
}

// The wall is thinner than a quarter of a square.
test "a short drag doesn't put a carpet back, even if the pointer crosses the wall" {
  tab = open_tab("/?room=library")
  press_all(tab, "1 n")
  drag(tab, [on_floor(1.0, 141.0), on_floor(-23.5, 141.0)])
  expect_laid(tab, library)
  drag(tab, [on_floor(1.0, 141.0), on_floor(-59.0, 141.0)])
  expect_laid(tab, "0 0 0 0 / 0 0 0 0 / 0 0 0 0 / 0 0 0 0")
}

test "a drag from the stock holds a square by its middle, wherever the floor was pressed before" {
  tab = open_tab("/?room=tower")
  press_all(tab, "1 n")
  drag(tab, [on_floor(250.0, 185.0)])
  drag(tab, [middle_of(tab, "Crimson carpet"), on_square(2.0, 2.0)])
  expect layers(tab) == "wall 0 0 wall / 0 1 1 0 / 0 0 1 1 / wall 0 0 wall"
}

test "a carpet that's picked up by a key is held by a square's middle, wherever the floor was pressed" {
  tab = open_tab("/?room=tower")
  press_all(tab, "1 n")
  drag(tab, [on_floor(250.0, 185.0)])
  press_all(tab, "2 1")
  point(tab, on_square(2.0, 2.0))
  click_floor(tab, 2.0, 2.0)
  expect_laid(tab, "wall 0 0 wall / 0 1 1 0 / 0 0 1 1 / wall 0 0 wall")
}
