import test_tabs { css, open_tab }
import ./player {
  Spot, bare, click_floor, cupboard_keys, drag, floor, follow_hints, gauges, is_held, middle_of,
  on_floor, on_square, point, press_all, said, square_on_left, square_on_right, tally, wait_for,
}

with test_tabs

test "a carpet is dragged in, across and out again" {
  tab = open_tab("/")
  expect gauges(tab) == bare
  drag(tab, [middle_of(tab, "Crimson carpet"), on_square(2.0, 0.5)])
  expect gauges(tab) == square_on_right and not is_held(tab, "Crimson carpet")

  drag(tab, [on_square(2.0, 0.0), on_square(1.0, 0.0)])
  expect gauges(tab) == square_on_left

  tab.pointer_down()
  tab.hover("Saffron carpet")
  expect tab.count(css(".carried")) == 1
  tab.pointer_up()
  expect gauges(tab) == bare and tab.count(css(".carried")) == 0
}

test "a carpet is picked up by one click, turned by the next, and laid by a third" {
  tab = open_tab("/")
  tab.click("Indigo carpet")
  expect is_held(tab, "Indigo carpet")

  // It starts out upright, and so is too long for the room.
  click_floor(tab, 1.0, 0.5)
  expect gauges(tab) == bare and is_held(tab, "Indigo carpet")
  tab.click("Indigo carpet")
  click_floor(tab, 1.0, 0.5)
  expect gauges(tab) == "1/2 1/2 1/2 0/2 0/2 1/2"
}

test "a right click turns the carpet in the hand" {
  tab = open_tab("/")
  tab.click("Indigo carpet")
  tab.right_click(floor())
  expect gauges(tab) == bare
  click_floor(tab, 1.0, 0.5)
  expect gauges(tab) == "1/2 1/2 1/2 0/2 0/2 1/2"
}

test "a click takes the top carpet, and the stock reaches one that's buried" {
  tab = open_tab("/")
  drag(tab, [middle_of(tab, "Crimson carpet"), on_square(2.0, 0.5)])
  drag(tab, [middle_of(tab, "Saffron carpet"), on_square(1.0, 0.5)])
  expect gauges(tab) == "1/2 2/2 2/2 1/2 1/2 1/2"
  click_floor(tab, 2.0, 0.0)
  expect is_held(tab, "Saffron carpet") and gauges(tab) == square_on_right
  tab.click("Crimson carpet")
  expect is_held(tab, "Crimson carpet") and gauges(tab) == "1/2 1/2 1/2 1/2 0/2 0/2"
}

test "a drag that's interrupted leaves the carpet where it lay" {
  tab = open_tab("/")
  drag(tab, [middle_of(tab, "Crimson carpet"), on_square(2.0, 0.5)])
  tab.finger_down(floor(), 250.0, 30.0)
  tab.finger_move(floor(), 150.0, 30.0)
  expect gauges(tab) == bare
  tab.cancel_touch()
  expect gauges(tab) == square_on_right and not is_held(tab, "Crimson carpet")
}

test "a second finger turns the carpet that the first is dragging" {
  tab = open_tab("/")
  drag(tab, [middle_of(tab, "Saffron carpet"), on_square(1.0, 0.5)])
  tab.finger_down(floor(), 150.0, 30.0)
  tab.finger_move(floor(), 150.0, 130.0)
  for _ in 0..2 {
    tab.finger_down(floor(), 250.0, 130.0, finger: 2)
    tab.finger_up(finger: 2)
  }

  expect is_held(tab, "Saffron carpet")
  tab.finger_up()
  expect gauges(tab) == "0/2 0/2 1/2 1/2 1/2 1/2"
}

test "a room can be played by the keyboard alone" {
  tab = open_tab("/")
  tab.press("1")
  tab.press("right")
  tab.press("enter")
  expect gauges(tab) == square_on_right
  tab.press_in("Indigo carpet", "enter")
  tab.press("enter")
  expect gauges(tab) == square_on_right and is_held(tab, "Indigo carpet")
  press_all(tab, "r r r enter")
  expect gauges(tab) == "1/2 1/2 1/2 1/2 2/2 2/2"

  press_all(tab, "1 left escape")
  expect gauges(tab) == "1/2 1/2 1/2 1/2 2/2 2/2"
  press_all(tab, "2 backspace")
  expect gauges(tab) == square_on_right
  tab.press("ctrl+z")
  expect gauges(tab) == "1/2 1/2 1/2 1/2 2/2 2/2"
}

test "the tools do what they say, and only when they can" {
  tab = open_tab("/")
  expect ["Turn", "Put back", "Undo", "Redo", "Clear"].all(tool => tab.is_disabled(tool))
  drag(tab, [middle_of(tab, "Crimson carpet"), on_square(2.0, 0.5)])
  tab.click("Indigo carpet")
  tab.click("Turn")
  click_floor(tab, 1.0, 0.5)
  both = "1/2 2/2 2/2 0/2 1/2 2/2"
  expect gauges(tab) == both
  tab.click("Clear")
  expect gauges(tab) == bare
  tab.click("Undo")
  expect gauges(tab) == both
  tab.click("Undo")
  expect gauges(tab) == square_on_right
  tab.click("Redo")
  tab.click("Indigo carpet")
  tab.click("Put back")
  expect gauges(tab) == square_on_right and tab.is_disabled("Redo")
}

test "Escape gives up a drag, and letting go then lays nothing" {
  tab = open_tab("/")
  tab.hover("Crimson carpet")
  tab.pointer_down()
  point(tab, on_square(2.0, 0.5))
  tab.press("escape")
  tab.pointer_up()
  expect gauges(tab) == bare and not is_held(tab, "Crimson carpet")
}

test "the tally, the shading and the seller all report a bump" {
  tab = open_tab("/")
  expect tally(tab) == ["0 of 6 squares level", "0 of 3 carpets down", "0 bumps"]
  press_all(tab, "1 enter 2 r r r enter")
  expect tally(tab) == ["3 of 6 squares level", "2 of 3 carpets down", "0 bumps"]
  press_all(tab, "3")
  expect tab.attribute(css(".trouble"), "d") == "M0 0h100v100h-100zM0 100h100v100h-100z"
  press_all(tab, "enter")
  expect gauges(tab) == "+1 2/2 1/2 +1 2/2 1/2"
  expect tally(tab) == ["2 of 6 squares level", "3 of 3 carpets down", "2 bumps"]
  expect said(tab) == "2 bumps to trip over! Move a carpet off the raised squares."
  expect tab.count(css(".cat")) == 0

  // Three layers raise a square by 27, and one by 9.
  expect tab.count(css(".bump [fill='url(#swell)']")) == 2
  expect tab.attribute(css(".square:nth-child(4)"), "transform") == "translate(0 73)"
  expect tab.attribute(css(".square:nth-child(3)"), "transform") == "translate(200 -9)"
}

test "a level floor wins, until a carpet is picked up again" {
  tab = open_tab("/")
  press_all(tab, cupboard_keys)
  expect tally(tab) == ["6 of 6 squares level", "3 of 3 carpets down", "0 bumps"]
  expect said(tab).starts_with("Perfectly level") and tab.count(css(".cat")) == 1
  tab.press("2")
  expect said(tab).starts_with("Three carpets") and tab.count(css(".cat")) == 0
}

test "nothing hails a floor that has every carpet down and just one bump" {
  tab = open_tab("/?room=pantry")
  follow_hints(tab)
  signs = [css(".cat"), css(".won"), css(".onward"), css(".pleased")]
  expect signs.all(sign => tab.count(sign) == 1) and tab.is_disabled("Hint")
  press_all(tab, "2 r r enter")
  expect tally(tab) == ["7 of 9 squares level", "4 of 4 carpets down", "1 bump"]
  expect signs.all(sign => tab.count(sign) == 0) and not tab.is_disabled("Hint")
  expect said(tab) == "A bump to trip over! Move a carpet off the raised square."
}

test "the seller explains why a carpet wasn't laid" {
  tab = open_tab("/")
  press_all(tab, "2 enter")
  expect said(tab) == "That would climb the wall. Turn it, or try it somewhere else."
}

test "a screen reader is told the layers, and where the held carpet is" {
  tab = open_tab("/")
  press_all(tab, "1 right")
  expect tab.texts(css(".stage .sr-only"))
    == ["Over row 1 column 2, row 1 column 3, row 2 column 2, row 2 column 3."]
  tab.press("enter")
  expect tab.name_of(floor())
    .ends_with("Row 1: 0 of 2, 1 of 2, 1 of 2. Row 2: 0 of 2, 1 of 2, 1 of 2.")
}

test "a screen reader's columns start at the floor, where an order's first column is all wall" {
  tab = open_tab("/?room=two-medium-23")
  wait_for(tab, "Order No. 23")
  press_all(tab, "2 enter")
  expect tab.name_of(floor()).contains("Row 1: 1 of 2, 1 of 2, 0 of 2, 0 of 2.")
  tab.press("2")
  expect tab.texts(css(".stage .sr-only"))
    == ["Over row 1 column 1, row 1 column 2, row 2 column 2, row 3 column 2."]
}

test "a hint turns a carpet and chalks its place, until the floor changes" {
  tab = open_tab("/")
  press_all(tab, "1 right enter")
  tab.click("Hint")
  expect said(tab) == "So far, so good. The indigo carpet can go inside the chalk line."
  expect tab.name_of(css(".hinted")) == "Indigo carpet"
  expect tab.attribute(css(".tint"), "d")
    == "M0 0h100v100h-100zM0 100h100v100h-100zM100 91h100v100h-100zM200 91h100v100h-100z"
  press_all(tab, "2 enter")
  expect gauges(tab) == "1/2 1/2 1/2 1/2 2/2 2/2" and tab.count(css(".chalk")) == 0
}

test "a hint points out a dead end, and Undo or Redo withdraws it" {
  tab = open_tab("/")
  press_all(tab, "2 r r r enter 1 enter h")
  expect said(tab) == "There's no way to finish from here. I'd take up the crimson carpet."
  tab.click("Undo")
  expect said(tab).starts_with("Three carpets") and tab.count(css(".chalk")) == 0
  tab.click("Hint")
  expect tab.count(css(".chalk")) == 1
  tab.click("Redo")
  expect tab.count(css(".chalk")) == 0
}

test "the seller, the stock and the chalk all point to the carpet that's to be taken up" {
  tab = open_tab("/")
  press_all(tab, "1 enter 2 r r r enter h")
  expect said(tab) == "There's no way to finish from here. I'd take up the indigo carpet."
  expect tab.name_of(css(".hinted")) == "Indigo carpet"
  expect tab.texts(css(".stage .sr-only"))
    == ["The chalk goes round row 1 column 1, row 2 column 1, row 2 column 2, row 2 column 3."]
}

test "a carpet unrolls when it's laid, but not when Redo brings it back" {
  tab = open_tab("/")
  press_all(tab, "1 right enter")
  expect tab.count(css(".unrolling .dye-crimson")) == 1
  expect tab.attribute(css(".opening"), "x") == "100"
    and tab.attribute(css(".opening"), "width") == "200"
  press_all(tab, "ctrl+z ctrl+shift+z")
  expect gauges(tab) == square_on_right and tab.count(css(".unrolling")) == 0
}

test "scrolling the page with a finger doesn't drop the carpet in the hand" {
  tab = open_tab("/")
  tab.tap("Crimson carpet")
  tab.finger_down(css("h1"), 20.0, 10.0)
  tab.cancel_touch()
  expect is_held(tab, "Crimson carpet")
  drag(tab, [on_floor(250.0, 80.0)], by_finger: true)
  expect gauges(tab) == square_on_right
}

test "a carpet that's tapped up off the floor goes back down where it hovers" {
  tab = open_tab("/")
  press_all(tab, "1 right enter")
  for x in [250.0, 120.0] { drag(tab, [on_floor(x, 30.0)], by_finger: true) }

  expect gauges(tab) == square_on_right
}

test "a carpet is held by the square that was pressed" {
  tab = open_tab("/")
  side = tab.bounding_box("Crimson carpet").width
  corner = Spot { target: "Crimson carpet", x: side * 0.65, y: side * 0.35 }
  drag(tab, [corner, on_square(1.0, 0.0)])
  expect gauges(tab) == square_on_left
}

test "a press on a carpet's near edge picks it up, though it lies below the finished top" {
  tab = open_tab("/?room=nook")
  press_all(tab, "1 up left enter")
  expect gauges(tab) == "1/3 1/3 0/3 1/3 1/3 0/3 0/3 0/3"

  // One layer is drawn 9 units up, so the carpet's top reaches down to 191.
  drag(tab, [on_floor(150.0, 185.0)])
  expect is_held(tab, "Crimson carpet")
}

test "a carpet in the stock is held by the square that was pressed, even close to the next" {
  // This carpet is four squares in a row, and each press is just inside one of them.
  (along, square) = each((0.23, 0), (0.27, 1), (0.48, 1), (0.52, 2), (0.73, 2), (0.77, 3))
  tab = open_tab("/?room=study")
  (place, cloth) = (tab.bounding_box("Plum carpet"), tab.bounding_box(css(".dye-plum .cloth")))
  tab.point_at("Plum carpet", cloth.x - place.x + cloth.width * along, place.height / 2.0)
  tab.pointer_down()
  point(tab, on_square(F64(square), 0.0))
  expect tab.attribute(css(".slide"), "style") == "translate: {square * 100 + 50}px 50px;"
}
