// What the stock shows, and presses on its carpets.
import random
import test_tabs { BrowserTab, css, open_blank_tab, open_tab }
import ./player {
  Spot, counts, drag, gauges, is_held, layers, middle_of, on_square, point, press_all,
  square_on_left, turn_of,
}

with test_tabs

test "a bare room shows every carpet's count of places" {
  expect counts(open_tab("/")) == "2 2 2"
  expect counts(open_tab("/?room=stairs")) == "2 6 2 10 2"
}

test "the counts go by the floor as it looks, without the carpet in the hand" {
  tab = open_tab("/?room=tower")
  press_all(tab, "1 enter 2 enter 3 enter 4 enter")
  expect counts(tab) == "- - - - 1 1 2"
  tab.press("4")
  expect counts(tab) == "- - - 4 4 2 4"
  tab.press("escape")
  expect counts(tab) == "- - - - 1 1 2"
}

test "a count of 0 stands out, and a screen reader is told the counts" {
  tab = open_tab("/")
  press_all(tab, "1 right enter")
  expect tab.count(css(".nowhere")) == 0
  expect tab.attribute("Indigo carpet", "aria-description") == "4 squares, in stock, 2 places"
  press_all(tab, "2 r enter")
  expect counts(tab) == "- - 0" and tab.name_of(css(".stock-box:has(.nowhere)")) == "Saffron carpet"
  expect tab.attribute("Saffron carpet", "aria-description") == "4 squares, in stock, 0 places"
  expect tab.attribute("Indigo carpet", "aria-description") == "4 squares, on the floor"
}

test "on a small phone, no count covers a carpet in any of its turns" {
  set_time_limit(120s)
  room = each("gallery", "pit", "music", "ballroom")
  tab = open_blank_tab()
  tab.resize(360, 640)
  tab.add_touch_screen()
  tab.set_reduced_motion(true)
  tab.visit("/?room={room}")
  if room == "gallery" {
    indigo = tab.bounding_box(css(".dye-indigo .cloth"))
    expect (indigo.width * 4.0 - indigo.height * 3.0).abs() < 0.1
    expect counts(tab) == "20 3 12 14 12 18"
  }

  for _ in 0..4 {
    cloths = tab.bounding_boxes(css(".cloth"))
    for count in tab.bounding_boxes(css(".places")) {
      expect not cloths.any(cloth => count.overlaps(cloth))
    }

    for number in 1..=cloths.size { press_all(tab, "{number} r escape") }
  }
}

// Each `side` is what the room's longest carpet measured while the counts lay over the carpets.
test "the counts keep their size, and cost the carpets no more than a tenth of theirs" {
  set_time_limit(120s)
  tab = open_blank_tab()
  for (room, width, height, side, count_height) in [
    ("pantry", 360, 640, 60.4, 14.0),
    ("gallery", 360, 640, 41.8, 14.0),
    ("ballroom", 360, 640, 40.9, 14.0),
    ("ballroom", 390, 844, 71.3, 14.0),
    ("gallery", 1280, 800, 104.1, 17.8),
    ("ballroom", 1280, 800, 76.4, 17.8),
  ] {
    tab.resize(width, height)
    tab.visit("/?room={room}")
    expect tab.bounding_boxes(css(".cloth")).any(box => max(box.width, box.height) >= 0.9 * side)
    expect tab.bounding_boxes(css(".places")).all(box => box.height >= count_height)
  }
}

test "only a carpet that's on the floor leaves its outline in the stock" {
  tab = open_tab("/")
  press_all(tab, "3 enter")
  expect tab.count(css(".outline")) == 1 and tab.name_of(css(".down")) == "Saffron carpet"
}

test "a carpet is held by the square that was pressed" {
  tab = open_tab("/")
  side = tab.bounding_box("Crimson carpet").width
  corner = Spot { target: "Crimson carpet", x: side * 0.65, y: side * 0.35 }
  drag(tab, [corner, on_square(1.0, 0.0)])
  expect gauges(tab) == square_on_left
}

test "a carpet in the stock is held by the square that was pressed, even close to the next" {
  // This carpet is four squares in a row, and each press is just inside one of them.
  (along, square) = each((0.23, 0), (0.27, 1), (0.48, 1), (0.52, 2), (0.73, 2), (0.77, 3))
  tab = open_tab("/?room=study")
  (box, cloth) = (tab.bounding_box("Plum carpet"), tab.bounding_box(css(".dye-plum .cloth")))
  tab.point_at("Plum carpet", cloth.x - box.x + cloth.width * along, box.height / 2.0)
  tab.pointer_down()
  point(tab, on_square(F64(square), 0.0))
  expect tab.attribute(css(".slide"), "style") == "translate: {square * 100 + 50}px 50px;"
}

const two_down = "2 2 2 / 1 1 0 / 0 1 0"

// Presses the middle of a carpet's box, slides 10 pixels to the right, and lets go.
fn slip_on(tab: BrowserTab, carpet: Str, by_finger: Bool) {
  start = middle_of(tab, carpet)
  drag(tab, [start, Spot { ..start, x: start.x + 10.0 }], by_finger: by_finger)
}

fn on_crimson(x: F64, y: F64) -> Spot { Spot { target: "Crimson carpet", x, y } }

test "a tap that slips on a carpet's outline picks it up, and a drag from there puts it back" {
  tab = open_tab("/?room=pantry")
  tab.resize(390, 844)
  press_all(tab, "1 n 2 n")
  expect layers(tab) == two_down
  slip_on(tab, "Crimson carpet", each(true, false))
  expect is_held(tab, "Crimson carpet")
  expect tab.texts(css(".stage .sr-only"))
    == ["Over row 1 column 1, row 1 column 2, row 1 column 3, row 2 column 2, row 3 column 2."]

  tab.press("escape")
  expect layers(tab) == two_down
  drag(tab, [middle_of(tab, "Crimson carpet"), middle_of(tab, css("h1"))])
  expect layers(tab) == "1 1 1 / 1 0 0 / 0 0 0"
}

test "a tap that slips turns the carpet in the hand, and picks another up unturned" {
  by_finger = each(true, false)
  tab = open_tab("/?room=pantry")
  tab.resize(390, 844)
  tab.tap("Crimson carpet")
  expect turn_of(tab, "crimson") == "rotate: 90deg;" and turn_of(tab, "indigo") == "rotate: 0deg;"
  slip_on(tab, "Crimson carpet", by_finger)
  expect is_held(tab, "Crimson carpet") and turn_of(tab, "crimson") == "rotate: 180deg;"
  slip_on(tab, "Indigo carpet", by_finger)
  expect is_held(tab, "Indigo carpet") and turn_of(tab, "indigo") == "rotate: 0deg;"
}

// The second tab is tapped, or dragged to the title, where the first is slid over.
test "a press in the stock is a tap however it slides in its box, and a drag once it leaves" {
  set_time_limit(120s)
  by_finger = each(true, false)
  (slid, plain) = (open_tab("/?room=tower"), open_tab("/?room=tower", browser: "plain"))
  var rng = random.new(if by_finger { 1 } else { 2 })
  for round in 0..16 {
    (width, height) = if round % 2 == 0 { (360, 640) } else { (1280, 800) }
    keys = ["1 n 2 n", "1 n 1 r", "2 n 1", "1 backspace 1"][round / 2 % 4]
    for tab in [slid, plain] {
      tab.resize(width, height)
      press_all(tab, "escape {keys}")
    }

    box = slid.bounding_box("Crimson carpet")
    (right, bottom) = (box.width - 1.0, box.height - 1.0)
    var path: List<(F64, F64)> = [
      (6.0 + rng.float() * (right - 12.0), 6.0 + rng.float() * (bottom - 12.0)),
    ]
    path.extend([(1.0, 1.0), (right, bottom), (rng.float() * right, rng.float() * bottom)])
    if round < 8 {
      plain.click("Crimson carpet")
    } else {
      beyond = [(-3.0, 20.0), (right + 4.0, 20.0), (20.0, -3.0), (20.0, bottom + 4.0)]
      path.insert(3, beyond[round % 4])
      drag(plain, [middle_of(plain, "Crimson carpet"), middle_of(plain, css("h1"))])
    }

    drag(slid, path.map(((x, y)) => on_crimson(x, y)), by_finger: by_finger)
    expect slid.screen() == plain.screen() and layers(slid) == layers(plain)
    expect turn_of(slid, "crimson") == turn_of(plain, "crimson")
  }
}

test "a tap that wobbles over the edge of its box is still a tap" {
  tab = open_tab("/?room=pantry")
  press_all(tab, "1 n 2 n")
  drag(tab, [on_crimson(2.0, 30.0), on_crimson(-2.0, 30.0)], by_finger: true)
  expect is_held(tab, "Crimson carpet")
}
